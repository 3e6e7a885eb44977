import system { FakeStdout }

with Console = FakeStdout.new()

const readme: Str = embed "../README.md"
const source: Str = embed "first_plan.stet"

test "README.md shows the program that makes a first plan" {
  (_, after_imports) = source.cut_text("\n\n")
  expect after_imports is some(code) and readme.contains("\n\n{code}```")
}

test "README.md shows all that its first program prints" {
  expect main() == 0
  expect readme.contains("```text\n{Console.out.utf8_lossy()}```")
}
