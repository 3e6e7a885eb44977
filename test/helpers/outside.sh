# For scripts that start in this project's folder.
package=$PWD
outside=$(mktemp -d)
trap 'rm -rf "$outside"' EXIT
app=$outside/app
released=$app/out/app

# Makes $app, a new project outside this one. It adds this package as README.md says, and has the
# program on standard input.
make_outside() (
  cd "$outside"
  cat > main.stet
  rm -rf app
  stet new app tool empty
  cd app
  stet add "$package" polling/freshness
  mv ../main.stet src/main.stet
  stet check --fix
)

# Does that, and releases the program as $released.
release_outside() (
  make_outside
  cd "$app"
  stet release -o out/app
)

# A program that prints 10.
smallest_caller() {
  cat <<'END'
import polling/freshness { Planner }

fn main() {
  var planner = Planner.new()
  planner.add("news")
  Console.print("{planner.plan(10, 1h, Moment.epoch()).checks().size}")
}
END
}
