#!/bin/sh
# Releases a caller in a project of its own, which adds this package as README.md says.
set -e
package=$PWD
outside=$(mktemp -d)
trap 'rm -rf "$outside"' EXIT
cd "$outside"
stet new app tool empty
cd app
stet add "$package" polling/freshness

cat > src/main.stet <<'END'
import polling/freshness { Planner }

fn main() {
  var planner = Planner.new()
  planner.add("news")
  Console.print("{planner.plan(10, 1h, Moment.epoch()).checks().size}")
}
END

stet check --fix
stet release -o out/app
test "$(out/app)" = 10
