#!/bin/sh
# Releases each kind of caller in a project of its own. Which of the package's claims a release has
# to prove depends on what the caller uses. Run this from the project's top after changing the code
# or a proof, with STET_CACHE set to an empty folder, since a cache can hide a failure.
set -e
. test/helpers/outside.sh

smallest_caller | release_outside
test "$("$released")" = 10

# Prints one of README.md's fenced blocks, given its language and its number among those.
readme_block() {
  awk -v fence="\`\`\`$1" -v wanted="$2" '
    $0 == "```" { is_inside = 0 }
    is_inside
    $0 == fence && ++seen == wanted { is_inside = 1 }
  ' README.md
}

# README.md has two programs. The first prints what's shown below it, and the second never ends.
readme_block stet 1 | release_outside
test "$("$released")" = "$(readme_block text 1)"
readme_block stet 2 | release_outside

for program in demo/main.stet bench/*.stet; do
  sed 's|^import freshness|import polling/freshness|' "$program" | release_outside
done

# This one makes every call, and has a claim of its own that rests on the package's.
release_outside <<'END'
must only panic explicitly

import polling/freshness { Planner }

fn hourly_checks(planner: Planner, budget: Int, round: Int) -> Int {
  claim if succeeds { result <= budget * round }

  planner.plan(budget, 1h, Moment.epoch(), round).checks().size
}

fn main() {
  var planner = Planner.new(10m, 24h)
  for id in ["news", "blog"] { planner.add(id) }
  if planner.has("blog") { planner.remove("blog") }
  planner.set_max_gap("news", 1h)
  planner.set_min_gap("news", 15m)
  planner.observe("news", Moment.epoch(), true)
  planner.set_weight("news", planner.changes_per("news", 1h, Moment.epoch()))
  for id in planner.plan(10, 1h, Moment.epoch()).overridden_min_gaps { Console.print(id) }
  Console.print("{hourly_checks(planner, 10, 8)}")
}
END

test "$("$released")" = 32

# A caller may ask for all of the package's claims, too.
cd "$app"
stet prove deps
