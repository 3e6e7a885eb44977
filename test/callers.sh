#!/bin/sh
# Releases a caller in a project of its own, which adds this package as README.md says. That proves
# the package's claims afresh, without proofs/found/, so it can fail where our own proofs pass.
set -e
. test/helpers/outside.sh

release_outside <<'END'
import polling/freshness { Planner }

fn main() {
  var planner = Planner.new()
  planner.add("news")
  Console.print("{planner.plan(10, 1h, Moment.epoch()).checks().size}")
}
END

test "$("$released")" = 10
