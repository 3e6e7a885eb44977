#!/bin/sh
# Adds this package to a project of its own, and runs a caller there. Adding it proves its guards
# afresh, without proofs/found/, so that can fail where our own proofs pass. A release takes over a
# minute with an empty cache, so those are in slow/all_callers.sh.
set -e
. test/helpers/outside.sh

smallest_caller | make_outside
cd "$app"
test "$(stet run)" = 10
