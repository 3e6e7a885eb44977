// Plain models of paces, freshness and changing sources, which tests judge the planner by. They
// call none of the package's code, so that a slip there can't change them too.
import random

// The next pace up from this one, as a number of checks in the round.
pub fn next_pace(checks: Int, round: Int) -> Int {
  if checks == 0 { 1 } else if checks < round { checks * 2 } else { checks + round }
}

// The fewest checks in each period that keep a promise.
pub fn fewest_checks(max_gap: Duration, period: Duration) -> Int {
  var checks = 1
  while max_gap * checks < period { checks += 1 }
  checks
}

// A source as an exhaustive search sees it. Its changes and its checks are for a whole round.
pub data Known { weight: F64, changes: F64, least: Int, most: Int? = none }

// The source's freshness with this many checks, times its weight.
pub fn Known.value(self, checks: Int) -> F64 {
  if checks == 0 { return 0.0 }
  x = @changes / F64(checks)
  @weight * -(-x).expm1() / x
}

pub fn Known.may_have(self, checks: Int) -> Bool { @least <= checks <= (@most else checks) }

// A source that changes at random moments. It counts the hours for which its copy was current.
pub data Feed { per_hour: F64, last_check: Moment? = none, fresh_hours: F64 = 0.0 }

// Says whether the feed has changed since its last check.
pub fn Feed.check(edit self, at: Moment, edit rng: random.Rng) -> Bool {
  hours = (at - (@last_check else at)).float_seconds() / 3600.0
  first_change = -(1.0 - rng.float()).ln() / @per_hour
  @fresh_hours += min(first_change, hours)
  @last_check = at
  first_change < hours
}
