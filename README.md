# freshness
This Stet package decides how often to check each of your sources, such as feeds or sensors, when there are too many to keep checking. It learns how often each one changes, and divides a fixed budget of checks among them so that your copies stay as fresh as they can, with more care for the sources that matter more. You can promise a source a maximum gap between checks, and if the budget can't keep your promises, you're told by how much. You can also give it a minimum gap, so that it isn't checked too often.

Add it to your program with `stet add PATH/TO/THIS/FOLDER polling/freshness`.

## Making a plan
Add your sources to a `Planner`, and ask it for a plan. This program shares 8 checks a day among three sources.

```stet
import polling/freshness { Planner }

fn main() {
  var planner = Planner.new()
  planner.add("news", weight: 5.0)  // Its freshness matters five times as much as the others'.
  planner.add("blog")
  planner.add("alerts", max_gap: 8h)  // It's promised a check at least every 8 hours.

  plan = planner.plan(budget: 8, period: 24h, now: Clock.now())
  for id, share in plan.shares {
    percent = (share.freshness * 100.0).to_fixed(0)
    Console.print("{id}: {share.checks()} a day, and current {percent}% of the time")
  }

  for check in plan.checks() {
    Console.print("after {check.offset / 1m} minutes, check {check.id}")
  }
}
```

It prints each source's share of the checks, and then when to make them, counting from whenever you start on the plan.

```text
news: 4 a day, and current 88% of the time
blog: 1 a day, and current 63% of the time
alerts: 3 a day, and current 85% of the time
after 224 minutes, check alerts
after 236 minutes, check news
after 470 minutes, check blog
after 596 minutes, check news
after 704 minutes, check alerts
after 956 minutes, check news
after 1184 minutes, check alerts
after 1316 minutes, check news
```

Nothing has been observed yet, so the planner takes each source to change about once a day. It learns their real rates as you report what your checks find.

## Terms
- A source's **freshness** is the share of time that your copy of it is current. Its **weight** says how much that matters beside the others'.
- The **budget** is the most checks that you allow in one **period**, such as 20 in a minute.
- A **promise** is a source's maximum gap, which is the longest that it may wait for a check.
- A **round** is the number of periods that a plan spans before it repeats. It's 1 unless you choose more, and a longer one lets a small budget reach more sources.
- A source's **pace** is how often a plan checks it. It gets no checks, a whole number of them in every period, or turns.
- A source takes **turns** if it's checked only once in every 2, 4, 8... periods, up to the length of the round. So in a round of 8, the paces are 0, 1, 2, 4, 8, 16, 24... checks, and 1, 2 and 4 are turns.

## Following plans
This program runs until it's stopped. It makes each check when it's due, tells the planner whether the source had changed, and makes a new plan at the end of each round.

```stet
import clock
import polling/freshness { Plan, Planner }

// Fetch the source here, and say whether it differs from your last copy.
fn refresh(id: Str) -> Bool {
  Console.print("checking {id}")
  false
}

// Makes one round's checks. Returns when the next round starts, or none if it's time to stop.
fn follow(plan: Plan, start: Moment, edit planner: Planner) -> Moment? {
  // A plan may have no checks to wait for, and the loop mustn't run ahead of the clock.
  if clock.sleep_until(start) is not :woke { return none }

  for check in plan.checks() {
    if clock.sleep_until(start + check.offset) is not :woke { return none }

    // If the clock was set back, or hasn't ticked since the last check, this one isn't recorded.
    planner.observe(check.id, Clock.now(), refresh(check.id)) catch :not_after_last_check(_, _) {}
  }

  // The next plan starts where this round ends, unless we've fallen behind.
  max(start + plan.round_length, Clock.now())
}

fn main() {
  var planner = Planner.new()
  planner.add("news", weight: 5.0)
  planner.add("blog")
  planner.add("alerts", max_gap: 10s)
  planner.add("archive", weight: 0.0, max_gap: 24h)

  var start = Clock.now()
  loop {
    // At most 20 checks a minute, in a plan that lasts 16 minutes.
    plan = planner.plan(budget: 20, period: 1m, now: start, round: 16)
    start = follow(plan, start, edit planner) else return
  }
}
```

For a larger example, demo/main.stet is a farm gateway that rations its radio calls over three simulated weeks. Build it with `stet build demo/main.stet -o tmp/demo`, and run `tmp/demo`.

## Calls
| Call | What it does |
|-|-|
| `Planner.new(starting_interval, half_life)` | This makes a planner. The defaults are 24 hours and 14 days. |
| `add(id, weight, max_gap, min_gap)` | This adds a source. By default it has a weight of 1, no promise and no minimum gap. |
| `set_weight(id, weight)`, `set_max_gap(id, max_gap)`, `set_min_gap(id, min_gap)` | These change a source, and keep what was learned of it. A gap of `none` withdraws it. |
| `has(id)`, `remove(id)` | These look for a source, and forget one. |
| `observe(id, at, has_changed)` | This records a check. Report each source's checks in order, and leave out any that failed. |
| `changes_per(id, span, now)` | This estimates how many times the source changes in that span. |
| `plan(budget, period, now, round)` | This returns a Plan, or fails with `Shortfall { needed, missing }` if the promises need more checks than the budget has. The budget and the shortfall are for each period. |
| `plan.period`, `plan.round_length` | These are the span that the budget is for, and how long the plan lasts before it repeats. |
| `plan.checks()` | This lists the round's checks in order, each with an `id` and an `offset` from the round's start. |
| `plan.shares[id]` | This has a source's `checks()` for the whole round, and its expected `freshness`. |
| `plan.freshness` | This is the weighted mean freshness, or none if no source has any weight. |
| `plan.overridden_min_gaps` | This lists the ids of the sources that the plan checks more often than their minimum gaps allow. |

Bad input fails with a `Problem`, which names just one fault if there are several. The package reads no clock and saves nothing. After a restart, add your sources and replay the observations that you kept.

**A plan's sources are in the order that you added them, until you remove one.** The last source then takes the removed one's place. So if you add a, b, c and d, and remove a, the order is d, b, c. Both `plan.shares` and `plan.overridden_min_gaps` are in that order, and ties go to the earlier source. With 4 checks a day, d gets 2, and b and c get 1 each.

## How it decides
- **Checks go where they add the most weighted freshness.** A source that changes so fast that checks hardly help gets none, unless it has a promise. A source with a weight of 0 gets only what its promise costs.
- **An estimate is the most probable rate** under a Poisson model, where a check that finds a change may hide several. A new source starts at one change per `starting_interval`, which a few observations outweigh. Its first observation only records the time, since there's no earlier check to compare it with.
- **Checks can't reveal a rate far above their own.** If every check finds a change, the estimate only reaches a few changes per check. So it's too low for a very fast source, and that source's expected freshness is too high.
- **Observations fade** by half in each `half_life`. An abandoned source's estimate drifts back to the starting one, and it's tried again only if that earns it a check.
- **No check is spent just to learn.** On a tight budget a source may never be checked at all, unless it has a promise.
- **The budget holds in any stretch of time that's one period long,** wherever it starts, while a plan repeats. A stretch that straddles a change of plan can hold more.
- **Sources that are alike share their checks evenly.** Those with exactly the same weight, estimate, promise and minimum gap get the same pace or two neighboring ones, and the faster goes to the earlier sources. In a round above 1, that can leave a few checks unspent that uneven paces would have used. In 4,000 drawn plans with alike sources, it cost at most 0.0011 of freshness.

## Promises
A plan pays for every promise before it shares out the rest of the budget.

- **A promise costs the slowest pace that keeps it.** A promised source takes turns only if they're at most half its maximum gap apart, since the next plan may move its turn. A turn every 8 periods costs an eighth of a check in each period. The costs are added exactly, and rounded up once.
- **Let a new plan take over at the end of a round.** A promise that both plans make holds across the change, whatever happened to the budget, the round, the weights, the estimates or the other sources. It holds if the period changes too, **unless either plan has that source taking turns**. It doesn't hold if you switch in the middle of a round, as a program does if it restarts and begins a new round at once.
- **A promise is about the planned times,** so leave room in `max_gap` for checks that run late.

## Minimum gaps
If a publisher asks not to be polled more than every 15 minutes, write `planner.add("news", min_gap: 15m)`. The source then gets only paces whose checks are at least that far apart. The checks that this saves go to the other sources, and any that no source can use are left unspent.

- **A minimum gap is about one plan as it repeats.** When a new plan takes over, a source's first check in it can come much sooner, and **that's routine when you replan,** as the loop above does in each round. For 100 sources with minimum gaps of 15 minutes, 5 checks a minute and a round of 16, 412 of 7,100 gaps were too short, and the shortest was 48 seconds. It's also about the planned times, so a check that runs late can be closer to the next.
- **If you have a hard limit, you must enforce it yourself.** Keep the time of each source's last check, and skip or delay one that would come too soon. That lengthens the source's wait, so leave room for it in any promise.
- **A minimum gap longer than the round leaves a source unchecked,** with a freshness of 0, if it has no promise. For a gap of 3 hours and a period of one hour, choose a round of at least 4.

### When a promise overrides a minimum gap
**If no pace keeps both a promise and a minimum gap, the promise wins.** The source gets just what its promise costs, so its checks are closer than the minimum gap, and the call isn't refused. That can happen even where the minimum is the shorter: no pace in an hour has gaps of 25 to 28 minutes. It always happens if the minimum gap is longer than the round, since every promise costs at least one check in each round.

A plan names each source whose minimum gap it overrides, so look before you follow it:

```stet
for id in plan.overridden_min_gaps {
  Console.print("{id} will be checked more often than its minimum gap allows")
}
```

**A longer round may cure it.** With a period of a minute, a source with a minimum gap of 24 hours and a weekly promise is checked every minute in a round of 1, while a round of 2,048 keeps both gaps. If no round helps, loosen one of the two.

The cure takes checks away from that source. So wherever this page compares a longer round with a round of 1, a source that's overridden in the round of 1 counts at the fastest pace that it may have in the longer round.

## Choosing a round
A round is a power of two from 1 to 65,536, and its length must fit in a Duration. Set the budget and the period by your cap, and then **choose a round that's long enough for its checks to go around**, so that `budget * round` is at least the number of sources, and better a few times that. For 100 sources that change daily, 10 checks an hour give a freshness of about 0.1 with a round of 1, since they only cover 10 sources. With a round of 16 they give 0.8. Long promises get cheaper too: 100 weekly ones need 100 checks an hour with a round of 1, 7 with a round of 16, and 2 with a round of 128.

A longer round reaches more sources, but new sources and estimates wait longer for the next plan. So do new weights, promises and minimum gaps.

Paces come in steps, so a round above 1 may fall short of the best choice. **On a small budget the loss can be large:** a budget of 3 gave a freshness of 0.39 where 0.44 was possible, and a loss of 0.11 has been seen with a budget under 10. Up to rounding, the plan is at least as fresh as the best with one check fewer per period, and as the plan with a round of 1. It leaves no room for a source with weight to move up to its next pace. All of that counts only the paces that each source may have.

## Speed
Planning 10 million checks for a million sources takes 3 to 5 seconds, and listing them 1 more, in under 1 GB (bench/main.stet). With a round of 128 and 12.8 million checks, planning takes 5 to 7 seconds (bench/rounds.stet). The list has an item for each check, while the plan has one for each source.

## What's proved
These rules are about the planned times. A source never gets more than one check a microsecond.

- A plan lists its checks in order. While it repeats, no stretch of one period holds more of them than the budget, wherever it starts and however long the round is.
- A promised source is first checked within its maximum gap of the plan's start, and never waits longer than that for its next check. That holds when the plan repeats, and when any other plan with that promise takes over at a round's end, provided that it has the same period or neither plan has that source taking turns.
- While a plan repeats, a source's checks are at least its minimum gap apart, whatever the weights, the estimates and the budget. **The one exception is a source whose promise overrides that gap,** which gets exactly what the promise costs. A minimum gap doesn't hold across a change of plan.
- `plan.overridden_min_gaps` names exactly the sources whose checks come closer than their minimum gaps while the plan repeats, once each and in the planner's order.
- Of two sources that are alike, the earlier has the same pace as the later, or the next one up.
- With a valid budget, period and round, planning is refused exactly when the promises cost more than the budget. Each costs its slowest allowed pace, and the total is rounded up once. The need that's reported is the smallest budget that's accepted.
- While a plan repeats, a source's checks are evenly spaced, to within a microsecond.
- Each source gets no checks, a whole number in every period, or a turn every 2, 4, 8... periods. With a round above 1, the unspent checks are too few to move any source with weight to a faster pace that its minimum gap allows. A weight counts here unless its ratio to the heaviest rounds to 0.
- A plan has all of your sources and no others. It has the period and the round that you gave. Each share's `freshness` is worked out from that source's own checks and its estimate at `now`, which is the one that `changes_per` gives.
- With a round of 1, the plan's checks have the highest total gain, up to rounding, of any choice that keeps to the budget and to the rules on gaps above. A check's gain is the code's own figure for the weighted freshness that it adds. The proof assumes that a source's later checks gain no more than its earlier ones. If rounding lets one gain up to `r` more, the total is within `2 * budget * r` of the highest (proofs/most_gain.stet).
- A planner keeps the starting interval and the half-life that you gave it, and passes them to every estimate. A source's first observation only records its time. Each later one passes the whole gap since the last, and whether anything changed, to that source's estimate.
- A call changes only what it names. `set_weight`, `set_max_gap` and `set_min_gap` keep the rest of the source, including all that was observed. `observe` keeps its weight, its promise and its minimum gap. No call on one source changes another, or the settings, and a source that's added starts with nothing observed.
- Calls are rejected only for the bad input that `Problem` lists, or for a shortfall, and a rejected call changes nothing.
- No index goes out of range and no integer overflows.

The formulas for estimates, freshness and gains aren't proved, and nor is the way that a gain uses your weight. So it's only tested that the estimates are good, and that the highest gain makes the freshest plan.

The proofs assume that memory doesn't run out, and that the search for an estimate settles within 200 steps. The steps are counted on every call, which panics if it needs more.

## What's only tested
- The formulas for freshness and for what a check gains are compared with simulated sources and high-precision values. Tests also find that gains are positive and diminish, with an `r` of at most 1e-15 where the heaviest weight is 1.
- The plan with the most gain is the freshest, if those formulas and their weighting are right. Small plans are compared with an exhaustive search, for periods from milliseconds to years. In large ones, moving checks between two sources mustn't help.
- A round above 1 is at least as fresh as the best paces with one check fewer per period, and as a round of 1. A source with no weight gets only what its promise costs. For both, small plans are compared with an exhaustive search, with and without minimum gaps and alike sources. In a simulation of 300 feeds, hourly plans with a round of 16 or 32 come within 0.01 of the freshness of daily ones.
- `plan.freshness` is the weighted mean of the sources' freshness.
- The estimates and their fading are compared with simulated sources, and with a plain version that keeps every observation, under varied settings and edits. An estimated rate is never zero or infinite, for gaps and settings from a microsecond to the longest Duration.
- The default settings are as given above, and a rejected call gives the right `Problem`, with its message.
- A plan's sources are in the order given above, and `plan.shares` is in the same order as `plan.overridden_min_gaps`.
- The first program above prints what's shown, and the loop keeps to the clock, even with empty plans and late checks.
- A program in a project of its own can be released. Adding the package and releasing the program prove some of its claims again, which takes over a minute the first time.
- Checks are staggered, and whole checks are staggered in the same way from one release to the next.

## For maintainers
NOTES.md has the rules that must always hold. A change has to pass `stet prove --thorough`, and then `stet test --thorough --scripts`.

**After you change the code or prune a proof, also run `STET_CACHE=$(mktemp -d) sh slow/all_callers.sh`.** It takes about three minutes, and `stet test` doesn't run it. It releases each kind of caller in a project of its own, including both programs above, while test/callers.sh only adds the package to such a project and runs it. A caller gets neither our cache nor proofs/found/, so a small edit to a proof can break its release while everything passes here. The cache has to be empty, or it can hide that.

| Where | What it does |
|-|-|
| freshness.stet | This has the Planner and the public names. |
| evidence.stet | This estimates a source's rate from its observations. |
| plans.stet, plans/ | These define a plan, and make one. Start at `make` in plans/making.stet, which leads to the files below. |
| paces.stet, poisson.stet | These say which paces a source can have, and how fresh each keeps it. |
| allocation.stet, alike.stet, pacing.stet | These divide the budget, share it evenly among alike sources, and round it to paces. |
| spacing.stet, turns.stet | These time each source's checks. |
| proofs/ | This has the longer proofs. |
| test/ | This has tests of the public calls, and the scripts. Their shared helpers and models are in test/helpers/, and a module's own tests are beside it. |
