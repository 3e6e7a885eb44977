# freshness
A Stet package that decides how often to check each of your sources, when there are too many to keep checking. It learns how often each one changes, and divides a fixed budget of checks among them for the best weighted freshness. You can promise a source a maximum gap between checks, and if the budget can't keep your promises, you're told by how much.

Add it to your program with `stet add PATH/TO/THIS/FOLDER polling/freshness`.

```stet
import clock
import polling/freshness { Planner }

// Fetch the source here, and say whether it differs from your last copy.
fn refresh(id: Str) -> Bool {
  Console.print("checking {id}")
  false
}

fn main() {
  var planner = Planner.new()
  planner.add("news", weight: 5.0)
  planner.add("blog")
  planner.add("alerts", max_gap: 10s)

  var start = Clock.now()
  loop {
    plan = planner.plan(budget: 20, period: 1m, now: start)
    for check in plan.checks() {
      if clock.sleep_until(start + check.offset) is not :woke { return }
      planner.observe(check.id, Clock.now(), refresh(check.id))
    }

    // The next plan starts where this period ends, unless we've fallen behind.
    start = max(start + plan.period, Clock.now())
  }
}
```

demo/main.stet is a farm gateway that rations its radio calls over three simulated weeks. Build it with `stet build demo/main.stet -o tmp/demo`, and run `tmp/demo`.

## Calls
| Call | What it does |
|-|-|
| `Planner.new(starting_interval, half_life)` | Makes a planner. The defaults are 24 hours and 14 days. |
| `add(id, weight, max_gap)` | Adds a source. By default it has a weight of 1 and no promise. |
| `set_weight(id, weight)`, `set_max_gap(id, max_gap)` | Change a source, and keep what was learned of it. |
| `has(id)`, `remove(id)` | Look for a source, or forget it. |
| `observe(id, at, has_changed)` | Records a check. Report each source's checks in order, and leave out any that failed. |
| `changes_per(id, span, now)` | Estimates how many times the source changes in that span. |
| `plan(budget, period, now)` | Returns a Plan, or fails with `Shortfall { needed, missing }`. |
| `plan.checks()` | Lists one period's checks in order, each with an `id` and an `offset` from the period's start. |
| `plan.shares[id]` | Has a source's `checks()` per period, and its expected `freshness`. |
| `plan.freshness` | Is the weighted mean freshness, or none if no source has any weight. |

Bad input fails with a `Problem`. The package reads no clock and saves nothing. After a restart, add your sources and replay the observations that you kept.

## How it decides
- **Freshness** is the share of time that your copy is current. A source that changes so fast that checks hardly help gets none, unless it has a promise.
- **Estimates** are the most probable rate under a Poisson model, where a check that finds a change may hide several. A new source starts at one change per `starting_interval`, which a few observations outweigh.
- **Observations fade** by half in each `half_life`. An abandoned source's estimate drifts back to the starting one, so it's reconsidered in time.
- **A new plan takes over at the end of a period.** Each source keeps its own stagger, worked out from its id, so promises hold across the change even if the budget or the period differs. They don't if you switch in the middle of a period.

Checks can't reveal a rate far above their own. If every check finds a change, the estimate only reaches a few changes per check, so it's too low for a very fast source, and that source's expected freshness is too high. A promise is about the planned times, so leave room in `max_gap` for checks that run late.

Planning 10 million checks for a million sources takes about 5 seconds, and listing them 1 more, in under 1 GB (bench/main.stet). The list has an item for each check, while the plan has one for each source.

## What's proved
- A plan never lists more checks than its budget, and lists them in order.
- A promised source is first checked within its maximum gap, and never waits longer than that for its next check. That holds when the plan repeats, and when any other plan with that promise takes over at a period's end.
- With a valid budget and period, planning is refused exactly when the promises need more checks than the budget has, and the shortfall is exact.
- While a plan repeats, each of a source's gaps is within a microsecond of an equal share of the period.
- Provided that each check of a source gains no more than the one before, the search stops every source at one common cut-off for that gain, apart from promised checks and the limit of one check a microsecond. It leaves budget unspent only if the cut-off is zero.
- A rejected call changes nothing. A promise stays until you change it or remove its source.
- No index goes out of range and no integer overflows.

## What's only tested
- That a plan has the best weighted freshness, up to rounding. This covers the weights and rates that the search is given, and that gains diminish. Plans are compared with an exhaustive search.
- The formulas for freshness and for what a check gains, against simulated sources and high-precision values.
- The estimates and their fading, against simulated sources and a plain version that keeps every observation.
