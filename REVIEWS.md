# Reviews

## 2027-01-06, at a7d603d (after minimum gaps)
**No bug found.**

### What was tried
All of it went through the public calls, from a caller that isn't committed.
- 40,000 random calls of `plan`, against a separate model that finds the best paces exactly. They had periods from a microsecond to 30 days, rounds up to 32, tied and zero weights, and both kinds of gap, often a microsecond either side of a pace. Refusals, shortfalls, paces, freshness, spacing, the budget in every stretch and promises across handovers all kept to NOTES.md.
- Sources with known rates, from one change a second to one a month, checked 20,000 times at uneven gaps. Every estimate was within 4%.
- 5,000 histories and plans with extreme settings, gaps, weights and budgets. None panicked, every rate was positive and finite, and every plan's freshness was from 0 to 1.
- Ids that are empty, blank, accented in two ways or hold a NUL, and weights of -0, NaN and infinity.
- 100,000 sources, tied or varied, with budgets up to the largest Int and rounds up to 65,536. The slowest plan took under 2 seconds.

### For the owner to decide
README.md or NOTES.md allows each of these, but they could hurt a user. The worst is first.
1. **A loose promise can silently override a minimum gap, by a great deal.** Add a source with `min_gap: 24h` and `max_gap: 168h`, and plan 20 checks a minute. It's checked every minute, which is 1,440 times what its publisher allows. With a round of 16, as in README.md's example, it's every 16 minutes. A round of 2,048 keeps both gaps. It can also happen where a longer round doesn't help: with gaps of 2 to 3 hours, a period of an hour and a round of 8, it's checked hourly, because a turn every 2 hours is more than half its promise. Should such a plan be refused, or name the source? This is the open question in NOTES.md.
2. **A program that plans anew in each round, as the example does, can break minimum gaps routinely.** Take 100 sources that change 0.05 to 2 times an hour, each with `min_gap: 15m`, and plan 5 checks a minute with a round of 16. In 90 rounds, where only the estimates changed, 763 of 7,100 gaps were under 15 minutes, and the shortest was 48 seconds. The ticket allows an early check at a handover. Is one gap in nine acceptable?
3. **A round above 1 can fall more than "slightly" short on a small budget.** Among the random plans, with budgets under 10, the worst was 0.11 less fresh than the best paces for the same budget. It still met rule 4.
4. **A very fast source's expected freshness is far too high.** The demo's pump changes 500 times a day and gets 4 checks, so its copy is current under 1% of the time. On day 21 the plan says 17%.

These are accepted already, in NOTES.md or the ticket, and do what it says:
- A source with `min_gap: 24h` and no promise is never checked in the example's 16-minute round.
- Of 12 sources with 10 checks an hour and a round of 1, two still get no check after 30 days.
- One quiet observation dated ten years ahead took an estimate from 133 changes a day to one in ten years, and the next true observation was refused.
- A promise of 16 hours stretches to 16 hours 37 minutes when the period changes from 1 hour (round 8) to 16 hours, and to 31 hours after a restart 15 hours into a 16-hour round.
- With a budget of one check in 16 hours, two checks fell 78 minutes apart across a change of plan.

## 2027-01-06, at 330979f (a second look, at the same code)
**One bug found.**

### Bug: a program that calls `plan` can't be released
**Input.** Outside this project, run `stet new app tool`, and empty its src/ and test/. Add the package as README.md says, with `stet add PATH/TO/THIS/FOLDER polling/freshness`. Save this as src/main.stet, and run `stet check --fix` and then `stet release`.

```stet
import polling/freshness { Planner }

fn main() {
  var planner = Planner.new()
  planner.add("news")
  Console.print("{planner.plan(10, 1h, Moment.epoch()).checks().size}")
}
```

**The right answer** is a released program that prints 10. SPEC.md asks for "a package that other programs import", and the ticket says that programs with no minimum gaps work unchanged. With the same toolchain, this one is released against c5fdac1, from before that ticket.

**What happened.** With stet 20270105-b000e3838, the release exits with 1 and leaves out/ empty:

```
release: FAILED: the claim at deps/polling.freshness/allocation.stet:45 isn't proved.
deps/polling.freshness/allocation.stet:45: not proved: it depends on `demands_for`, which isn't proved. The search reached its limit at plans.stet:376.
```

- It failed on every try, also with `--no-tests`, and after `stet prove deps` had passed.
- README.md's example fails in the same way in a project of its own, and so does `stet prove --thorough` there.
- The release passes against e7be5ec, and fails against the next commit, cca6f38.
- `stet build` works, and the program prints 10. A program that never calls `plan` can be released.
- Nothing inside this project shows it. Here `stet prove --thorough`, `stet release` and `stet release example/main.stet` all pass.

### What else was tried
All of it went through the public calls, from callers that aren't committed.
- 5,000 random planners with histories, promises, ties and removals, but no minimum gaps, built against c5fdac1 and against today's code. Every listed check, plan freshness and shortfall was the same.
- 15 worlds of 300 sources that were planned, followed and observed for 120 days, with typical rates from one change in 50 days to 30 a day. Every source was checked. True freshness was from 0.02 below that of checking them all equally, where their rates were the same, to 0.03 above it.
- A source that changed at every check for up to a day and then calmed down, with checks to spare. It never waited more than 30 minutes in 300 days.
- A million sources with 300 unevenly spaced observations each. Planning took 5.2 seconds, against 3.7 with none.
- Up to 2,000 tied sources, with starting intervals far shorter than the round.

### For the owner to decide
These are besides the first review's four.
1. **With a short starting interval, some sources are never tried, even though the checks go around.** Take `starting_interval: 10m`, 100 new sources of equal weight, and 200 checks a day with a round of 1. The earliest sources get 3 checks each, and 33 get none. Where they really changed about daily, 33 still hadn't been checked after 120 days. True freshness was 0.44, against 0.73 with the default starting interval. The first plan is the best up to rounding, and no check is spent on learning, as the owner has settled. But README.md and NOTES.md only warn of this for a tight budget, and this one meets the advice in "Choosing a round". Should a source with no checks win a tie?
2. **A caller whose `match` names every case of `Problem` no longer compiles,** since minimum gaps added `bad_min_gap`. The compiler says so, and one more arm mends it. Does "work unchanged" cover that?
