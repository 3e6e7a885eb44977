# Reviews

## 2027-01-06, at a7d603d (after minimum gaps)
**No bug found.**

### What was tried
All of it went through the public calls, from a caller that isn't committed.
- 40,000 random calls of `plan`, against a separate model that finds the best paces exactly. They had periods from a microsecond to 30 days, rounds up to 32, tied and zero weights, and both kinds of gap, often a microsecond either side of a pace. Refusals, shortfalls, paces, freshness, spacing, the budget in every stretch and promises across handovers all kept to NOTES.md.
- Sources with known rates, from one change a second to one a month, checked 20,000 times at uneven gaps. Every estimate was within 4%.
- 5,000 histories and plans with extreme settings, gaps, weights and budgets. None panicked, every rate was positive and finite, and every plan's freshness was from 0 to 1.
- Ids that are empty, blank, accented in two ways or hold a NUL, and weights of -0, NaN and infinity.
- 100,000 sources, tied or varied, with budgets up to the largest Int and rounds up to 65,536. The slowest plan took under 2 seconds.

### For the owner to decide
README.md or NOTES.md allows each of these, but they could hurt a user. The worst is first.
1. **A loose promise can silently override a minimum gap, by a great deal.** Add a source with `min_gap: 24h` and `max_gap: 168h`, and plan 20 checks a minute. It's checked every minute, which is 1,440 times what its publisher allows. With a round of 16, as in README.md's example, it's every 16 minutes. A round of 2,048 keeps both gaps. It can also happen where a longer round doesn't help: with gaps of 2 to 3 hours, a period of an hour and a round of 8, it's checked hourly, because a turn every 2 hours is more than half its promise. Should such a plan be refused, or name the source? This is the open question in NOTES.md.
2. **A program that plans anew in each round, as the example does, can break minimum gaps routinely.** Take 100 sources that change 0.05 to 2 times an hour, each with `min_gap: 15m`, and plan 5 checks a minute with a round of 16. In 90 rounds, where only the estimates changed, 763 of 7,100 gaps were under 15 minutes, and the shortest was 48 seconds. The ticket allows an early check at a handover. Is one gap in nine acceptable?
3. **A round above 1 can fall more than "slightly" short on a small budget.** Among the random plans, with budgets under 10, the worst was 0.11 less fresh than the best paces for the same budget. It still met rule 4.
4. **A very fast source's expected freshness is far too high.** The demo's pump changes 500 times a day and gets 4 checks, so its copy is current under 1% of the time. On day 21 the plan says 17%.

These are accepted already, in NOTES.md or the ticket, and do what it says:
- A source with `min_gap: 24h` and no promise is never checked in the example's 16-minute round.
- Of 12 sources with 10 checks an hour and a round of 1, two still get no check after 30 days.
- One quiet observation dated ten years ahead took an estimate from 133 changes a day to one in ten years, and the next true observation was refused.
- A promise of 16 hours stretches to 16 hours 37 minutes when the period changes from 1 hour (round 8) to 16 hours, and to 31 hours after a restart 15 hours into a 16-hour round.
- With a budget of one check in 16 hours, two checks fell 78 minutes apart across a change of plan.
