# Notes

## Open questions about the spec
- Should even paces win where they cost freshness? In a round above 1, they can't always add up to the checks that uneven ones would. If promises leave two alike, very fast sources 5 checks in a round of 8, they get 2 each and one is unspent. That's a freshness of 0.0042, where 4 and 1 would give 0.0052. For now they do win, since rule 12 is for every round, and rule 4 allows the loss.

## Rules that must always hold
1. However long the round, no period has more checks than my budget, nor has any stretch of that length while a plan repeats.
2. If I follow the plan, a source that I promised a maximum gap never waits longer, even when the plan repeats or the next one takes over at the end of a round. That isn't required where the period changes and either plan has that source taking turns.
3. Planning is refused only if my promises really need more checks than I have. The reported need is the smallest budget that's accepted, and I'm told exactly how many are missing.
4. With a round of 1, no other way of sharing out my checks keeps my promises and leaves my sources fresher, up to rounding. With a longer round, up to rounding, the plan is at least as fresh as the best choice of paces with one check fewer per period, and as the plan with a round of 1, and it leaves no room for a source with weight to move up to its next pace. All of this counts only the paces that each source may have. So where a promise overrides a minimum gap in the plan with a round of 1, that source counts at the fastest pace that it may have in the longer round.
5. A source's checks are evenly spaced, also when the plan repeats.
6. An estimate allows for changes that I couldn't see between two checks, and is never zero or infinite.
7. A call that's refused changes nothing.
8. Changing or removing one source leaves the others alone, and a new weight or promise loses nothing that was observed. Setting or withdrawing a minimum gap loses nothing either, and changes nothing else that I've told the planner.
9. Estimates and plans go by the starting interval, the half-life, the period and the round that I gave.
10. No weight, estimate or budget, however large, brings a source's checks closer together than its minimum gap while a plan repeats. Only its own promise can, if no pace keeps both, and then it gets just what the promise costs.
11. A program in a project of its own that adds the package and makes a plan can be released.
12. Sources that are alike, with exactly the same weight, estimate, promise and minimum gap, never get paces more than one step apart. The faster pace goes to the earlier sources.
13. A plan names every source whose minimum gap it overrides, and no other. Those are the ones whose checks come closer than that while it repeats. Each is named once, in the order of the plan's shares.

## Other rules
- A round is a power of two from 1 to 65,536 periods, and 1 by default. Any other, or one that's too long to be a Duration, is bad input.
- A source gets no checks, a whole number in every period, or a turn every 2, 4, 8... periods, up to the round.
- A promised source takes turns only if they're at most half its maximum gap apart. A promise costs its slowest allowed pace, and the costs are added exactly and rounded up once.
- A source with a minimum gap gets only paces whose checks are at least that far apart, or none if the gap is longer than the round, unless its promise needs more. The checks that this saves go to other sources, or are left unspent if none can use them.
- A minimum gap is about one plan as it repeats. When a new plan takes over, a source's first check in it routinely comes sooner, so a caller with a hard limit has to enforce it.
- A source's first observation only records its time, since there's no earlier check to compare it with.
- An observation must be later than the source's last one.
- If `now` is before a source's last observation, its evidence is taken as it stood at that observation.
- A weight is finite and not negative. A source with a weight of 0 gets only what its promise costs. So does one whose weight is so small beside the heaviest that their ratio rounds to 0.
- A budget may be 0. A period, a maximum gap, a minimum gap, a starting interval and a half-life must be longer than 0s.
- Sources with whole checks are staggered by a hash of their ids, and turns are spread evenly through the period. So checks of different sources may fall close together, or at the same moment.
- Where checks gain the same for sources that aren't alike, the earlier source takes all that it can, and shares them only with those like it.
- The same calls in the same order give the same plan, even where sources are tied.

The owner has settled these, and wants them as they are:
- The budget is for each period. A stretch that straddles a change of plan can hold more, up to twice as many if the budget and period are the same.
- Freshness is the long-run share of time that the copy is current, so it's 0 for a source that's never checked, however slowly it changes.
- No check is spent on learning. If the round's checks don't go around, some sources may never be tried.
- A new or tighter promise runs from the start of the first plan that makes it, and a plan ignores when the last check was. So a restart in the middle of a round can stretch a gap to nearly twice the promise, plus the time that the program was down.
- An observation that's dated far ahead is accepted. It fades the source's evidence, and earlier dates are then refused until the source is removed and added again.
- `changes_per` is in proportion to its span, so it's 0 for a span of 0s, and negative for a negative one.
