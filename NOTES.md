# Notes

## Open questions about the spec
There are none.

## Rules that must always hold
1. However long the round, no period has more checks than my budget, nor has any stretch of that length while a plan repeats.
2. If I follow the plan, a source that I promised a maximum gap never waits longer, even when the plan repeats or the next one takes over at the end of a round. That isn't required where the period changes and either plan has that source taking turns.
3. Planning is refused only if my promises really need more checks than I have. The reported need is the smallest budget that's accepted, and I'm told exactly how many are missing.
4. My checks go where they keep my sources freshest. Each point counts only the paces that each source may have, and freshness is compared up to rounding.
   - With a round of 1, no other way of sharing out my checks keeps my promises and leaves my sources fresher.
   - With a longer round, the plan is at least as fresh as the best choice of paces with one check fewer per period.
   - With a longer round, the plan is at least as fresh as the plan with a round of 1. If a promise overrides a source's minimum gap in that plan, the source counts at the fastest pace that it may have in the longer round.
   - With a longer round, the plan leaves no room for a source with weight to move up to its next pace.
5. A source's checks are evenly spaced, also when the plan repeats.
6. An estimate allows for changes that I couldn't see between two checks, and is never zero or infinite.
7. A call that's refused changes nothing.
8. A call changes only what it names.
   - Changing or removing one source leaves the others alone.
   - Setting a source's weight, or setting or withdrawing its promise or its minimum gap, keeps all that was observed and everything else that I've told the planner.
9. Estimates and plans go by the starting interval, the half-life, the period and the round that I gave.
10. No weight, estimate or budget, however large, brings a source's checks closer together than its minimum gap while a plan repeats.
    - Only its own promise can, if no pace keeps both, and then it gets just what the promise costs.
    - A plan names every source whose checks do come closer, and no other. Each is named once, in the order of the plan's shares.
11. A program in a project of its own that adds the package and makes a plan can be released.
12. Sources that are alike, with exactly the same weight, estimate, promise and minimum gap, never get paces more than one step apart. The faster pace goes to the earlier sources. The owner has settled that even paces win where they cost freshness, within rule 4.

## Other rules
- An observation must be later than the source's last one.
- If `now` is before a source's last observation, its evidence is taken as it stood at that observation.
- A weight is finite and not negative. One that's so small beside the heaviest that their ratio rounds to 0 counts as 0.
- A budget may be 0. A period, a maximum gap, a minimum gap, a starting interval and a half-life must be longer than 0s.
- Sources with whole checks are staggered by a hash of their ids, and turns are spread evenly through the period. So checks of different sources may fall close together, or at the same moment.
- The same calls in the same order give the same plan. Where checks gain the same for sources that aren't alike, the earlier source takes all that it can, and shares them only with those like it.

The owner has settled these, and wants them as they are:
- A stretch of one period that straddles a change of plan can hold up to twice the budget, if the budget and the period stay the same.
- Freshness is for the long run, so it's 0 for a source that's never checked, however slowly it changes.
- A new or tighter promise runs from the start of the first plan that makes it, and a plan ignores when the last check was. So a restart in the middle of a round can stretch a gap to nearly twice the promise, plus the time that the program was down.
- An observation that's dated far ahead is accepted. It fades the source's evidence, and earlier dates are then refused until the source is removed and added again.
- `changes_per` is in proportion to its span, so it's 0 for a span of 0s, and negative for a negative one.
