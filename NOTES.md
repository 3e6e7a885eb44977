# Notes

## Open questions about the spec
- **What does a promise longer than the period cost?** A plan repeats every period and gives each source a whole number of checks, so a promise of a week in an hourly plan costs one check an hour, and counts that much toward a shortfall. A longer period makes it cheaper. So 100 such promises are refused at 10 checks an hour, though 0.6 an hour would keep them. The alternative is a plan that spans several periods.
- **Is the budget for each period, or for any window of that length?** It's taken to be for each period. While one plan repeats, the two are the same. A window that straddles a change of plan can hold more, up to twice as many if the budget and period are the same. The alternative is a handover that delays checks, which could break promises.
- **How fresh is a source that's never checked?** Freshness is taken to be the long-run share of time that the copy is current, so it's 0, however slowly the source changes. The alternative is to count from its last check, so that sources take turns.
- **Should some checks be spent on learning?** None are, since the spec asks for the best plan for the estimated rates. If there are more sources than checks, those that are found to be slow keep their places, and the rest may never be tried. The alternative is to reserve a share of the budget.
- **Should a promise count from a source's last check?** A new or tighter promise runs from the start of the first plan that makes it, and a plan ignores when the last check was. So a restart in the middle of a period can stretch a gap to nearly twice the promise, plus the time that the program was down. The alternative is to time each source's first check from its last.
- **Should an observation that's dated far ahead be refused?** The package has no clock, so it's accepted. It fades the source's evidence, and earlier dates are then refused until the source is removed and added again. The alternative is for `observe` to take `now` too.
- **Should `changes_per` refuse a negative span?** It's in proportion to its span, so it's 0 for a span of 0s, and negative for a negative one. The alternative is a new `Problem`.

## Rules that must always hold
1. No period has more checks than my budget.
2. If I follow the plan, a source that I promised a maximum gap never waits longer, even when the plan repeats or the next one takes over.
3. Planning is refused only if my promises really need more checks than I have, and I'm told exactly how many more.
4. No other way of sharing out my checks keeps my promises and leaves my sources fresher, up to rounding.
5. A source's checks are evenly spaced.
6. An estimate allows for changes that I couldn't see between two checks, and is never zero or infinite.
7. A call that's refused changes nothing.
8. Changing or removing one source leaves the others alone, and a new weight or promise loses nothing that was observed.
9. Estimates and plans go by the starting interval, the half-life and the period that I gave.

## Other rules
- A source's first observation only records its time, since there's no earlier check to compare it with.
- An observation must be later than the source's last one.
- If `now` is before a source's last observation, its evidence is taken as it stood at that observation.
- A weight is finite and not negative. A source with a weight of 0 gets only its promised checks.
- A budget may be 0. A period, a maximum gap, a starting interval and a half-life must be longer than 0s.
- Sources are staggered by a hash of their ids, so checks of different sources may fall close together, or at the same moment.
- The same calls in the same order give the same plan, even where sources are tied.
