# Notes

## Open questions
SPEC.md leaves these open, and real calculators disagree. Each has the answer that holds today.
- Should a correction reach memory? It does: M+ and MR are recomputed like any other line, or the
  tape wouldn't add up. So a correction that would cause an arithmetic error is refused.
- Should all-clear wipe the tape? It doesn't. The app starts a new tape when it wants one.
- Should `12 + 5 + =` give 34, and `2 + 3 = 10 =` give 13? They do, as on many calculators, though
  either may surprise at a till. An app's Done button can ask for the total, which does neither.

## Rules that must always hold
1. Recomputing the tape always gives the result that I see, even after I correct it.
2. If I press a second operator in a row, it's as if I had pressed only the second.
3. An arithmetic error never changes what I have in memory.
4. Clearing an entry keeps the calculation before it.
5. A correction changes only the entry that I chose, and one that's refused changes nothing.
6. The answer is the one that I'd get on paper, in the order of evaluation that the app chose.
