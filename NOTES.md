# Notes

## Open questions
SPEC.md leaves these open, and real calculators disagree. Each has the answer that holds today.
- Should a correction reach memory? It does: M+ and MR are recomputed like any other line, or the
  tape wouldn't add up. So a correction that would cause an arithmetic error is refused.
- Should all-clear wipe the tape? It doesn't. The app starts a new tape when it wants one.
- Should `12 + 5 + =` give 17 or 34? It gives 17, since a doubled bill is the worse surprise.
- Should `2 + 3 = 10 =` repeat the `+ 3`? It does, and gives 13. An app's Done button should ask for
  the total, which never repeats.

## Rules that must always hold
1. Recomputing the tape always gives the result that I see, even after I correct it.
2. If I press a second operator in a row, it's as if I had pressed only the second.
3. An arithmetic error never changes what I have in memory.
4. Clearing an entry keeps the calculation before it.
5. A correction changes only the entry that I chose, and one that's refused changes nothing.
6. The answer is the one that I'd get on paper, in the order of evaluation that the app chose.
