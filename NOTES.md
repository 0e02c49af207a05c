# Notes

## Open questions
SPEC.md leaves these open, and real calculators disagree. Each has the answer that holds today.
- Should a correction reach memory? It does: M+ and MR are recomputed like any other line, or the
  tape wouldn't add up. So a correction that would cause an arithmetic error is refused.
- Should all-clear wipe the tape? It doesn't. The app starts a new tape when it wants one.
- Should `12 + 5 + =` give 17 or 34? It gives 17, since a doubled bill is the worse surprise.
- Should `2 + 3 = 10 =` repeat the `+ 3`? It does, and gives 13. An app's Done button should ask for
  the total, which never repeats.

## Rules that must always hold
1. Recomputing the tape always gives the result that I see, even after I correct it.
2. If I press a second operator in a row, it's as if I had pressed only the second.
3. An arithmetic error never changes what I have in memory.
4. Clearing an entry keeps the calculation before it.
5. A correction changes only the entry that I chose, and one that's refused changes nothing.
6. The answer is the one that I'd get on paper, in the order of evaluation that the app chose.

## Other rules that a user would notice
- A number that's being typed always shows "." and "-", with no grouping, whatever `format` does.
- ± begins a negative number after an operator, a "(" or a clear. Elsewhere it negates what's shown.
- A digit after an MR or a percentage replaces it. After an answer, it begins a new calculation.
- A cleared entry counts as the zero that's shown, so `12 × 99 C =` is 0. But the × is highlighted
  again, and another operator replaces it.
- Backspace also takes back a parenthesis. It leaves an answer or an operator alone.
- An empty parenthesis counts as zero, and a ")" that closes nothing is ignored.
- ")", M+, M− and the total leave out a last operator, even a ×.
- Percent straight after an operator takes the displayed number as its rate.
- By precedence, `2 + 3 × 4 = =` repeats `+ 12`. `200 + 10 % = =` repeats `+ 20`, and
  `200 × 10 % = =` repeats `× 10%`. An operator, a "(", M+, M− or all-clear ends the repeat.
- During an error the clear key means AC. The only other keys that work are backspace, and an
  operator in place of one that brought the error up.
- MC doesn't interrupt typing, and isn't undone when an entry is cleared.
- An MR can be corrected to a number. Entries can't be inserted or deleted.
- `recompute` accepts lists that no keys would make. There, a number that follows another replaces it.
