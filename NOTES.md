# Notes

## Open questions
None.

## Rules that must always hold
1. Recomputing the tape with the same choice of rounding always gives the result that I see, even
   after I correct it.
2. If I press a second operator in a row, it's as if I had pressed only the second.
3. An arithmetic error never changes what I have in memory.
4. Clearing an entry keeps the calculation before it.
5. A correction changes only the entry that I chose, even if that's the M line. It adds no entry and
   removes none, and one that's refused changes nothing.
6. The answer is the one that I'd get on paper, in the order of evaluation and with the rounding
   that the app chose.
7. Each amount on the tape that's shown is the amount that its line stands for.
8. I can work out what's in memory from the lines of the current tape alone.
9. The total, and what M+ or M− puts into memory, never count an operator that has no operand yet.
10. With money rounding, the total, memory and whatever equals, M+ or M− shows are whole amounts of
    money, never a fraction of a cent.
11. Rounding never changes a number that I gave: the tape keeps every digit of it.
12. After I correct the M line, memory and every later line are just what they'd be if the corrected
    amount had been carried over in the first place. With money rounding, that's the rounded amount.
13. Once a key or a number has been ignored during an error, only backspace, clearing everything, a
    correction or a new tape ends that error.
14. Equals never squares with a × that I neither pressed nor corrected.
15. If I type digits straight after a ")", with no error, and backspace until they're gone, the
    display, the tape and the total are as they were before I typed them.

## Other rules that a user would notice
These are the ones that neither SPEC.md nor README.md gives.

### Typing and backspace
- A number that's being typed always shows "." and "-", with no grouping, whatever `format` does.
- ± begins a negative number after an operator, a "(" or a clear. Elsewhere it negates what's shown.
- A digit after an MR or a percentage replaces it, unless that % follows a ")", where the digit
  multiplies. After an answer, it begins a new calculation.
- Backspace takes back a ± or % that follows a ")". It leaves an answer or a highlighted operator
  alone, even an implied ×.
- Typing doesn't carry on once backspace has taken back a parenthesis, an error or an implied ×, so
  a digit then replaces the number before it.

### Clearing
- All-clear keeps the tape.
- After `12 × 99 C`, the × is highlighted again, and another operator replaces it.
- A "(" replaces a cleared number. So `12 × 99 C ( ⌫` leaves a plain `12 ×`, whose total is 12,
  though equals squares.
- A cleared number counts as zero once ± is pressed on it, or a ")" after it is taken back.
- MC doesn't interrupt typing, and isn't undone when a number is cleared.

### Operators, parentheses and percent
- An operator straight after a "(" gives it a zero, so the totals of `12 × ( −` and `12 × ( 7 C +`
  are 0.
- A ")" that closes nothing is ignored.
- ")", M+ and M− leave out an operator with nothing after it, even a ×. Such an operator stays on
  the tape, unless it's an implied × that equals leaves out.
- Backspace doesn't bring back an operator that came off the tape, so `(12 × 99 C ) ⌫` leaves `(12`.
- Percent straight after an operator takes the displayed number as its rate.

### What equals repeats
- By precedence, `2 + 3 × 4 = =` repeats `+ 12`. `200 + 10 % = =` repeats `+ 20`, and
  `200 × 10 % = =` repeats `× 10%`.
- An operator, a "(", M+, M− or all-clear ends the repeat.
- After a ")" that left out an operator, equals still repeats, so `(2 + 3 +) = =` and
  `(2 + 3 × 9 C) = =` are 8. But an operator with nothing after it ends the repeat of an earlier
  ")", so `((2 + 3) +) = =` is 5.
- If equals would repeat an MR, it repeats what that MR now shows. So after `2 + MR =`, correcting
  the M line to 54 shows 56, and another equals shows 110.

### Errors
- During an error the clear key means AC. The only other keys that work are backspace, and an
  operator in place of one that brought the error up.
- A "(" or a number whose implied × brings an error up isn't kept. It doesn't count as ignored, so
  an operator can still take the place of that ×.

### Corrections and recomputing
- An MR can be corrected to a number.
- A correction may make an entry that already failed fail in another way.
- `recompute` accepts lists that no keys would make. There, a number that follows another replaces it.

### With money rounding
- A correction of the M line is refused with "Number too large" if the rounded amount doesn't fit.
- If a repeated operand is too large to round, the line of that error names it unrounded.
- An equals after a ± or % on an answer gets a line, even if it has nothing to repeat and rounding
  changes nothing, since a correction may yet give it something to round.
- A percentage is rounded even if a × or ÷ follows it, so `19.99 × 8.875 % × 100 =` is 177.00.
- A second % on a finished product is a percentage alone, so `19.99 × 8.875 % %` shows 0.0177. If a
  + or − is waiting, it's a percentage of what came before that.
- In immediate order, a × or ÷ that carries out a sum rounds its sides too, so
  `1.459 + 0.256 × 40 =` is 68.80.
