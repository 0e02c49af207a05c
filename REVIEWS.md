# Reviews

## 2027-01-08: independent review
I read the spec, the code and the claims, and called the package from a separate app. I tried:
- every gap that README.md, NOTES.md or a comment names, and slips that are cleared or taken back
- both of README.md's examples, and `FixedPoint` at 0, 2, 16, 17 and 18 places
- releasing an app with each number of places from 0 to 18
- ten patterns of keys, each repeated 100,000 and a million times, including nested parentheses,
  repeats, errors and MCs. Time grew in proportion, and nothing crashed
- `stet test --for 4m`, which found nothing, and the two guards, which no input can make fail

### Bugs
All four have been fixed.
1. **Taking back a "(" leaves a × that nobody pressed, and equals then squares.** `12 ( ⌫ =` should
   be 12, since backspace takes back a parenthesis. It gave 144. `12 + 5 ( ⌫ =` should be 17, and
   gave 37 by precedence and 289 in immediate order.
2. **An app with 12 or 13 places can't be released.** README.md says that `FixedPoint` serves any
   Decimal, but with `Decimal(12)`, the app's `stet release` ends in "the claim at
   deps/local.calckeys/fixed_point.stet:54 isn't proved".
3. **Percent never works with 17 or 18 places.** With `FixedPoint<Decimal(18)>`, `5 %` should be
   0.05 and `2 + 5 % =` should be 2.1, since README.md says that it serves any Decimal, and only
   fails if the answer doesn't fit. Both gave "Number too large", and so did `0 %`.
4. **README.md's `Floats`, which apps will copy, ignores ± on a number of full length.**
   `0.3333333333 ± =` should be negative, and stayed positive. `± 123456789012 =` should be
   -123456789012, since that many digits can be typed, and gave -12345678901.

### For the owner to decide
SPEC.md doesn't settle these, and most look deliberate, but each could cost a user money.
The owner has since decided: 1 and 3 now follow README.md's table of keys, and the rest stay.
1. **A cleared entry counts as zero, even after × or ÷.** `12 × 99 C` highlights the × as `12 ×`
   does, but its total is 0 and not 12. After `12 ÷ 99 C`, the total is an error. A stray digit
   after a ")" brings its own ×, so `(12 + 5) 9 C =` is 0. So is the total of `12 (`. Equals and the
   total could leave such an operator out, but would then differ from the zero that's shown.
2. **A rate that comes first is rounded.** With two places, `200 × 7.5 %` is 15, but `7.5 % × 200 =`
   and `200 × (7.5 %) =` are 16. With none, `10 % × 500 =` is 0. The calculator could hold a rate
   until it's used, but would then work with a number that the display can't show.
3. **A second equals may repeat after an operator that was left out.** `12 + 5 + = =` is 22, but
   `(12 + 5) + = =` is 17. Neither need repeat. NOTES.md already asks this.
4. **Typing doesn't carry on after backspace takes back a parenthesis or an error.** In
   `(12 + 35 ) ⌫ 0`, the 0 replaces the 35. It could make 350.
5. **During an error, C means AC, and a CE key does nothing.** So `12 + 1 ÷ 0 = C` ends the whole
   calculation. Backspace or a correction saves it, but a keypad may offer neither. C could clear
   just the divisor.
6. **A digit that doesn't fit is ignored, but later ones aren't.** With 18 places, the most is about
   9.22, so `12.5` is typed as 1.5. The display does show that. Later digits could be ignored too.

## 2027-01-08: second independent review, after money rounding and M line corrections
I read the spec, the ticket, the code and the claims, and called the package from a separate app.
I tried:
- the gaps that README.md and NOTES.md name, and corrections during typing, clears and errors
- 200,000 generated expressions with parentheses, percentages and slips, against exact fractions.
  They had 0, 2 or 6 places, both orders, all seven roundings, and money of 0 to 6 places or none.
  The only differences were where a C or a backspace was pressed during an error. With those slips
  left out, 200,000 more all agreed
- 200,000 sessions that correct the M line and go on, against the same keys with that amount carried
  over. They only differed where one of the two had met an error, as in 2 below
- ten patterns of keys, each repeated 100,000 and a million times, some with a correction at the
  end. Time grew in proportion, and nothing crashed
- an app's release with wrong rounding planted for its own number of places, which was refused

### Bugs
I found none.

### For the owner to decide
Each of these follows from a rule or a gap in README.md or NOTES.md, but could cost a user money.
1. **Typing on past an error can make it vanish, and leave a wrong answer.** Numbers are ignored
   during an error, but a later operator still replaces the one that brought it up. By precedence,
   with an app's type that refuses a negative weight, `3 − 5 + 10 ÷ 2 =` shows 0.5 and no error. It
   was worked out as `3 − 5 ÷ 2`. With 18 places, `5 + 5 + 1 ÷ 2 =` shows 7.5. Once a number has been
   ignored, operators could be too.
2. **Mending an error doesn't bring back the keys that were ignored during it.** After `0 M+`, a new
   tape and `90 ÷ MR M+ 5 M+`, correcting the M line to 45 leaves 47 in memory. With 45 carried over
   in the first place, it's 52. The tape does show that the 5 is missing.
3. **Equals can still square with a × that nobody pressed.** `(12 + 5) 9 C ( ⌫ =` is 289, though
   `(12 + 5) 9 C =` is 17. After `8 ÷ 0 (`, correcting the 0 to 2 and pressing equals shows 16, not 4.
   The × is highlighted in both. It could go when the number or "(" that implied it is gone.
4. **Money that's always rounded down or up can be a whole cent out.** With six places and `:down`,
   `10 ÷ 3 × 3 =` is 9.99. With `:up`, `20 ÷ 3 × 3 =` is 20.01. More places don't help. README.md's
   limit on rounding each step covers this, but its example suggests that only a near tie is at risk.
5. **An M line that's corrected to a fraction of a cent isn't what memory holds.** `M 0.004` leaves
   0.00 in memory, though the ticket says that the line's amount is what memory holds. NOTES.md
   already asks this.
6. **A second % isn't always a percentage alone, as NOTES.md says it is.** By precedence, with money
   rounding, `200 + 19.99 × 8.875 % %` shows 3.54, which is 1.77% of 200, and not 0.0177. That does
   fit README.md's rule for a percentage after a +, so the note may just need narrowing.
