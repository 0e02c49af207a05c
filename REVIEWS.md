# Reviews

## 2027-01-08: independent review
I read the spec, the code and the claims, and called the package from a separate app. I tried:
- every gap that README.md, NOTES.md or a comment names, and slips that are cleared or taken back
- both of README.md's examples, and `FixedPoint` at 0, 2, 16, 17 and 18 places
- releasing an app with each number of places from 0 to 18
- ten patterns of keys, each repeated 100,000 and a million times, including nested parentheses,
  repeats, errors and MCs. Time grew in proportion, and nothing crashed
- `stet test --for 4m`, which found nothing, and the two guards, which no input can make fail

### Bugs
All four have been fixed.
1. **Taking back a "(" leaves a × that nobody pressed, and equals then squares.** `12 ( ⌫ =` should
   be 12, since backspace takes back a parenthesis. It gave 144. `12 + 5 ( ⌫ =` should be 17, and
   gave 37 by precedence and 289 in immediate order.
2. **An app with 12 or 13 places can't be released.** README.md says that `FixedPoint` serves any
   Decimal, but with `Decimal(12)`, the app's `stet release` ends in "the claim at
   deps/local.calckeys/fixed_point.stet:54 isn't proved".
3. **Percent never works with 17 or 18 places.** With `FixedPoint<Decimal(18)>`, `5 %` should be
   0.05 and `2 + 5 % =` should be 2.1, since README.md says that it serves any Decimal, and only
   fails if the answer doesn't fit. Both gave "Number too large", and so did `0 %`.
4. **README.md's `Floats`, which apps will copy, ignores ± on a number of full length.**
   `0.3333333333 ± =` should be negative, and stayed positive. `± 123456789012 =` should be
   -123456789012, since that many digits can be typed, and gave -12345678901.

### For the owner to decide
SPEC.md doesn't settle these, and most look deliberate, but each could cost a user money.
The owner has since decided: 1 and 3 now follow README.md's table of keys, and the rest stay.
1. **A cleared entry counts as zero, even after × or ÷.** `12 × 99 C` highlights the × as `12 ×`
   does, but its total is 0 and not 12. After `12 ÷ 99 C`, the total is an error. A stray digit
   after a ")" brings its own ×, so `(12 + 5) 9 C =` is 0. So is the total of `12 (`. Equals and the
   total could leave such an operator out, but would then differ from the zero that's shown.
2. **A rate that comes first is rounded.** With two places, `200 × 7.5 %` is 15, but `7.5 % × 200 =`
   and `200 × (7.5 %) =` are 16. With none, `10 % × 500 =` is 0. The calculator could hold a rate
   until it's used, but would then work with a number that the display can't show.
3. **A second equals may repeat after an operator that was left out.** `12 + 5 + = =` is 22, but
   `(12 + 5) + = =` is 17. Neither need repeat. NOTES.md already asks this.
4. **Typing doesn't carry on after backspace takes back a parenthesis or an error.** In
   `(12 + 35 ) ⌫ 0`, the 0 replaces the 35. It could make 350.
5. **During an error, C means AC, and a CE key does nothing.** So `12 + 1 ÷ 0 = C` ends the whole
   calculation. Backspace or a correction saves it, but a keypad may offer neither. C could clear
   just the divisor.
6. **A digit that doesn't fit is ignored, but later ones aren't.** With 18 places, the most is about
   9.22, so `12.5` is typed as 1.5. The display does show that. Later digits could be ignored too.
