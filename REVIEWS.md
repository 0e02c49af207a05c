# Reviews

## 2027-01-08: independent review
I read the spec, the code and the claims, and called the package from a separate app. I tried:
- every gap that README.md, NOTES.md or a comment names, and slips that are cleared or taken back
- both of README.md's examples, and `FixedPoint` at 0, 2, 16, 17 and 18 places
- releasing an app with each number of places from 0 to 18
- ten patterns of keys, each repeated 100,000 and a million times, including nested parentheses,
  repeats, errors and MCs. Time grew in proportion, and nothing crashed
- `stet test --for 4m`, which found nothing, and the two guards, which no input can make fail

### Bugs
All four have been fixed.
1. **Taking back a "(" leaves a × that nobody pressed, and equals then squares.** `12 ( ⌫ =` should
   be 12, since backspace takes back a parenthesis. It gave 144. `12 + 5 ( ⌫ =` should be 17, and
   gave 37 by precedence and 289 in immediate order.
2. **An app with 12 or 13 places can't be released.** README.md says that `FixedPoint` serves any
   Decimal, but with `Decimal(12)`, the app's `stet release` ends in "the claim at
   deps/local.calckeys/fixed_point.stet:54 isn't proved".
3. **Percent never works with 17 or 18 places.** With `FixedPoint<Decimal(18)>`, `5 %` should be
   0.05 and `2 + 5 % =` should be 2.1, since README.md says that it serves any Decimal, and only
   fails if the answer doesn't fit. Both gave "Number too large", and so did `0 %`.
4. **README.md's `Floats`, which apps will copy, ignores ± on a number of full length.**
   `0.3333333333 ± =` should be negative, and stayed positive. `± 123456789012 =` should be
   -123456789012, since that many digits can be typed, and gave -12345678901.

### For the owner to decide
SPEC.md doesn't settle these, and most look deliberate, but each could cost a user money.
The owner has since decided: 1 and 3 now follow README.md's table of keys, and the rest stay.
1. **A cleared entry counts as zero, even after × or ÷.** `12 × 99 C` highlights the × as `12 ×`
   does, but its total is 0 and not 12. After `12 ÷ 99 C`, the total is an error. A stray digit
   after a ")" brings its own ×, so `(12 + 5) 9 C =` is 0. So is the total of `12 (`. Equals and the
   total could leave such an operator out, but would then differ from the zero that's shown.
2. **A rate that comes first is rounded.** With two places, `200 × 7.5 %` is 15, but `7.5 % × 200 =`
   and `200 × (7.5 %) =` are 16. With none, `10 % × 500 =` is 0. The calculator could hold a rate
   until it's used, but would then work with a number that the display can't show.
3. **A second equals may repeat after an operator that was left out.** `12 + 5 + = =` is 22, but
   `(12 + 5) + = =` is 17. Neither need repeat. NOTES.md already asks this.
4. **Typing doesn't carry on after backspace takes back a parenthesis or an error.** In
   `(12 + 35 ) ⌫ 0`, the 0 replaces the 35. It could make 350.
5. **During an error, C means AC, and a CE key does nothing.** So `12 + 1 ÷ 0 = C` ends the whole
   calculation. Backspace or a correction saves it, but a keypad may offer neither. C could clear
   just the divisor.
6. **A digit that doesn't fit is ignored, but later ones aren't.** With 18 places, the most is about
   9.22, so `12.5` is typed as 1.5. The display does show that. Later digits could be ignored too.

## 2027-01-08: second independent review, after money rounding and M line corrections
I read the spec, the ticket, the code and the claims, and called the package from a separate app.
I tried:
- the gaps that README.md and NOTES.md name, and corrections during typing, clears and errors
- 200,000 generated expressions with parentheses, percentages and slips, against exact fractions.
  They had 0, 2 or 6 places, both orders, all seven roundings, and money of 0 to 6 places or none.
  The only differences were where a C or a backspace was pressed during an error. With those slips
  left out, 200,000 more all agreed
- 200,000 sessions that correct the M line and go on, against the same keys with that amount carried
  over. They only differed where one of the two had met an error, as in 2 below
- ten patterns of keys, each repeated 100,000 and a million times, some with a correction at the
  end. Time grew in proportion, and nothing crashed
- an app's release with wrong rounding planted for its own number of places, which was refused

### Bugs
I found none.

### For the owner to decide
Each of these follows from a rule or a gap in README.md or NOTES.md, but could cost a user money.
The owner has since decided: 1 and 3 now follow README.md's table of keys, and the rest stay.
1. **Typing on past an error can make it vanish, and leave a wrong answer.** Numbers are ignored
   during an error, but a later operator still replaces the one that brought it up. By precedence,
   with an app's type that refuses a negative weight, `3 − 5 + 10 ÷ 2 =` shows 0.5 and no error. It
   was worked out as `3 − 5 ÷ 2`. With 18 places, `5 + 5 + 1 ÷ 2 =` shows 7.5. Once a number has been
   ignored, operators could be too.
2. **Mending an error doesn't bring back the keys that were ignored during it.** After `0 M+`, a new
   tape and `90 ÷ MR M+ 5 M+`, correcting the M line to 45 leaves 47 in memory. With 45 carried over
   in the first place, it's 52. The tape does show that the 5 is missing.
3. **Equals can still square with a × that nobody pressed.** `(12 + 5) 9 C ( ⌫ =` is 289, though
   `(12 + 5) 9 C =` is 17. After `8 ÷ 0 (`, correcting the 0 to 2 and pressing equals shows 16, not 4.
   The × is highlighted in both. It could go when the number or "(" that implied it is gone.
4. **Money that's always rounded down or up can be a whole cent out.** With six places and `:down`,
   `10 ÷ 3 × 3 =` is 9.99. With `:up`, `20 ÷ 3 × 3 =` is 20.01. More places don't help. README.md's
   limit on rounding each step covers this, but its example suggests that only a near tie is at risk.
5. **An M line that's corrected to a fraction of a cent isn't what memory holds.** `M 0.004` leaves
   0.00 in memory, though the ticket says that the line's amount is what memory holds. NOTES.md
   already asks this.
6. **A second % isn't always a percentage alone, as NOTES.md says it is.** By precedence, with money
   rounding, `200 + 19.99 × 8.875 % %` shows 3.54, which is 1.77% of 200, and not 0.0177. That does
   fit README.md's rule for a percentage after a +, so the note may just need narrowing.

## 2027-01-08: third independent review, of what the second left out
I read the spec, the ticket, the code and the claims, and called the package from separate apps.
I tried:
- releasing apps with their own number types: README.md's `Floats`, and exact fractions that round
  money to 0.05. Both passed, in two to three minutes each
- a web page that keeps a calculator, in its simulated browser, with 2, 6 and 18 places, the largest
  amount and 3,000 open parentheses. Its answers were right, and it could be released
- 200,000 generated sessions, with `FixedPoint`, `MoneyRounding` and `Floats`. I keyed each one's
  `lines()` in again, as they were, and with a number or an operator changed, against `correct`.
  They only differed where an equals had left an operator off the tape, and so hadn't repeated.
  Each of the 2,191 refused corrections gave an error when it was keyed in
- MC pressed at any point in 170,000 of those. The calculation only changed where an M+ or M−
  would otherwise have overflowed
- 100,000 runs of digits, points, ± and backspace with 0, 2, 6 and 18 places, against a separate
  model of what's shown and what it's worth. All agreed
- eleven patterns, each repeated 20,000 and 200,000 times, then `lines()` and `recompute`. They
  included MCs during typing, nested parentheses and mended errors. Time grew in proportion

### Bugs
I found none.

### For the owner to decide
An owner could have wanted each of these, but the first five could cost a user money.
The owner has since decided: 2 now follows README.md's table of keys, README.md warns of 1 and 3, and
the rest stay.
1. **`Key.from_char` has no decimal comma.** An app that skips what it doesn't map, as the demo does,
   takes `12,50 + 3 =` as 1253. Many keyboards' number pads send a comma. It takes `2x3 =` as 23 too.
   A comma can also group thousands, so README.md could just warn of this.
2. **A stray digit after a ")" can't be backspaced away.** `(12 + 5) 9 ⌫ =` is 0, however many times
   backspace is pressed, and M+ there adds 0. The zero that's left counts, with a × that nobody
   pressed. `(12 + 5) 9 C =` is 17. That × could go with the digit, as it does with a "(".
3. **A number from `enter` is replaced by the next, and leaves no line.** Its comment suggests it for
   a scanned price. After `12 +`, entering 3.50 and then 4.50 comes to 16.50, and the 3.50 isn't on
   the tape. A digit replaces it too. README.md's table of calls doesn't say so.
4. **Correcting the M line can revive a sale that failed and was keyed in again.** After `0 M+`, a new
   tape and `90 ÷ MR M+ AC 2 M+`, correcting the M line to 45 leaves 49 in memory, and not 47. That's
   what the ticket asks for, but nothing tells the app that the correction has mended an old error.
5. **With money rounding, a rate that's rounded to cents is then multiplied up.** Tax of 8.875% on
   1000 should make 1088.75. In immediate order, `1 + 8.875 % × 1000 =` is 1090.00. In either order,
   `8.875 M+ 1000 + MR % =` is 1088.80. Both follow README.md, and `(1 + 8.875 %) × 1000 =` is right.
6. **Two lines in NOTES.md say more than the calculator does after a ")".** Each meets another rule,
   so the notes may just need narrowing.
   - "A digit after an MR or a percentage replaces it." `200 + 10 % 5 =` is 205, but
     `200 + (10) % 5 =` is 300, since a number beside a parenthesis multiplies.
   - After a ")" that left out an operator, "equals still repeats". `((2 + 3) + 9 C) = =` is 8, but
     `((2 + 3) +) = =` is 5, since an operator ends the repeat.
