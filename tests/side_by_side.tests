// Gives the calculator and the plain keypad the same keys and corrections, and compares all that a
// user can see after each.

import calckeys { Calculator, Entry, Operator, Order }
import random
import calckeys/arithmetic { Arithmetic }
import calckeys/fixed_point { FixedPoint, MoneyRounding }
import ./helpers { Fine, Usd, dollars, keys_of, largest_fine, largest_usd }
import ./keypad { Keypad }
import ./number_types { Formulas, SmallNumbers }

type Pair<A: Arithmetic> {
  arithmetic: A,
  real: Calculator<A>,
  plain: Keypad<A>,
  // What has been done so far, for a failure to print.
  history: Text,
}

fn Pair.new(take arithmetic: A, order: Order) -> Pair<A> {
  Pair {
    real: Calculator.new(arithmetic, order),
    plain: Keypad.new(arithmetic, order),
    arithmetic,
    history: "{order}:",
  }
}

fn Pair.press(edit self, word: Str) {
  @history.add(" {word}")
  for key in keys_of(word) {
    @real.press(key)
    @plain.press(key)
    @compare()
  }
}

fn Pair.enter(edit self, number: A.Number) {
  @history.add(" enter({@arithmetic.format(number)})")
  @real.enter(number)
  @plain.enter(number)
  @compare()
}

fn Pair.start_new_tape(edit self) {
  @history.add(" NEW")
  @real.start_new_tape()
  @plain.start_new_tape()
  @compare()
}

fn Pair.correct(edit self, index: Int, entry: Entry<A.Number>) {
  @history.add(" correct({index}, {@spell(entry)})")
  var real = "accepted", plain = "accepted"
  @real.correct(index, entry) catch refusal { real = "{refusal}" }
  @plain.correct(index, entry) catch refusal { plain = "{refusal}" }
  @expect_same("correction", real, plain)
  @compare()
}

fn Pair.compare(self) {
  sheet = @plain.sheet()
  @expect_same(
    "entries",
    @real.entries().map(entry => @spell(entry)).join(" "),
    @plain.entries.map(entry => @spell(entry)).join(" "),
  )
  @expect_same("display", @real.display(), @plain.display())
  @expect_same(
    "highlight",
    @real.pending_operator()?.symbol else "",
    @plain.pending_operator()?.symbol else "",
  )
  @expect_same("clear key", @real.clear_meaning().label, @plain.clear_meaning().label)
  @expect_same("parentheses", "{@real.open_parentheses()}", "{sheet.open_parentheses()}")
  @expect_same("memory", @amount(@real.memory()), @amount(sheet.memory))
  real_total = @amount(@real.total()) catch error { "{error}" }
  @expect_same("total", real_total, @amount(@plain.total()) catch error { "{error}" })
}

fn Pair.expect_same(self, what: Str, real: Str, plain: Str) {
  expect "{@history} → {what} {real}" == "{@history} → {what} {plain}"
}

fn Pair.amount(self, number: A.Number?) -> Text { number.map(it => @arithmetic.format(it)) else "" }

fn Pair.spell(self, entry: Entry<A.Number>) -> Text {
  match entry {
    :number(number) => @amount(number)
    :negate => "±"
    :percent => "%"
    :operator(operator) => operator.symbol
    :open => "("
    :close => ")"
    :equals => "="
    :total => "total"
    :all_clear => "AC"
    :memory_add => "M+"
    :memory_subtract => "M-"
    :memory_recall => "MR"
    :memory_clear => "MC"
    :memory_carried(number) => "M({@amount(number)})"
    :memory_corrected(number) => "corrected M({@amount(number)})"
  }
}

const every_key = "0 7 . ⌫ ± % + - × ÷ ( ) = C CE AC M+ M- MR MC"

// Keys that were picked evenly would seldom build a long calculation.
const common_keys = "+2 -3 ×4 ÷5 +8 ×2 ÷0 -60 ×(6 +(9 (1 ) ) % = = ⌫ ×7C ÷("

fn pick<T: Copy>(edit rng: random.Rng, choices: [T]) -> T { choices[rng.below(choices.size)] }

fn Pair.play(edit self, seed: Int, numbers: [A.Number]) {
  var rng = random.new(seed)
  for _ in 0..40 {
    match rng.below(20) {
      0 => @start_new_tape()
      1 => @enter(pick(edit rng, numbers))
      2..=5 => {
        index = rng.below(@real.entries().size + 2) - 1
        @correct(index, :number(pick(edit rng, numbers)))
        @correct(index, :operator(pick(edit rng, Operator.all)))
      }
      6..=11 => @press(pick(edit rng, every_key.words().list()))
      else => @press(pick(edit rng, common_keys.words().list()))
    }
  }
}

test "they do the same operations, with the same grouping" (seed: Int, order: Order) {
  var pair = Pair.new(Formulas { has_money: each(false, true) }, order)
  pair.play(seed, ["a", "b", "c"])
}

test "they meet the same errors, and refuse the same corrections" (seed: Int, order: Order) {
  var pair = Pair.new(SmallNumbers { has_money: each(false, true) }, order)
  pair.play(seed, [0, 1, -2, 10, 50, 120])
}

test "they come to the same amounts of money" (seed: Int, order: Order) {
  var pair = Pair.new(dollars, order)
  pair.play(seed, [0, 0.05, -2.5, 19.99, largest_usd, Usd.units(Int.min_value())])
}

const weights: List<Fine> = [
  0,
  0.005,
  -1.005,
  1.459,
  8.875,
  largest_fine,
  Fine.units(Int.min_value()),
]

test "they round to money at the same points" (
  seed: Int,
  order: Order,
  places: u8,
  step_rounding: Round,
  rounding: Round,
) {
  money = MoneyRounding.new(FixedPoint<Fine> { rounding: step_rounding }, places % 7, rounding)
  var pair = Pair.new(money, order)
  pair.play(seed, weights)
}

fn Pair.try_every_run(self, length: Int) {
  if length == 0 { return }
  for word in every_key.words() {
    var next = copy self
    next.press(word)
    next.try_every_run(length - 1)
  }
}

const beginnings: List<Text> = [
  "",
  "1.5",
  "2+3×4",
  "(2+3)",
  "2×(3+(4",
  "2+3=",
  "9+200×10%",
  "2+3×9 C",
  "(2+3)9",
  "(2+3)9 C",
  "2+3= ÷(9 C",
  "(2+3×9 C",
  "5 M+ 2+ MR",
  "5 M+ 1÷(0)",
  "5 M+ 8+1÷0=",
  "{largest_usd} M+ +1",
  "{largest_usd}+1+",
]

test "they agree on every run of three keys" {
  var pair = Pair.new(dollars, each(Order.all))
  for word in each(beginnings).words() { pair.press(word) }
  pair.try_every_run(3)
}

test "they agree on every run of three keys after an implied × has failed and been mended" {
  var pair = Pair.new(dollars, each(Order.all))
  pair.press("(8÷0(")
  pair.correct(3, :number(2))
  pair.try_every_run(3)
}

test "they round the same amounts in every run of three keys" {
  var pair = Pair.new(Formulas { has_money: true }, each(Order.all))
  for word in each("1.5", "2+3×4", "(2+3)", "2×(3+(4", "2+3=", "9+200×10%", "2+3×9 C", "5 M+ %")
      .words() {
    pair.press(word)
  }

  pair.try_every_run(3)
}
