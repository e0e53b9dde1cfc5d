import big { Integer }
import random

fn known(text: Str) -> Ordinal { number.ordinal(text) else panic("{text} is a number") }

fn shown(value: Ordinal?) -> Text { value.map(each => number.text(each)) else "unknown" }

fn sum(first: Str, second: Str) -> Text { shown(add(known(first), known(second))) }

test sum {
  "0.1", "0.2"                    => "0.3"
  "-2.5", "2.50"                  => "0"
  "0", "-1e-20"                   => "-0.00000000000000000001"
  "1e16", "0.5"                   => "10000000000000001"
  "-1e16", "-0.5"                 => "-10000000000000001"
  "1e16", "0.49999999999999999"   => "10000000000000000"
  "99999999999999999", "0.5"      => "100000000000000000"
  "1", "-5e-18"                   => "1"
  "1", "-5.0000000000000001e-18"  => "0.99999999999999999"
  "1", "-1e-50"                   => "1"
  "9.9999999999999999e50", "5e33" => "unknown"
  "1.1e-50", "-1e-50"             => "unknown"
}

fn quotient(first: Str, second: Str) -> Text { shown(divide(known(first), known(second))) }

test quotient {
  "2", "3"                  => "0.66666666666666667"
  "100", "-7"               => "-14.285714285714286"
  "-20000000000000001", "2" => "-10000000000000001"
  "0", "-3"                 => "0"
  "1", "0"                  => "unknown"
  "0", "0"                  => "unknown"
  "1e-50", "2"              => "unknown"
  "1e50", "0.1"             => "unknown"
}

test "a result is rounded before its size is judged" {
  expect multiply(known("9.99999999e-26"), known("1.000000001e-25")) == known("1e-50")
  expect multiply(known("9.99999999e25"), known("1.000000001e25")) is none
}

fn rounded(value: Str, places: Places) -> Text { shown(round(known(value), places)) }

test rounded {
  "2.5", 0    => "3"
  "-0.125", 2 => "-0.13"
  "1.005", 2  => "1.01"
  "-0.4", 0   => "0"
  "0.5", 0    => "1"
  "0.099", 0  => "0"
  "9.995", 2  => "10"
  "5e-18", 17 => "0.00000000000000001"
  "1e20", 17  => "100000000000000000000"
}

// The slow model works on whole numbers of units, each the last digit of the smallest number.
const unit_places = 66

fn ten_to(power: Size) -> Integer { Integer.from_int(10).pow(power) }

data Drawn { value: Ordinal, units: Integer }

// The digits are mostly 0, 5 and 9, so that halves, carries and cancellation are all common.
fn draw(edit rng: random.Rng, exponent: Int) -> Drawn {
  if rng.below(30) == 0 { return Drawn { value: 0, units: Integer.from_int(0) } }
  choices = ["0", "9", "059", "0123456789"][rng.below(4)]
  var fraction = ""
  for _ in 0..[0, 1, 8, 15, 15][rng.below(5)] {
    fraction.push_char(Char(choices[rng.below(choices.size)]))
  }

  fraction.add_int([0, 5, 9, rng.below(10)][rng.below(4)])
  whole = [1, 5, 9, 1 + rng.below(9)][rng.below(4)] * [1, -1][rng.below(2)]
  digits = Integer.parse_decimal("{whole}{fraction}") else panic("those are digits")
  Drawn {
    value: known("{whole}.{fraction}e{exponent}"),
    units: digits.mul(ten_to(exponent - fraction.size + unit_places)),
  }
}

// Rounds `count * 10^-places` as one would on paper, by looking at its 18th digit.
fn on_paper(count: Integer, places: Int) -> Ordinal? {
  digits = count.abs().decimal()
  padded = digits.pad_end(18, '0')
  kept = padded[..17].to_int() else panic("those are digits")
  carry = if padded[17] >= '5' { 1 } else { 0 }
  number.ordinal("{count.sign() * (kept + carry)}e{digits.size - 17 - places}")
}

test "each result of arithmetic is the exact one, rounded once" (seed: u64, places: Places) {
  var rng = random.new(seed)
  for exponent in -50..=50 {
    other = if rng.below(2) == 0 { rng.below(101) - 50 } else { exponent - rng.below(21) }
    (a, b) = (draw(edit rng, exponent), draw(edit rng, max(other, -50)))
    expect add(a.value, b.value) == on_paper(a.units.add(b.units), unit_places)
    expect multiply(a.value, b.value) == on_paper(a.units.mul(b.units), 2 * unit_places)

    long = a.units.mul(ten_to(150)).div_rounded(b.units, :down)
    expect divide(a.value, b.value) == if long is some(count) { on_paper(count, 150) } else { none }

    short = a.units.div_rounded(ten_to(unit_places - places), :half_up) else panic("that isn't 0")
    expect round(a.value, places) == on_paper(short, places)
  }
}
