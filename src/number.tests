import decimal
import random

fn known(text: Str) -> Int { ordinal(text) else panic("{text} is a number") }

test "numbers are in order" {
  rising = [
    "-9.9999999999999999e50", "-10", "-9.99", "-1e-50", "0", "1e-50", "0.3", "0.30000000000000004",
    "2", "9.9999999999999999", "10", "99999999999999998", "99999999999999999", "1e17",
    "9.9999999999999999e50",
  ]
  for i in 1..rising.size { expect known(rising[i - 1]) < known(rising[i]) }
}

test "a number's spelling doesn't change its value" {
  expect known(each("2.50", "+2.5", "002.5", "25e-1", ".25E1", "2.5000000000000000000000"))
    == known("2.5")
  expect known(each("-0", "0.000", "0e999")) == 0
}

test "text that isn't an exact number is refused, and never rounded or guessed" {
  expect ordinal(each("", " 1", "1,5", "-", ".", "NaN", "inf", "1 m", "0x10")) is none
  expect ordinal(each("100000000000000001", "1e51", "9e-51", "1e99999999999999999999")) is none
}

type Digits = Int where -100_000_000_000_000_000 < it < 100_000_000_000_000_000
type Places = Int where 0 <= it <= 18

test "ordinals compare as exact decimals do" (
  a: Digits,
  a_places: Places,
  b: Digits,
  b_places: Places,
) {
  (first, second) = (decimal.text(a, a_places), decimal.text(b, b_places))
  exact_first = decimal.Unbounded.read(first) else panic("it's a number")
  exact_second = decimal.Unbounded.read(second) else panic("it's a number")
  order = exact_first.compare(exact_second)
  expect (known(first) < known(second)) == (order < 0)
  expect (known(first) == known(second)) == (order == 0)
}

// The digits are mostly 0 and 9, so two of these are often equal or neighbors.
fn draw_number(edit rng: random.Rng, exponent: Int) -> Text {
  filling = "{9 * rng.below(2)}".repeat(rng.below(20))
  digits = "{"0".repeat(rng.below(3))}{1 + 8 * rng.below(2)}{filling}{rng.below(10)}"
  point = rng.below(digits.size + 1)
  sign = ["", "+", "-"][rng.below(3)]
  "{sign}{digits[..point]}.{digits[point..]}e{exponent - point}"
}

fn exact(text: Str) -> decimal.Unbounded {
  decimal.Unbounded.read(text) else panic("it's a number")
}

fn is_within_limits(text: Str) -> Bool {
  size = exact(text.trim_prefix("-"))
  significant = text.cut('e').0.replace(".", "").trim_chars(ascii_set("+-0")).size
  significant <= 17 and size.compare(exact("1e-50")) >= 0 and size.compare(exact("1e51")) < 0
}

test "however it's spelled, a number is exact, or else refused for the limits" (seed: u64) {
  var rng = random.new(seed)
  for exponent in -55..=55 {
    (first, second) = (draw_number(edit rng, exponent), draw_number(edit rng, exponent))
    expect (ordinal(first) is not none) == is_within_limits(first)
    if ordinal(first) is some(a) and ordinal(second) is some(b) {
      order = exact(first).compare(exact(second))
      expect (a < b, a == b) == (order < 0, order == 0)
    }
  }
}

fn reprinted(written: Str) -> Text { text(known(written)) }

test reprinted {
  "-0.0"               => "0"
  "2.50"               => "2.5"
  "+3.3e2"             => "330"
  "-.05"               => "-0.05"
  "1e16"               => "10000000000000000"
  "-1.5e20"            => "-150000000000000000000"
  "1234567890123456.7" => "1234567890123456.7"
  "1e-20"              => "0.00000000000000000001"
}

fn check_printing(value: Ordinal) {
  printed = text(value)
  expect ordinal(printed) == value

  (whole, fraction) = printed.trim_prefix("-").cut('.')
  expect not printed.contains("e") and printed != "-0"
  expect whole == "0" or whole.get(0) is some('1'..='9')
  expect fraction is none or printed.bytes.last() is some('1'..='9')
}

test "a number is printed plainly, and reads back as itself" (value: Ordinal) {
  check_printing(value)
}

test "the ends of every exponent are printed plainly, and read back as themselves" {
  for exponent in -50..=50 {
    for digits in ["1", "-1", "1.0000000000000001", "9.9999999999999999", "-9.9999999999999999"] {
      check_printing(known("{digits}e{exponent}"))
    }
  }
}
