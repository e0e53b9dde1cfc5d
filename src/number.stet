// Decimal numbers. The engine mostly compares them, so each is held as its place in the order of
// all numbers, which fits in an Int.
import decimal

pub const max_digits = 17  // This is enough for any float that another program prints.
const max_exponent = 50
const least_mantissa = 10_000_000_000_000_000
const ordinals_per_exponent = 9 * least_mantissa
const max_ordinal = (2 * max_exponent + 1) * ordinals_per_exponent

// Ordinals compare exactly as their numbers do, and -x has the negative of x's ordinal.
pub type Ordinal = Int where -max_ordinal <= it <= max_ordinal

pub const description = "a number of up to 17 digits, such as 2.5"

// Returns none if the text isn't a number, or is one that would have to be rounded.
pub fn ordinal(text: Str) -> Ordinal? {
  claim never panics
  claim terminates

  written = try decimal.split(text)
  var mantissa = 0, digits = 0, leading_zeros = 0
  for part in [written.whole, written.fraction] {
    invariant has_digits(mantissa, digits)

    for byte in part.bytes {
      invariant has_digits(mantissa, digits)

      if digits == 0 and byte == '0' {
        leading_zeros += 1
      } else if digits < max_digits {
        mantissa = mantissa * 10 + Int(byte - '0')
        digits += 1
      } else if byte != '0' {
        return none
      }
    }
  }

  if digits == 0 { return 0 }
  for filled in digits..max_digits {
    invariant has_digits(mantissa, filled)

    mantissa *= 10
  }

  exponent = written.exponent + written.whole.size - leading_zeros - 1
  if exponent.abs() > max_exponent { return none }

  magnitude = (exponent + max_exponent) * ordinals_per_exponent + (mantissa - least_mantissa) + 1
  if written.is_negative { -magnitude } else { magnitude }
}

spec fn has_digits(mantissa: Int, digits: Int) -> Bool {
  if digits == 0 { return mantissa == 0 }
  1 <= digits <= max_digits and 10.power(digits - 1) <= mantissa < 10.power(digits)
}

// The number `mantissa * 10^power`. Unless that's 0, the mantissa has all 17 digits.
pub data Parts { mantissa: Mantissa, power: Power }

pub type Mantissa = Int where -10 * least_mantissa < it < 10 * least_mantissa
pub type Power = Int where -max_exponent - max_digits < it <= max_exponent

pub fn parts(value: Ordinal) -> Parts {
  if value == 0 { return Parts { mantissa: 0, power: 0 } }
  place = value.abs() - 1
  Parts {
    mantissa: value.sign() * (least_mantissa + place % ordinals_per_exponent),
    power: place / ordinals_per_exponent - max_exponent - (max_digits - 1),
  }
}

// These are all that fit in an i128.
pub const powers_of_ten: List<i128> = List.filled_by(39, power => ten_to_the(power))

fn ten_to_the(power: Int) -> i128 {
  if power == 0 { 1 } else { 10 * ten_to_the(power - 1) }
}

// Returns `count * 10^power` to 17 digits, with halves rounded away from zero, or none if that's
// too large or too small to be a number.
pub fn nearest(count: i128, power: Int) -> Ordinal? {
  if count == 0 { return 0 }
  size = count.abs()
  digits = powers_of_ten.partition_point(each => each <= size)
  mantissa = if digits <= max_digits {
    size * powers_of_ten[max_digits - digits]
  } else {
    drop_digits(size, digits - max_digits)
  }

  // A mantissa that was rounded up to 18 digits lands on the next exponent's first ordinal.
  exponent = power + digits - 1
  magnitude =
    i128(exponent + max_exponent) * ordinals_per_exponent + (mantissa - least_mantissa) + 1
  if magnitude < 1 or magnitude > max_ordinal { return none }
  Int(count.sign() * magnitude)
}

// Halves are rounded away from zero.
pub fn drop_digits(count: i128, dropped: Int) -> i128 {
  count.div_round(powers_of_ten[dropped], :half_up) else panic("a power of ten is positive")
}

// It has no exponent, and no zeros at the end of a fraction.
pub fn text(value: Ordinal) -> Text {
  claim never panics

  Parts { mantissa, power } = parts(value)
  sign = if value < 0 { "-" } else { "" }
  if power >= 0 { return "{mantissa}{"0".repeat(power)}" }

  digits = mantissa.abs().zero_pad(1 - power)
  point = digits.size + power
  last = digits.bytes.find_last_where(digit => digit != '0') else panic("it isn't 0")
  if last < point { return "{sign}{digits[..point]}" }
  "{sign}{digits[..point]}.{digits[point..=last]}"
}
