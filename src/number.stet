// Exact comparison of decimal numbers. The engine never computes with a number, so it only needs
// each one's place in the order of all numbers, and that fits in an Int.
import decimal

const max_digits = 17  // This is enough for any float that another program prints.
const max_exponent = 50
const least_mantissa = 10_000_000_000_000_000
const ordinals_per_exponent = 9 * least_mantissa
const max_ordinal = (2 * max_exponent + 1) * ordinals_per_exponent

// Ordinals compare exactly as their numbers do, and -x has the negative of x's ordinal.
pub type Ordinal = Int where -max_ordinal <= it <= max_ordinal

pub const description = "a number of up to 17 digits, such as 2.5"

// Returns none if the text isn't a number, or is one that would have to be rounded.
pub fn ordinal(text: Str) -> Ordinal? {
  claim never panics
  claim terminates

  written = try decimal.split(text)
  var mantissa = 0, digits = 0, leading_zeros = 0
  for part in [written.whole, written.fraction] {
    invariant has_digits(mantissa, digits)

    for byte in part.bytes {
      invariant has_digits(mantissa, digits)

      if digits == 0 and byte == '0' {
        leading_zeros += 1
      } else if digits < max_digits {
        mantissa = mantissa * 10 + Int(byte - '0')
        digits += 1
      } else if byte != '0' {
        return none
      }
    }
  }

  if digits == 0 { return 0 }
  for filled in digits..max_digits {
    invariant has_digits(mantissa, filled)

    mantissa *= 10
  }

  exponent = written.exponent + written.whole.size - leading_zeros - 1
  if exponent.abs() > max_exponent { return none }

  magnitude = (exponent + max_exponent) * ordinals_per_exponent + (mantissa - least_mantissa) + 1
  if written.is_negative { -magnitude } else { magnitude }
}

spec fn has_digits(mantissa: Int, digits: Int) -> Bool {
  if digits == 0 { return mantissa == 0 }
  1 <= digits <= max_digits and 10.power(digits - 1) <= mantissa < 10.power(digits)
}
