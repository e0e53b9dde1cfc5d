// Decimal arithmetic. Each result is the exact one rounded to 17 digits, with halves away from
// zero. It's none if there's no such number.
import ./number { Ordinal, max_digits, nearest, parts, powers_of_ten }

pub fn add(first: Ordinal, second: Ordinal) -> Ordinal? {
  claim never panics

  (larger, smaller) = if first.abs() >= second.abs() { (first, second) } else { (second, first) }
  (high, low) = (parts(larger), parts(smaller))
  gap = high.power - low.power

  // Past this gap, the smaller is under a tenth of the way to either neighbor of the larger.
  if smaller == 0 or gap > max_digits + 1 { return larger }
  scale = Int(powers_of_ten[gap])
  nearest(i128(high.mantissa) * scale + low.mantissa, low.power)
}

pub fn multiply(first: Ordinal, second: Ordinal) -> Ordinal? {
  claim never panics

  (a, b) = (parts(first), parts(second))
  nearest(i128(a.mantissa) * b.mantissa, a.power + b.power)
}

pub fn divide(dividend: Ordinal, divisor: Ordinal) -> Ordinal? {
  claim never panics

  if divisor == 0 { return none }
  (a, b) = (parts(dividend), parts(divisor))

  // The quotient has at least 18 digits, and since halves round away, no later digit can matter.
  extra = max_digits + 1
  nearest(powers_of_ten[extra] * a.mantissa / b.mantissa, a.power - b.power - extra)
}

pub type Places = Int where 0 <= it <= 17

pub fn round(value: Ordinal, places: Places) -> Ordinal? {
  claim never panics

  number.Parts { mantissa, power } = parts(value)
  dropped = -places - power
  if dropped <= 0 { return value }
  if dropped > max_digits { return 0 }
  nearest(number.drop_digits(mantissa, dropped), -places)
}
