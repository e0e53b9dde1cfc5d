fn position(text: Str) -> Position {
  degrees = text.words().map(word => number.ordinal(word) else panic("{word} is a number"))
  Position { latitude: degrees[0], longitude: degrees[1] }
}

fn miles(from: Str, to: Str) -> Text {
  distance(position(from), position(to)).map(value => number.text(value)) else "unknown"
}

test miles {
  "59.3 18.85", "59.48 18.815"   => "10.85"
  "59.3 18.85", "59.3 18.85"     => "0"
  "0 179.5", "0 -179.5"          => "60"
  "10 180", "10 -180"            => "0"
  "90 0", "-90 77"               => "10800"
  "59.3 18.85", "-59.3 -161.15"  => "10800"
  "1e-50 0", "0 0"               => "0"
  "90.000000000000001 0", "0 0"  => "unknown"
  "0 -180.00000000000001", "0 0" => "unknown"
  "0 0", "-90.000000000000001 0" => "unknown"
  "0 0", "0 1e50"                => "unknown"
}

test "two millionths of a mile decide the rounding, next door or half the world away" {
  expect miles("59 18", "59.0000833 18") == "0"
  expect miles("59 18", "59.00008337 18") == "0.01"
  expect miles("59 18", "-59.0000833 -162") == "10800"
  expect miles("59 18", "-59.00008337 -162") == "10799.99"
}

type Thousandths = Int where -90_000 <= it <= 90_000

test "along a meridian or the equator, a minute is a mile" (a: Thousandths, b: Thousandths) {
  expected = number.ordinal("{(a - b).abs() * 60}e-3")
  expect distance(position("{a}e-3 18.85"), position("{b}e-3 18.85")) == expected
  expect distance(position("0 {a}e-3"), position("0 {b}e-3")) == expected
}
