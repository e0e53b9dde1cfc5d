// Distances over a round earth, with a nautical mile to each minute of arc.
import ./number { Ordinal }

// These are in degrees.
pub data Position { latitude: Ordinal, longitude: Ordinal }

const max_latitude = number.ordinal("90") else panic("it's a number")
const max_longitude = number.ordinal("180") else panic("it's a number")

fn Position.is_on_earth(self) -> Bool {
  @latitude.abs() <= max_latitude and @longitude.abs() <= max_longitude
}

// Returns nautical miles, to two places.
pub fn distance(from: Position, to: Position) -> Ordinal? {
  if not from.is_on_earth() or not to.is_on_earth() { return none }
  (start, end) = (radians(from.latitude), radians(to.latitude))
  turn = radians(to.longitude) - radians(from.longitude)

  // Unlike the haversine, this stays accurate for places on opposite sides of the earth.
  east = end.cos() * turn.sin()
  north = start.cos() * end.sin() - start.sin() * end.cos() * turn.cos()
  up = start.sin() * end.sin() + start.cos() * end.cos() * turn.cos()
  miles = (east * east + north * north).sqrt().atan2(up).to_degrees() * 60.0
  number.nearest((miles * 100.0).round().to_int() else panic("an angle is finite"), -2)
}

fn radians(degrees: Ordinal) -> F64 {
  number.Parts { mantissa, power } = number.parts(degrees)
  (F64(mantissa) * F64(10).powi(power)).to_radians()
}
