// Lengths and angles. Both are exact decimals, so adding and subtracting them never rounds.

pub type Metres = Decimal(4)   // The unit is a tenth of a millimetre.
pub type Degrees = Decimal(9)  // The unit is about a tenth of a millimetre on the ground.

// No benchmark is anywhere near these limits, so a number beyond them is a mistake.
pub type Height = Metres where -100_000 <= it <= 100_000

// The geoid is everywhere within about 110 m of the ellipsoid. This range keeps out the values,
// such as -999, that some grids use for a node with no data.
pub type Separation = Metres where -200 <= it <= 200

pub type Tolerance = Metres where it >= 0, "can't be negative"
pub type Latitude = Degrees where -90 <= it <= 90

// East is positive. Both -180 to 180 and 0 to 360 are in common use.
pub type Longitude = Degrees where -360 <= it <= 360

pub data Position { latitude: Latitude, longitude: Longitude }

pub fn read_height(text: Str) -> Height? { Height.of(try read_rounded<Metres>(text)) }
pub fn read_latitude(text: Str) -> Latitude? { Latitude.of(try read_rounded<Degrees>(text)) }
pub fn read_longitude(text: Str) -> Longitude? { Longitude.of(try read_rounded<Degrees>(text)) }

// Reads a decimal number. Receivers often print more places than are kept, so this rounds to the
// nearest unit, with a half going away from zero.
fn read_rounded<D: Decimal>(text: Str) -> D? {
  if D.read(text) is some(exact) { return exact }
  (whole, some(fraction)) = text.cut('.') else return none
  if fraction.size <= D.places or not fraction.bytes.all(byte => byte.is_digit()) { return none }

  truncated = try D.read("{whole}.{fraction.first_bytes(D.places)}")
  if fraction[D.places] < '5' { return truncated }
  truncated.checked_add(D.units(if whole.starts_with("-") { -1 } else { 1 }))
}
