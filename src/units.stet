// Lengths and angles. Both are exact decimals, so adding and subtracting them never rounds.

pub type Metres = Decimal(4)   // The unit is a tenth of a millimetre.
pub type Degrees = Decimal(9)  // The unit is about a tenth of a millimetre on the ground.

// No benchmark is anywhere near these limits, so a number beyond them is a mistake.
pub type Height = Metres where -100_000 <= it <= 100_000

// The geoid is everywhere within about 110 m of the ellipsoid. This range keeps out the values,
// such as -999, that some grids use for a node with no data.
pub type Separation = Metres where -200 <= it <= 200

pub type Tolerance = Metres where it >= 0, "can't be negative"
pub type Latitude = Degrees where -90 <= it <= 90

// East is positive. Both -180 to 180 and 0 to 360 are in common use.
pub type Longitude = Degrees where -360 <= it <= 360

pub data Position { latitude: Latitude, longitude: Longitude }

pub fn exceeds(difference: Metres, tolerance: Tolerance) -> Bool { difference.abs() > tolerance }

// The claims spell this number out for themselves, so that they would catch a slip in it.
const full_turn: Degrees = 360

// Returns the same direction as an angle that's at least 0, and less than 360.
pub fn within_one_turn(angle: Degrees) -> Degrees {
  Degrees.units(angle.units.floor_mod(full_turn.units))
}

pub fn read_height(text: Str) -> Height? { Height.of(try read_rounded<Metres>(text)) }
pub fn read_latitude(text: Str) -> Latitude? { Latitude.of(try read_rounded<Degrees>(text)) }
pub fn read_longitude(text: Str) -> Longitude? { Longitude.of(try read_rounded<Degrees>(text)) }

// Reads a decimal number. Receivers often print more places than are kept, so this rounds to the
// nearest unit, with a half going away from zero.
fn read_rounded<D: Decimal>(text: Str) -> D? {
  if D.read(text) is some(exact) { return exact }
  (mantissa, exponent) = try split_exponent(text)
  is_negative = mantissa.starts_with("-")
  (whole, fraction) = (mantissa.strip_prefix("-") else mantissa.trim_prefix("+")).cut('.')
  digits = "{whole}{fraction else ""}"
  if digits.is_empty() or not digits.bytes.all(byte => byte.is_digit()) { return none }

  // This many digits count whole units, and the next decides the rounding.
  kept = whole.size + exponent + D.places
  if kept < 0 { return D.units(0) }

  padded = digits.pad_end(kept + 1, '0')
  truncated = try "0{padded.first_bytes(kept)}".to_int()
  rounded = if padded[kept] < '5' { truncated } else { try truncated.checked_add(1) }
  D.units(if is_negative { -rounded } else { rounded })
}

// Splits 1.5e3 into 1.5 and 3. A number without an exponent has 0.
fn split_exponent(text: Str) -> (Str, i16)? {
  at = text.find('e') else text.find('E') else return (text, 0)
  (text[..at], try i16.of(try text[at + 1..].to_int()))
}
