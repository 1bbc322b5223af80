expect read_height("12") == 12 and read_height("-0.0001") == -0.0001
expect read_height("1.5e3") == 1500

test "extra places are rounded to the nearest unit" {
  expect read_height("1.00004999999999999999999") == 1
  expect read_height("1.00005") == 1.0001
  expect read_height("-0.00005") == -0.0001
  expect read_height("9.99996") == 10
  expect read_latitude("40.1234567894") == 40.123456789
  expect read_longitude("-105.1234567895") == -105.12345679
}

test "a number with an exponent is rounded too" {
  expect read_height("1.2345678e2") == 123.4568 and read_height("-1.2345678E+02") == -123.4568
  expect read_latitude("4.012345678901234507e+01") == 40.123456789
  expect read_height("5e-5") == 0.0001 and read_height("4.9e-5") == 0
  expect read_height("9e-6") == 0 and read_height("1e-999") == 0
  expect read_height("+.00005") == 0.0001 and read_height("1e999") is none
}

test "an exponent may have four digits, as some Fortran prints" {
  expect read_height("1.6005E+0003") == 1600.5
}

type Micrometres = Int where -99_999_000_000 <= it <= 99_999_000_000
type Shift = Int where 0 <= it <= 12

test "a number is rounded the same wherever its point is" (length: Micrometres, shift: Shift) {
  digits = length.abs().zero_pad(12)
  sign = if length < 0 { "-" } else { "" }
  nearest = Metres.units(length.sign() * ((length.abs() + 50) / 100))
  expect read_height("{sign}{digits[..6]}.{digits[6..]}") == nearest
  expect read_height("{sign}{digits[..shift]}.{digits[shift..]}e{6 - shift}") == nearest
}

type Zeros = Int where 0 <= it <= 25

test "a height reads the same however it's spelled" (
  height: Height,
  leading: Zeros,
  trailing: Zeros,
  places: Zeros,
  exponent_width: Zeros,
) {
  digits = "0".repeat(leading) + "{height.units.abs()}" + "0".repeat(trailing)
  point = max(digits.size - places, 0)
  exponent = digits.size - point - trailing - 4
  mantissa = "{sign_of(height.units)}{digits[..point]}.{digits[point..]}"
  expect read_height("{mantissa}E{sign_of(exponent)}{exponent.abs().zero_pad(exponent_width)}")
    == height
}

fn sign_of(number: Int) -> Str {
  if number < 0 { "-" } else { "+" }
}

test "what isn't a number is refused" {
  text = each("", ".", "-", "NaN", "inf", "1,5", "12 m", "1.00001x", "1.2.00001", "1e1.00001")
  expect read_height(text) is none
  expect read_height(each("e-9", ".e-9", "1.00001e", "1e-5e1", "-+1.00001", "+-1.00001", "1é-9"))
    is none
}

test "each range includes its ends, and nothing beyond them" {
  expect read_height("-100000") == -100_000 and read_height("100000.0001") is none
  expect read_latitude("90") == 90 and read_latitude("-90.000000001") is none
  expect read_longitude("360") == 360 and read_longitude("360.000000001") is none
  expect read_height("922337203685477.58079") is none
}

test "a height reads back as it was printed" (height: Height) {
  expect read_height("{height}") == height
}
