expect read_height("12") == 12 and read_height("-0.0001") == -0.0001
expect read_height("1.5e3") == 1500

test "extra places are rounded to the nearest unit" {
  expect read_height("1.00004999999999999999999") == 1
  expect read_height("1.00005") == 1.0001
  expect read_height("-0.00005") == -0.0001
  expect read_height("9.99996") == 10
  expect read_latitude("40.1234567894") == 40.123456789
  expect read_longitude("-105.1234567895") == -105.12345679
}

test "what isn't a number is refused" {
  text = each("", ".", "-", "NaN", "inf", "1,5", "12 m", "1.00001x", "1.2.00001", "1e1.00001")
  expect read_height(text) is none
}

test "each range includes its ends, and nothing beyond them" {
  expect read_height("-100000") == -100_000 and read_height("100000.0001") is none
  expect read_latitude("90") == 90 and read_latitude("-90.000000001") is none
  expect read_longitude("360") == 360 and read_longitude("360.000000001") is none
  expect read_height("922337203685477.58079") is none
}

test "a height reads back as it was printed" (height: Height) {
  expect read_height("{height}") == height
}
