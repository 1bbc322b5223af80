// A converted row, on a grid whose separation is -16 m everywhere south of latitude 42.
pub fn row_at(benchmark: Str, latitude: Degrees, longitude: Degrees, height: Metres) -> Row {
  is_inside = latitude < 42
  Row {
    benchmark,
    latitude,
    longitude,
    ellipsoidal_height: height,
    separation: if is_inside { -16 } else { none },
    leveled_height: if is_inside { height + 16 } else { none },
    published_height: none,
    difference: none,
    status: if is_inside { :unpublished } else { :outside_grid },
  }
}

// Combines benchmark A's rows, each from a file of its own.
fn combined(rows: [Row]) -> Benchmark {
  combine(rows.map(row => ConvertedFile { name: "day.csv", rows: [row] }), 0.02).get("A")
    else panic("it has rows")
}

fn occupied(heights: [Metres]) -> Benchmark {
  combined(heights.map(height => row_at("A", 40, -106, height)))
}

test "a repeated row is one occupation, under any name for its longitude" {
  (first, second) = each((-106, -106), (254, -106), (0, 360), (-360, 360), (180, -180))
  rows = [row_at("A", 40, Degrees(first), 100), row_at("A", 40, Degrees(second), 100)]
  expect combined(rows).heights == [116]
}

test "rows with the same height are two occupations if their positions differ at all" {
  other = each(row_at("A", 40.000000001, -106, 100), row_at("A", 40, 254.000000001, 100))
  expect combined([row_at("A", 40, -106, 100), other]).heights == [116, 116]
}

test "a row outside the grid, or of another benchmark, isn't an occupation" {
  others = [row_at("A", 42, -106, 100), row_at("a", 40, -106, 100)]
  expect combined(others).heights == []
  expect combined([others[0], row_at("A", 40, -106, 100), others[1]]).heights == [116]
}

test "a height is confirmed by at least two occupations, and more than half" {
  expect not occupied([100]).is_confirmed() and occupied([100, 100.01]).is_confirmed()
  expect occupied([100, 102, 100.01]).is_confirmed()
  expect not occupied([99.9, 100, 100.01, 100.3]).is_confirmed()
}

test "the spread counts what's set aside, and the height doesn't" {
  benchmark = occupied([100, 102, 100.01])
  expect benchmark.spread() == 2 and benchmark.height() == 116.005
  expect benchmark.keeps(116) and benchmark.keeps(116.01) and not benchmark.keeps(118)
  expect occupied([100]).spread() is none and not occupied([100, 102]).keeps(116)
}
