// Averages of lengths, which a stray value doesn't pull away from the others.
import ./units { Metres, Tolerance }

spec fn exact_total(lengths: [Metres]) -> Int { lengths.sum(length => length.units) }

// Whether a value is the exact mean, or the nearest to it, or the higher of two that are as near.
pub spec fn is_rounded_mean(value: Metres, lengths: [Metres]) -> Bool {
  -lengths.size < 2 * (value.units * lengths.size - exact_total(lengths)) <= lengths.size
}

// Whether each height is within the tolerance of the exact mean.
pub spec fn agree(heights: [Metres], tolerance: Metres) -> Bool {
  every height in heights {
    -tolerance.units * heights.size
      <= height.units * heights.size - exact_total(heights)
      <= tolerance.units * heights.size
  }
}

// Returns the mean to the nearest tenth of a millimetre. A half is rounded up, even below zero.
pub fn mean(lengths: [Metres]) -> Metres? {
  claim if result is some(value) { is_rounded_mean(value, lengths) } else { lengths.is_empty() }

  if lengths.is_empty() { return none }
  count = i128(lengths.size)
  Metres.units(Int((2 * total_units(lengths) + count).floor_div(2 * count)))
}

fn total_units(lengths: [Metres]) -> i128 {
  claim result == exact_total(lengths)

  var total: i128 = 0
  for length in lengths { total += length.units }
  total
}

// Rounding never takes a mean beyond the tolerance, since that's a whole number of units too.
pub proof fn rounded_mean_is_near(value: Metres, heights: [Metres], tolerance: Metres) {
  require is_rounded_mean(value, heights), agree(heights, tolerance)
  claim every height in heights { height - tolerance <= value <= height + tolerance }
}

// Returns the middle length, or the mean of the middle two.
pub fn median(lengths: [Metres]) -> Metres? {
  if lengths.is_empty() { return none }
  sorted = lengths.sorted()
  mean(sorted[(sorted.size - 1) / 2..sorted.size / 2 + 1])
}

// Sets aside the height that's furthest from the exact mean, or all that tie for furthest, until
// none is more than the tolerance from the mean of the rest. Returns the rest.
//
// The heights have to be in rising order. The furthest are then always at the ends, so this takes
// one pass, however many are set aside.
pub fn without_strays(heights: [Metres], tolerance: Tolerance) -> [Metres] {
  proved require heights.is_sorted()
  claim agree(result, tolerance) and every height in result { heights.has(height) }
  claim if agree(heights, tolerance) { result == heights }

  var start = 0, end = heights.size, total = total_units(heights)
  while start < end {
    invariant total == exact_total(heights[start..end])

    lowest = heights[start]
    highest = heights[end - 1]

    // Each distance is multiplied by the count, so that the mean is never rounded.
    count = i128(end - start)
    below = total - count * lowest.units
    above = count * highest.units - total
    if max(below, above) <= count * tolerance.units { break }

    while below >= above and start < end and heights[start] == lowest {
      total -= lowest.units
      start += 1
    }

    while above >= below and start < end and heights[end - 1] == highest {
      total -= highest.units
      end -= 1
    }
  }

  heights[start..end]
}
