test "a mean's half is rounded up, on either side of zero" {
  expect mean([0.0001, 0.0002]) == 0.0002 and mean([-0.0001, -0.0002]) == -0.0001
  expect mean([0, 0, 0.0001]) == 0 and mean([0, -0.0001, -0.0001]) == -0.0001
  expect mean([]) is none
}

test "a median is the middle length, or the mean of the middle two" {
  expect median([9, -1, 2]) == 2 and median([9, 2, -1, 3]) == 2.5
  expect median([5, -0.0001, -5, -0.0002]) == -0.0001
  expect median([]) is none
}

test "a height is only set aside beyond the tolerance of the exact mean" {
  expect without_strays([100, 100.04], 0.02) == [100, 100.04]

  // Rounded, the mean would be exactly the tolerance from the last one.
  expect without_strays([100, 100.0001, 100.0301], 0.02) == [100, 100.0001]
}

test "all that tie for furthest are set aside together" {
  expect without_strays([100, 100.0401], 0.02) == []
  expect without_strays([99.9, 100, 100.1], 0.02) == [100]
  expect without_strays([1, 1, 2, 2], 0.02) == []
}

test "the mean is taken again after each is set aside" {
  expect without_strays([100, 100.002, 100.004, 100.06, 100.5], 0.02) == [100, 100.002, 100.004]
  expect without_strays([99.9, 100, 100.01, 100.3], 0.02) == [100, 100.01]
}

test "the largest tolerance keeps everything" {
  expect without_strays([-100_200, 0, 100_200], 922337203685477.5807).size == 3
}

// A slow model of README.md's rule for a benchmark's height. It needs no order.
pub fn model_kept(heights: [Metres], tolerance: Tolerance) -> List<Metres> {
  total = heights.sum(height => height.units)
  distances = heights.map(height => (height.units * heights.size - total).abs())
  if distances.all(distance => distance <= tolerance.units * heights.size) { return copy heights }
  rest = heights.filter(height => (height.units * heights.size - total).abs() != distances.max())
  model_kept(rest, tolerance)
}

// With so few values, many heights tie, or are exactly the tolerance from the mean.
type Near = Metres where -0.0008 <= it <= 0.0008
type Tight = Metres where 0 <= it <= 0.0005

test "the heights that are kept are the model's" (near: List<Near>, tolerance: Tight) {
  heights = near.map(height => Metres(height))
  expect without_strays(heights.sorted(), tolerance) == model_kept(heights, tolerance).sorted()
}
