// A cell of the geoid grid, and bilinear interpolation inside it.
import ./units { Latitude, Longitude, Metres, Position, Separation }

// The part of the world between two parallels and two meridians, including its edges.
pub data Bounds { south: Latitude, north: Latitude, west: Longitude, east: Longitude }
  where south < north and west < east

pub fn Bounds.holds(self, point: Position) -> Bool {
  @south <= point.latitude <= @north and @west <= point.longitude <= @east
}

pub fn Bounds.encloses(self, inner: Bounds) -> Bool {
  @south <= inner.south and inner.north <= @north and @west <= inner.west and inner.east <= @east
}

// The separation at a node. Some grids mark a node that has no data with -88.8888, though a point
// between two nodes may really have that separation.
pub type Node = Separation where it != -88.8888

// Four neighboring nodes: where they are, and the separation at each.
pub data Cell {
  bounds: Bounds,
  south_west: Node,
  south_east: Node,
  north_west: Node,
  north_east: Node,
}

pub spec fn Cell.smallest(self) -> Metres {
  min(min(@south_west, @south_east), min(@north_west, @north_east))
}

pub spec fn Cell.largest(self) -> Metres {
  max(max(@south_west, @south_east), max(@north_west, @north_east))
}

// Whether a separation is within half a unit of the textbook formula a + bx + cy + dxy, where x and
// y run from 0 to 1 across the cell. Both sides are multiplied by the area, to avoid fractions.
pub spec fn Cell.is_bilinear(self, point: Position, separation: Metres) -> Bool {
  width = (@bounds.east - @bounds.west).units
  height = (@bounds.north - @bounds.south).units
  x = (point.longitude - @bounds.west).units
  y = (point.latitude - @bounds.south).units
  a = @south_west.units
  b = (@south_east - @south_west).units
  c = (@north_west - @south_west).units
  d = (@north_east - @north_west - @south_east + @south_west).units

  area = width * height
  exact = a * area + b * x * height + c * y * width + d * x * y
  -area <= 2 * (separation.units * area - exact) <= area
}

// Returns the separation at a point, to the nearest tenth of a millimetre. A half is rounded up.
pub fn Cell.interpolate(self, point: Position) -> Separation {
  // Nothing is ever extrapolated.
  proved require @bounds.holds(point)
  claim @smallest() <= result <= @largest()
  claim @is_bilinear(point, result)
  claim never panics

  to_south = i128((point.latitude - @bounds.south).units)
  to_north = i128((@bounds.north - point.latitude).units)
  to_west = i128((point.longitude - @bounds.west).units)
  to_east = i128((@bounds.east - point.longitude).units)

  // Each node is weighted by the distance to the opposite side. Only the last step rounds.
  along_south = to_east * @south_west.units + to_west * @south_east.units
  along_north = to_east * @north_west.units + to_west * @north_east.units
  weighted_sum = to_north * along_south + to_south * along_north
  width = to_west + to_east
  area = width * (to_south + to_north)

  spec low = @smallest().units
  spec high = @largest().units

  // Each side's blend stays between the corners,
  proof blend_is_between(low, high, to_east, @south_west.units, to_west, @south_east.units)

  // on the north as on the south,
  proof blend_is_between(low, high, to_east, @north_west.units, to_west, @north_east.units)

  // and so does the blend of the two, even once it's rounded.
  proof blend_is_between(low * width, high * width, to_north, along_south, to_south, along_north)
  proof rounding_stays_between(low, high, weighted_sum, area)
  Metres.units(Int((2 * weighted_sum + area).floor_div(2 * area)))
}

proof fn blend_is_between(low: Int, high: Int, a_weight: Int, a: Int, b_weight: Int, b: Int) {
  require low <= a <= high, low <= b <= high, a_weight >= 0, b_weight >= 0
  claim low * (a_weight + b_weight) <= a_weight * a + b_weight * b <= high * (a_weight + b_weight)
}

proof fn rounding_stays_between(low: Int, high: Int, sum: Int, area: Int) {
  require area > 0, low * area <= sum <= high * area
  claim low <= (2 * sum + area).floor_div(2 * area) <= high
}
