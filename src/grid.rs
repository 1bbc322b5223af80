//! Parses a geoid grid in NGS's ASCII format, and finds the four nodes around a point. It opens no
//! file. Stet sends it the file's bytes, as grid_loading.stet describes.
//!
//! The first line has the latitude and longitude of the south-west node, the spacing of the rows
//! and of the columns in degrees, the number of rows and of columns, and NGS's kind, which is 1.
//! The separations follow in metres, with rows from south to north, each from west to east.

// stet writes this module, which has the types of grid.stet.
mod stet;
use std::error::Error;
use std::hash::{DefaultHasher, Hasher};
use std::sync::RwLock;
use stet::*;

// These are the places and ranges of the types in units.stet.
const DEGREE_PLACES: u32 = 9;
const METRE_PLACES: u32 = 4;
const MAX_LATITUDE: i64 = 90;
const MAX_LONGITUDE: i64 = 360;
const MAX_SEPARATION: i64 = 200;

/// A spacing is multiplied before it's rounded, so the header's angles keep this many places.
const HEADER_PLACES: u32 = 30;

/// A common mark for a node with no data, -88.8888 m. `Node` in cells.stet leaves it out.
const NO_DATA: i32 = -888_888;

/// This is the same in every process of one build, which is all that a reload needs.
fn hash(bytes: &[u8]) -> u64 {
    let mut hasher = DefaultHasher::new();
    hasher.write(bytes);
    hasher.finish()
}

pub struct Grid {
    nodes: RwLock<Option<Nodes>>,
}

impl Grid {
    pub fn empty() -> Grid {
        Grid { nodes: RwLock::new(None) }
    }

    /// The runtime does the waiting, since it can't make this call until the module is running.
    pub fn wait_for_module(&self) -> GridState {
        if self.nodes.read().unwrap().is_some() { GridState::Loaded } else { GridState::Empty }
    }

    pub fn parse(
        &self,
        reading: &Reading,
        next_piece: impl Fn() -> Result<Vec<u8>, Stopped>,
    ) -> Result<u64, Box<dyn Error>> {
        let mut bytes = Vec::new();
        while let piece @ [_, ..] = &next_piece()?[..] {
            bytes.extend_from_slice(piece);
        }

        let found = hash(&bytes);
        if matches!(reading, Reading::Again { checksum } if *checksum != found) {
            return Err("the grid file has changed since the command started".into());
        }

        let text = std::str::from_utf8(&bytes).map_err(|_| "it isn't UTF-8 text")?;
        *self.nodes.write().unwrap() = Some(Nodes::parse(text)?);
        Ok(found)
    }

    pub fn edges(&self) -> Bounds {
        self.with_nodes(Nodes::edges)
    }

    pub fn cell_around(&self, point: &Position, _edges: &Bounds) -> Option<Cell> {
        self.with_nodes(|nodes| nodes.cell_around(point))
    }

    fn with_nodes<T>(&self, ask: impl FnOnce(&Nodes) -> T) -> T {
        let nodes = self.nodes.read().unwrap();
        ask(nodes.as_ref().expect("the module has restarted, so the grid has to be reloaded"))
    }
}

struct Nodes {
    latitudes: Axis,
    longitudes: Axis,
    /// In tenths of a millimetre, in the file's order.
    separations: Vec<i32>,
}

impl Nodes {
    fn edges(&self) -> Bounds {
        let (south, north) = self.latitudes.ends();
        let (west, east) = self.longitudes.ends();
        Bounds { south, north, west, east }
    }

    fn cell_around(&self, point: &Position) -> Option<Cell> {
        let row = self.latitudes.interval_around(point.latitude)?;
        let column = self.longitudes.interval_around(point.longitude)?;
        Some(Cell {
            bounds: Bounds {
                south: self.latitudes.nodes[row],
                north: self.latitudes.nodes[row + 1],
                west: self.longitudes.nodes[column],
                east: self.longitudes.nodes[column + 1],
            },
            south_west: self.separation(row, column),
            south_east: self.separation(row, column + 1),
            north_west: self.separation(row + 1, column),
            north_east: self.separation(row + 1, column + 1),
        })
    }

    fn separation(&self, row: usize, column: usize) -> Metres {
        Metres::from_units(self.separations[row * self.longitudes.nodes.len() + column].into())
    }

    fn parse(text: &str) -> Result<Nodes, String> {
        // Nothing else would show that the last number has lost some of its digits.
        if !text.ends_with('\n') {
            return Err("it doesn't end with a line break, so it may have been cut short".into());
        }

        let mut lines = text.lines();
        let header = lines
            .next()
            .and_then(Header::parse)
            .ok_or("line 1 should be: south west row-spacing column-spacing rows columns 1")?;

        let mut separations = Vec::new();
        for (line, number) in lines.zip(2u64..) {
            for word in line.split_ascii_whitespace() {
                let separation = parse_separation(word).ok_or_else(|| {
                    format!("line {number}: a separation should be from -200 to 200 metres")
                })?;
                if separation == NO_DATA {
                    return Err(format!("line {number}: a node has no data (-88.8888)"));
                }
                separations.push(separation);
            }
        }

        // This comes before the axes, so that a damaged header can't ask for all the memory.
        let Header { rows, columns, .. } = header;
        if rows < 2 || columns < 2 {
            return Err("a grid needs at least two rows and two columns".into());
        }
        if rows.checked_mul(columns) != Some(separations.len()) {
            let found = separations.len();
            return Err(format!("it has {found} separations for {rows} by {columns} nodes"));
        }

        Ok(Nodes {
            latitudes: Axis::new(header.south, header.row_spacing, rows, MAX_LATITUDE)
                .ok_or("its latitudes should rise, and stay from -90 to 90")?,
            longitudes: Axis::new(header.west, header.column_spacing, columns, MAX_LONGITUDE)
                .ok_or("its longitudes should rise, and stay from -360 to 360")?,
            separations,
        })
    }
}

/// Its angles have `HEADER_PLACES` places.
struct Header {
    south: i128,
    west: i128,
    row_spacing: i128,
    column_spacing: i128,
    rows: usize,
    columns: usize,
}

impl Header {
    fn parse(line: &str) -> Option<Header> {
        let words: Vec<&str> = line.split_ascii_whitespace().collect();
        let [south, west, row_spacing, column_spacing, rows, columns, "1"] = words[..] else {
            return None;
        };

        Some(Header {
            south: parse_decimal(south, HEADER_PLACES)?,
            west: parse_decimal(west, HEADER_PLACES)?,
            row_spacing: parse_decimal(row_spacing, HEADER_PLACES)?,
            column_spacing: parse_decimal(column_spacing, HEADER_PLACES)?,
            rows: rows.parse().ok()?,
            columns: columns.parse().ok()?,
        })
    }
}

/// The latitudes of the rows, or the longitudes of the columns. There are at least two, and they
/// rise. Each is rounded once, here.
struct Axis {
    nodes: Vec<Degrees>,
}

impl Axis {
    fn new(first: i128, spacing: i128, count: usize, limit: i64) -> Option<Axis> {
        let nodes = (0..count)
            .map(|index| {
                let angle = first.checked_add(spacing.checked_mul(index as i128)?)?;
                round(angle, HEADER_PLACES, DEGREE_PLACES, limit).map(Degrees::from_units)
            })
            .collect::<Option<Vec<_>>>()?;
        nodes.is_sorted_by(|a, b| a < b).then_some(Axis { nodes })
    }

    fn ends(&self) -> (Degrees, Degrees) {
        (self.nodes[0], self.nodes[self.nodes.len() - 1])
    }

    /// Returns the index of the lower of two neighboring nodes that have the angle between them.
    /// An angle on the last node belongs to the interval before it.
    fn interval_around(&self, angle: Degrees) -> Option<usize> {
        let (first, last) = self.ends();
        let inner_nodes = &self.nodes[1..self.nodes.len() - 1];
        (first..=last).contains(&angle).then(|| inner_nodes.partition_point(|&node| node <= angle))
    }
}

fn parse_separation(word: &str) -> Option<i32> {
    // Only the first digit that's dropped decides which way it's rounded.
    let value = parse_decimal(word, METRE_PLACES + 1)?;
    round(value, METRE_PLACES + 1, METRE_PLACES, MAX_SEPARATION)?.try_into().ok()
}

/// Reads a number such as -1.5e3 in units of its last place, and drops any later digits. It doesn't
/// go through a float, which can't tell a half from the numbers just beside it.
#[inline(always)] // With `round`, this takes much of a large grid's time.
fn parse_decimal(word: &str, places: u32) -> Option<i128> {
    let (sign, unsigned) = match word.as_bytes() {
        [b'-', rest @ ..] => (-1, rest),
        [b'+', rest @ ..] | rest => (1, rest),
    };
    let (whole, rest) = split_digits(unsigned);
    let (fraction, rest) = split_digits(rest.strip_prefix(b".").unwrap_or(rest));
    let exponent: i32 = match rest {
        _ if whole.is_empty() && fraction.is_empty() => return None,
        [] => 0,
        [b'e' | b'E', exponent @ ..] => std::str::from_utf8(exponent).ok()?.parse().ok()?,
        _ => return None,
    };

    let mut digits = whole.iter().chain(fraction);
    let mut value = 0;
    for _ in 0..whole.len() as i64 + i64::from(exponent) + i64::from(places) {
        value = match digits.next() {
            _ if value >= i128::MAX / 10 => return None,
            Some(digit) => value * 10 + i128::from(digit - b'0'),
            None if value == 0 => break,
            None => value * 10,
        };
    }

    Some(sign * value)
}

fn split_digits(bytes: &[u8]) -> (&[u8], &[u8]) {
    bytes.split_at(bytes.iter().take_while(|byte| byte.is_ascii_digit()).count())
}

/// Rounds a number to fewer places, with a half going away from zero, as units.stet does. Returns
/// None if it's then beyond the limit on either side.
#[inline(always)]
fn round(value: i128, places: u32, new_places: u32, limit: i64) -> Option<i64> {
    let unit = 10u128.pow(places - new_places);
    let units = i64::try_from((value.unsigned_abs() + unit / 2) / unit).ok()?;
    (units <= limit * 10i64.pow(new_places)).then_some(if value < 0 { -units } else { units })
}
