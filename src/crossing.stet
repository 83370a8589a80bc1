// Whether the shortest way over the globe between two pixels' centers stays on land. This follows
// the arc through each column, since samples along it could miss a corner or a thin polar pixel.
//
// After x radians of longitude, a great circle has tan(latitude) = start cos x + slope sin x. So
// the arcs that go east from one pixel differ only in their slopes, as do those that go west.
import math { pi }
import ./grid { Direction, Grid, Pixel, Tangent, Turn, direction }
import ./land { Land }
import ./waters { Waters }

// This is steeper than any arc between two columns of the widest map.
pub const steepest = 1e9
pub type Slope = F64 where -steepest <= it <= steepest

// 1 is east, and -1 is west.
pub type Way = Int where it == 1 or it == -1

pub fn tangent_after(start: Tangent, slope: Slope, turn: Turn) -> F64 {
  start * turn.cos + slope * turn.sin
}

fn is_rising_after(start: Tangent, slope: Slope, turn: Turn) -> Bool {
  slope * turn.cos - start * turn.sin > 0.0
}

// The slope of the arc that comes to this tangent after this turn.
pub fn slope_through(start: Tangent, tangent: F64, turn: Turn) -> F64 {
  (tangent - start * turn.cos) / turn.sin
}

// How the arcs from one pixel pass right through a column, or out of the pixel's own.
pub data Passage { start: Tangent, entry: Turn, exit: Turn }

pub fn Passage.new(grid: Grid, origin: Pixel, columns_away: Int) -> Passage {
  Passage {
    start: grid.tangent(origin.row),
    entry: grid.turn(max(2 * columns_away - 1, 0)),
    exit: grid.turn(2 * columns_away + 1),
  }
}

// The arc gets at least this far south in the column, and this far north.
pub fn Passage.south(self, slope: Slope) -> F64 {
  min(tangent_after(@start, slope, @entry), tangent_after(@start, slope, @exit))
}

pub fn Passage.north(self, slope: Slope) -> F64 {
  max(tangent_after(@start, slope, @entry), tangent_after(@start, slope, @exit))
}

pub spec fn Passage.is_clear(self, waters: Waters, slope: Slope) -> Bool {
  waters.are_clear_of(@south(slope), @north(slope))
}

inline fn Passage.is_dry(self, waters: Waters, slope: Slope) -> Bool {
  claim if result { @is_clear(waters, slope) }

  var south = @south(slope), north = @north(slope)

  // In the column where the arc turns, it goes beyond both its entry and its exit.
  was_rising = is_rising_after(@start, slope, @entry)
  if was_rising != is_rising_after(@start, slope, @exit) {
    peak = @start.hypot(slope)
    if was_rising and peak > north { north = peak }
    if not was_rising and -peak < south { south = -peak }
  }

  waters.is_dry(south, north)
}

// The arc that sets out this way gets through this many columns.
pub spec fn gets_through(land: Land, origin: Pixel, way: Way, slope: Slope, columns: Int) -> Bool {
  every crossed in 0..columns {
    Passage(land.grid, origin, crossed).is_clear(land.waters_east_of(origin, way * crossed), slope)
  }
}

fn is_dry_to_row(land: Land, from: Pixel, row: Int) -> Bool {
  (start, end) = (land.grid.tangent(from.row), land.grid.tangent(row))
  land.waters_east_of(from, 0).is_dry(min(start, end), max(start, end))
}

// Every pixel in the first or last row touches the pole.
fn is_dry_to_pole(land: Land, from: Pixel, polar_row: Int) -> Bool {
  if not is_dry_to_row(land, from, polar_row) { return false }
  for column in 0..land.grid.width {
    if not land.has(Pixel { row: u16(polar_row), column: u16(column) }) { return false }
  }

  true
}

pub fn is_dry_to_either_pole(land: Land, from: Pixel) -> Bool {
  is_dry_to_pole(land, from, 0) or is_dry_to_pole(land, from, land.grid.height() - 1)
}

// For pixels on opposite meridians.
fn is_dry_over_pole(land: Land, from: Pixel, to: Pixel) -> Bool {
  height = land.grid.height()
  polar_row = if Int(from.row) + to.row < height { 0 } else { height - 1 }
  is_dry_to_row(land, from, polar_row) and is_dry_to_pole(land, to, polar_row)
}

// For an arc that ends in the middle of the column that's this many away.
fn is_dry_along(land: Land, origin: Pixel, way: Way, slope: Slope, columns: Size) -> Bool {
  require land.grid.has(origin), 2 * columns < land.grid.width

  claim if result { gets_through(land, origin, way, slope, columns) }

  // The last half column comes first, since that's the part that a `Sight` leaves out.
  last = Passage { ..Passage(land.grid, origin, columns), exit: land.grid.turn(2 * columns) }
  if not last.is_dry(land.waters_east_of(origin, way * columns), slope) { return false }

  for crossed in 0..columns {
    passage = Passage(land.grid, origin, crossed)
    if not passage.is_dry(land.waters_east_of(origin, way * crossed), slope) { return false }
  }

  true
}

// The slope at which a move's arc sets out from `to`. It's none if the move is along a meridian.
pub fn slope_back(grid: Grid, from: Pixel, to: Pixel) -> Slope? {
  columns = grid.columns_east(to.column, from.column).abs()
  if columns == 0 or 2 * columns == grid.width { return none }
  Slope(slope_through(grid.tangent(to.row), grid.tangent(from.row), grid.turn(2 * columns)))
}

pub fn is_dry_between(land: Land, from: Pixel, to: Pixel) -> Bool {
  require land.grid.has(from), land.grid.has(to)

  // This works back from `to`, since the water that cuts a place off is usually close to it.
  east = land.grid.columns_east(to.column, from.column)
  match slope_back(land.grid, from, to) {
    some(slope) => is_dry_along(land, to, east.sign(), slope, east.abs())
    none if east == 0 => is_dry_to_row(land, to, from.row)
    none => is_dry_over_pole(land, from, to)
  }
}

// The middle of the arc that `is_dry_between` follows.
pub fn halfway(grid: Grid, from: Pixel, to: Pixel) -> Direction {
  // Between opposite points, it sets out north, and its middle is a quarter turn along.
  is_over_pole = 2 * grid.columns_east(from.column, to.column).abs() == grid.width
  if is_over_pole and Int(from.row) + to.row == grid.height() - 1 {
    return direction(grid.latitude(from.row) + pi / 2.0, grid.longitude(from.column))
  }

  sum = grid.center(from) + grid.center(to)
  sum.scale(1.0 / sum.length())
}
