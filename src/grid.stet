// The map's pixels, and how far apart they are on the globe. The map is equirectangular, with north
// at the top, and its left and right edges are the same meridian. Angles are in radians.
import math { pi, tau }
import vectors { Vec3, vec3 }

// Rows and columns are stored in 16 bits.
pub type Width = Int where 4 <= it <= 65_534 and it % 2 == 0, "must be even, from 4 to 65534"

pub data Pixel { row: u16, column: u16 }

// A point on the globe, as a vector of length 1. z points to the north pole, x to 0°N 0°E.
pub type Direction = Vec3<F64>

pub fn direction(latitude: F64, longitude: F64) -> Direction {
  vec3(latitude.cos() * longitude.cos(), latitude.cos() * longitude.sin(), latitude.sin())
}

pub fn latitude_of(point: Direction) -> F64 { point.z.atan2(point.x.hypot(point.y)) }
pub fn longitude_of(point: Direction) -> F64 { point.y.atan2(point.x) }

pub type Fraction = F64 where 0.0 <= it <= 1.0

// The tangent of a row's latitude. On the widest map, the first row's is about 21,000.
pub type Tangent = F64 where -1e5 <= it <= 1e5

data Parallel { sin: F64, cos: Fraction, tan: Tangent }
data Meridian { sin: F64, cos: F64 }

// A difference in longitude, of less than half of the way around.
pub data Turn { sin: Fraction, cos: F64 where -1.0 <= it <= 1.0 }

fn Parallel.new(latitude: F64) -> Parallel {
  Parallel { sin: latitude.sin(), cos: latitude.cos(), tan: latitude.tan() }
}

fn Turn.new(angle: F64) -> Turn { Turn { sin: angle.sin(), cos: angle.cos() } }

fn Meridian.new(longitude: F64) -> Meridian {
  Meridian { sin: longitude.sin(), cos: longitude.cos() }
}

// The sines and cosines are kept because the search needs them for each pixel at each step.
pub type Grid {
  pub readonly width: Width,
  latitudes: List<Parallel>,
  longitudes: List<Meridian>,
  haversines: List<Fraction>,  // of each number of columns, up to half of the way around
  turns: List<Turn>,           // for each number of half columns
}
  claim @latitudes.size == @width / 2 and @longitudes.size == @width and @turns.size == @width
  claim @haversines.size == @width / 2 + 1 and never_falls(@haversines)

spec fn never_falls(values: [Fraction]) -> Bool {
  every later in 0..values.size {
    every earlier in 0..later { values[earlier] <= values[later] }
  }
}

pub fn Grid.new(width: Width) -> Grid {
  claim result.width == width

  Grid {
    width,
    latitudes: List.filled_by(width / 2, row => Parallel(row_latitude(width, row))),
    longitudes: List.filled_by(width, column => Meridian(column_longitude(width, column))),
    haversines: column_haversines(width),
    turns: List.filled_by(width, halves => Turn(F64(halves) / 2.0 * (tau / F64(width)))),
  }
}

// The `max` changes nothing at any width, but the prover can't tell that a sine rises.
fn column_haversines(width: Width) -> List<Fraction> {
  claim result.size == width / 2 + 1 and never_falls(result)

  var haversines = List<Fraction>(), highest: Fraction = 0.0
  for columns in 0..width / 2 + 1 {
    invariant never_falls(haversines) and every earlier in haversines { earlier <= highest }

    highest = max(highest, haversine(F64(columns) * (tau / F64(width))))
    haversines.push(highest)
  }

  haversines
}

fn row_latitude(width: Width, row: Int) -> F64 {
  if 2 * row + 1 == width / 2 { return 0.0 }  // Rounding would put the equator in one hemisphere.
  pi / 2.0 - (F64(row) + 0.5) * tau / F64(width)
}

fn column_longitude(width: Width, column: Int) -> F64 {
  (F64(column) + 0.5) * tau / F64(width) - pi
}

pub fn Grid.height(self) -> Int { @width / 2 }
pub fn Grid.has(self, pixel: Pixel) -> Bool { pixel.row < @height() and pixel.column < @width }

// The height of a pixel, which is also its width at the equator.
pub fn Grid.pixel_angle(self) -> F64 { tau / F64(@width) }

// The part of the globe's surface that one pixel of this row covers.
pub fn Grid.pixel_share(self, row: Int) -> F64 {
  @latitudes[row].cos * (@pixel_angle() / 2.0).sin() / F64(@width)
}

pub fn Grid.turn(self, half_columns: Int) -> Turn { @turns[half_columns] }

// These four are of a pixel's center.
pub fn Grid.tangent(self, row: Int) -> Tangent { @latitudes[row].tan }
pub fn Grid.latitude(self, row: Int) -> F64 { row_latitude(@width, row) }
pub fn Grid.longitude(self, column: Int) -> F64 { column_longitude(@width, column) }

pub fn Grid.center(self, pixel: Pixel) -> Direction {
  require @has(pixel)

  latitude = @latitudes[pixel.row]
  longitude = @longitudes[pixel.column]
  vec3(latitude.cos * longitude.cos, latitude.cos * longitude.sin, latitude.sin)
}

// The edge that's this many half pixels north of the equator or east of 0°E, in degrees. It's
// rounded only once, so it's the very float that the writer gets by typing it.
fn Grid.edge_degrees(self, half_pixels: Int) -> F64 { F64(180 * half_pixels) / F64(@width) }

// These two take degrees, and include the edges. Both 180°E and 180°W are in two columns.
fn Grid.row_has(self, row: u16, north: F64) -> Bool {
  top = @height() - 2 * Int(row)
  @edge_degrees(top - 2) <= north <= @edge_degrees(top)
}

fn Grid.column_has(self, column: u16, east: F64) -> Bool {
  if east.abs() == 180.0 { return column == 0 or column == @width - 1 }
  left = 2 * Int(column) - @width
  @edge_degrees(left) <= east <= @edge_degrees(left + 2)
}

pub spec fn Grid.is_at(self, pixel: Pixel, north: F64, east: F64) -> Bool {
  @has(pixel) and @row_has(pixel.row, north) and @column_has(pixel.column, east)
}

// The pixels that a place is in or on the edge of, from degrees as they were typed. The southern
// come first, and then the eastern, which is why the rows and columns are tried backward. Each one
// is tried, since dividing the degrees by a pixel's size could round a place off an edge.
pub fn Grid.pixels_at(self, north: F64, east: F64) -> List<Pixel> {
  claim every pixel: Pixel { result.has(pixel) == @is_at(pixel, north, east) }

  var pixels = List<Pixel>()
  for row in reverse 0..@height() {
    invariant every pixel: Pixel {
      pixels.has(pixel) == (pixel.row >= row and @is_at(pixel, north, east))
    }

    if @row_has(u16(row), north) { pixels.append(@pixels_in_row(u16(row), east)) }
  }

  pixels
}

fn Grid.pixels_in_row(self, row: u16, east: F64) -> List<Pixel> {
  claim every pixel: Pixel {
    result.has(pixel)
      == (pixel.row == row and pixel.column < @width and @column_has(pixel.column, east))
  }

  var pixels = List<Pixel>()
  for column in reverse 0..@width {
    invariant every pixel: Pixel {
      pixels.has(pixel)
        == (pixel.row == row
          and column <= pixel.column < @width
          and @column_has(pixel.column, east))
    }

    if @column_has(u16(column), east) { pixels.push(Pixel { row, column: u16(column) }) }
  }

  if east.abs() == 180.0 { pixels.reverse() }  // The first column is east of the last.
  pixels
}

// How many columns east the shorter way around goes. It's negative if that way is west.
pub fn Grid.columns_east(self, from: u16, to: u16) -> Int {
  require from < @width, to < @width

  // It does lead from one column to the other, and never by more than half of the way around.
  claim from + result == to or from + result == to + @width or from + result == to - @width
  claim 2 * result.abs() <= @width

  east = Int(to) - Int(from)
  if 2 * east > @width { east - @width } else if 2 * east < -@width { east + @width } else { east }
}

// It rises from 0 to 1 as the angle goes from 0 to half of the way around.
pub fn haversine(angle: F64) -> F64 { (angle / 2.0).sin().powi(2) }

// The haversine of the great-circle angle between two pixels in these rows.
pub fn Grid.separation(self, from_row: Int, to_row: Int, columns_apart: Int) -> F64 {
  require 0 <= from_row < @height(), 0 <= to_row < @height(), 0 <= columns_apart <= @width / 2

  across = @latitudes[from_row].cos * @latitudes[to_row].cos * @haversines[columns_apart]
  haversine(@latitude(from_row) - @latitude(to_row)) + across
}

pub fn Grid.separation_between(self, from: Pixel, to: Pixel) -> F64 {
  require @has(from), @has(to)

  @separation(from.row, to.row, @columns_east(from.column, to.column).abs())
}

// Even with rounding, a pixel that's fewer columns away in the same row is no farther off.
pub proof fn fewer_columns_is_no_farther(
  grid: Grid,
  from_row: Int,
  to_row: Int,
  fewer: Int,
  more: Int,
  limit: F64,
) {
  require 0 <= from_row < grid.height(), 0 <= to_row < grid.height()
  require 0 <= fewer <= more <= grid.width / 2

  claim if grid.separation(from_row, to_row, more) <= limit {
    grid.separation(from_row, to_row, fewer) <= limit
  }

  weight = grid.latitudes[from_row].cos * grid.latitudes[to_row].cos
  prove 0.0 <= weight <= 1.0
  prove grid.haversines[fewer] <= grid.haversines[more]
  product_keeps_order(weight, grid.haversines[fewer], grid.haversines[more])
  sum_keeps_order(
    haversine(grid.latitude(from_row) - grid.latitude(to_row)),
    weight * grid.haversines[fewer],
    weight * grid.haversines[more],
    limit,
  )
}

proof fn product_keeps_order(weight: Fraction, less: Fraction, more: Fraction) {
  require less <= more

  claim 0.0 <= weight * less <= weight * more <= 1.0
}

proof fn sum_keeps_order(base: F64, less: Fraction, more: Fraction, limit: F64) {
  require less <= more

  claim if base + more <= limit { base + less <= limit }
}

pub fn Grid.angle_between(self, from: Pixel, to: Pixel) -> F64 {
  2.0 * min(@separation_between(from, to), 1.0).sqrt().asin()
}
