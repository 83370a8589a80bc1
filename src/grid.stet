// The map's pixels, and how far apart they are on the globe. The map is equirectangular, with north
// at the top, and its left and right edges are the same meridian. Angles are in radians.
import math { pi, tau }
import vectors { Vec3, vec3 }

// Rows and columns are stored in 16 bits.
pub type Width = Int where 4 <= it <= 65_534 and it % 2 == 0, "must be even, from 4 to 65534"

pub data Pixel { row: u16, column: u16 }

// A point on the globe, as a vector of length 1. z points to the north pole, x to 0°N 0°E.
pub type Direction = Vec3<F64>

pub fn direction(latitude: F64, longitude: F64) -> Direction {
  vec3(latitude.cos() * longitude.cos(), latitude.cos() * longitude.sin(), latitude.sin())
}

pub fn latitude_of(point: Direction) -> F64 { point.z.atan2(point.x.hypot(point.y)) }
pub fn longitude_of(point: Direction) -> F64 { point.y.atan2(point.x) }

data Bearing { sin: F64, cos: F64 }

fn Bearing.new(angle: F64) -> Bearing { Bearing { sin: angle.sin(), cos: angle.cos() } }

// The sines and cosines are kept because the search needs them for each pixel at each step.
pub type Grid { pub readonly width: Width, latitudes: List<Bearing>, longitudes: List<Bearing> }
  claim @latitudes.size == @width / 2 and @longitudes.size == @width

pub fn Grid.new(width: Width) -> Grid {
  claim result.width == width

  Grid {
    width,
    latitudes: List.filled_by(width / 2, row => Bearing(row_latitude(width, row))),
    longitudes: List.filled_by(width, column => Bearing(column_longitude(width, column))),
  }
}

fn row_latitude(width: Width, row: Int) -> F64 { pi / 2.0 - (F64(row) + 0.5) * tau / F64(width) }

fn column_longitude(width: Width, column: Int) -> F64 {
  (F64(column) + 0.5) * tau / F64(width) - pi
}

pub fn Grid.height(self) -> Int { @width / 2 }
pub fn Grid.has(self, pixel: Pixel) -> Bool { pixel.row < @height() and pixel.column < @width }

// The height of a pixel, which is also its width at the equator.
pub fn Grid.pixel_angle(self) -> F64 { tau / F64(@width) }

// The part of the globe's surface that one pixel of this row covers.
pub fn Grid.pixel_share(self, row: Int) -> F64 {
  @latitudes[row].cos * (@pixel_angle() / 2.0).sin() / F64(@width)
}

// These three are of a pixel's center.
pub fn Grid.latitude(self, row: Int) -> F64 { row_latitude(@width, row) }
pub fn Grid.longitude(self, column: Int) -> F64 { column_longitude(@width, column) }

pub fn Grid.center(self, pixel: Pixel) -> Direction {
  require @has(pixel)

  latitude = @latitudes[pixel.row]
  longitude = @longitudes[pixel.column]
  vec3(latitude.cos * longitude.cos, latitude.cos * longitude.sin, latitude.sin)
}

// The south pole belongs to the last row.
pub fn Grid.row_at(self, latitude: F64) -> u16 {
  u16(((pi / 2.0 - latitude) / @pixel_angle()).floor().to_int_clamped(0, @height() - 1))
}

pub fn Grid.pixel_at(self, latitude: F64, longitude: F64) -> Pixel {
  column = ((longitude + pi).floor_mod(tau) / @pixel_angle()).to_int_clamped(0, @width - 1)
  Pixel { row: @row_at(latitude), column: u16(column) }
}

// How many columns east the shorter way around goes. It's negative if that way is west.
pub fn Grid.columns_east(self, from: u16, to: u16) -> Int {
  require from < @width, to < @width

  // It does lead from one column to the other, and never by more than half of the way around.
  claim from + result == to or from + result == to + @width or from + result == to - @width
  claim 2 * result.abs() <= @width

  east = Int(to) - Int(from)
  if 2 * east > @width { east - @width } else if 2 * east < -@width { east + @width } else { east }
}

// The great-circle angle between two pixels in these rows, by the haversine formula.
pub fn Grid.arc(self, from_row: Int, to_row: Int, columns_apart: Int) -> F64 {
  north = @latitude(from_row)
  south = @latitude(to_row)
  across = haversine(F64(columns_apart) * @pixel_angle())
  2.0 * min(haversine(north - south) + north.cos() * south.cos() * across, 1.0).sqrt().asin()
}

fn haversine(angle: F64) -> F64 { (angle / 2.0).sin().powi(2) }

pub fn Grid.angle_between(self, from: Pixel, to: Pixel) -> F64 {
  require @has(from), @has(to)

  @arc(from.row, to.row, @columns_east(from.column, to.column).abs())
}
