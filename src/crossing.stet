// Whether the shortest way over the globe between two pixels' centers stays on land. This follows
// the arc through each column, since samples along it could miss a corner or a thin polar pixel.
import math { pi }
import ./grid { Direction, Grid, Pixel, direction }
import ./land { Land }

// An arc that comes this close to a pixel, in radians, touches it. So rounding can't let the city
// slip between two seas that meet at a corner.
const margin = 1e-9

fn is_column_dry(land: Land, column: u16, south: F64, north: F64) -> Bool {
  for row in land.grid.row_at(north + margin)..=land.grid.row_at(south - margin) {
    if not land.has(Pixel { row, column }) { return false }
  }

  true
}

// For pixels on opposite meridians. Every pixel in the first or last row touches the pole.
fn is_dry_over_pole(land: Land, from: Pixel, to: Pixel) -> Bool {
  height = land.grid.height()
  polar_row = u16(if Int(from.row) + to.row < height { 0 } else { height - 1 })
  for column in 0..land.grid.width {
    if not land.has(Pixel { row: polar_row, column: u16(column) }) { return false }
  }

  pole = land.grid.latitude(polar_row)
  [from, to].all(end => {
    latitude = land.grid.latitude(end.row)
    is_column_dry(land, end.column, min(latitude, pole), max(latitude, pole))
  })
}

pub fn is_dry_between(land: Land, from: Pixel, to: Pixel) -> Bool {
  require land.grid.has(from), land.grid.has(to)

  // This works back from `to`, since the water that cuts a place off is usually close to it.
  grid = land.grid
  east = grid.columns_east(to.column, from.column)
  if 2 * east.abs() == grid.width { return is_dry_over_pole(land, from, to) }

  (start, end) = (grid.latitude(to.row), grid.latitude(from.row))
  if east == 0 {
    return is_column_dry(land, to.column, min(start, end), max(start, end))
  }

  // After x radians of longitude, a great circle has tan(latitude) = a cos x + b sin x.
  span = F64(east.abs()) * grid.pixel_angle()
  a = start.tan()
  b = (end.tan() - a * span.cos()) / span.sin()
  var entry = start, was_rising = b > 0.0
  for crossed in 0..=east.abs() {
    x = min((F64(crossed) + 0.5) * grid.pixel_angle(), span)
    (sin, cos) = (x.sin(), x.cos())
    exit = (a * cos + b * sin).atan()
    is_rising = b * cos - a * sin > 0.0

    // In the column where the arc turns, it goes beyond both its entry and its exit.
    north = if was_rising and not is_rising { a.hypot(b).atan() } else { max(entry, exit) }
    south = if is_rising and not was_rising { -a.hypot(b).atan() } else { min(entry, exit) }
    column = (to.column + east.sign() * crossed).floor_mod(grid.width)
    if not is_column_dry(land, u16(column), south, north) { return false }

    entry = exit
    was_rising = is_rising
  }

  true
}

// The middle of the arc that `is_dry_between` follows.
pub fn halfway(grid: Grid, from: Pixel, to: Pixel) -> Direction {
  // Between opposite points, it sets out north, and its middle is a quarter turn along.
  is_over_pole = 2 * grid.columns_east(from.column, to.column).abs() == grid.width
  if is_over_pole and Int(from.row) + to.row == grid.height() - 1 {
    return direction(grid.latitude(from.row) + pi / 2.0, grid.longitude(from.column))
  }

  sum = grid.center(from) + grid.center(to)
  sum.scale(1.0 / sum.length())
}
