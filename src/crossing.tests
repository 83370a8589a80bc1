import math { tau }
import random
import ./grid { every_pixel, latitude_of, longitude_of }
import ./worlds { lake_country }

fn at(row: u16, column: u16) -> Pixel { Pixel { row, column } }

// In radians, which may be a little past a pole or the map's edge.
fn pixel_at(grid: Grid, latitude: F64, longitude: F64) -> Pixel {
  row = ((pi / 2.0 - latitude) / grid.pixel_angle()).to_int_clamped(0, grid.height() - 1)
  column = ((longitude + pi).floor_mod(tau) / grid.pixel_angle()).to_int_clamped(0, grid.width - 1)
  at(u16(row), u16(column))
}

// Adds points up to `to`, close enough together to skip no pixel, even a thin one by a pole.
fn walk(edit points: List<Direction>, from: Direction, to: Direction) {
  turn = (longitude_of(to) - longitude_of(from)).abs()
  if max((latitude_of(to) - latitude_of(from)).abs(), min(turn, tau - turn)) < 0.004 {
    points.push(to)
    return
  }

  middle = from.mix(to, 0.5)
  walk(edit points, from, middle)
  walk(edit points, middle, to)
}

// Walks along the chord between the two centers, and notes each pixel within `slack` radians.
fn pixels_on_the_way(grid: Grid, from: Pixel, to: Pixel, slack: F64) -> Set<Pixel> {
  var points = List<Direction>(), pixels = Set<Pixel>()
  for step in 0..=2000 {
    next = grid.center(from).mix(grid.center(to), F64(step) / 2000.0)
    last = points.last() else next
    walk(edit points, last, next)
  }

  for point in points {
    for north in [-slack, slack] {
      for east in [-slack, slack] {
        pixels.add(pixel_at(grid, latitude_of(point) + north, longitude_of(point) + east))
      }
    }
  }

  pixels
}

test "a lake blocks just the arcs that touch it" {
  grid = Grid(12)
  everywhere = every_pixel(grid)
  from = at(u16(each(0..6)), 1)
  for to in everywhere {
    if to.column == 7 { continue }  // Crossing a pole has its own test.
    touched = pixels_on_the_way(grid, from, to, 0.0)
    near = pixels_on_the_way(grid, from, to, 0.004)
    for lake in everywhere {
      land = Land.select(grid, pixel => pixel != lake)
      is_dry = is_dry_between(land, from, to)
      if touched.has(lake) { expect not is_dry }
      if not near.has(lake) { expect is_dry }
      expect is_dry_between(land, to, from) == is_dry
    }
  }
}

test "the city can't slip between seas that meet at a corner" {
  land = Land.from_drawing(Grid(4), "#.##\n.###")
  expect not is_dry_between(land, at(0, 0), at(1, 1))
}

test "the way across the edge doesn't cross the middle of the map" {
  land = Land.from_drawing(Grid(8), "##....##")
  expect is_dry_between(land, at(1, 1), at(2, 6))
  expect not is_dry_between(Land.from_drawing(Grid(8), "#######."), at(1, 1), at(2, 6))
}

test "the way to the opposite meridian is over the nearer pole, which has to be dry" {
  land = Land.from_drawing(Grid(8), "########\n#.#.#.#.\n#.#.#.#.\n#######.")
  expect is_dry_between(land, at(1, 0), at(1, 4))
  expect is_dry_between(land, at(2, 0), at(0, 4))
  expect not is_dry_between(land, at(2, 0), at(2, 4))

  moat = Land.from_drawing(Grid(8), "########\n.#######\n########\n########")
  expect not is_dry_between(moat, at(2, 0), at(0, 4))
  expect not is_dry_between(moat, at(0, 4), at(2, 0))
}

test "on any grid, a lake blocks just the arcs that touch it" (seed: Int) {
  var rng = random.new(seed)
  grid = Grid(2 * rng.between(2, 30))
  everywhere = every_pixel(grid)
  from = everywhere[rng.below(everywhere.size)]
  to = everywhere[rng.below(everywhere.size)]

  // Going over a pole touches all of its row. Between opposite points, the pole is the north one.
  is_over_pole = 2 * (Int(from.column) - to.column).abs() == grid.width
  polar_row = if Int(from.row) + to.row < grid.height() { 0 } else { grid.height() - 1 }
  polar_way = Set.of(everywhere.filter(pixel => {
    pixel.row == polar_row or [from, to].any(end => {
      pixel.column == end.column and (pixel.row - polar_row).abs() <= (end.row - polar_row).abs()
    })
  }))

  touched = if is_over_pole { polar_way } else { pixels_on_the_way(grid, from, to, 0.0) }
  near = if is_over_pole { polar_way } else { pixels_on_the_way(grid, from, to, 0.004) }
  expect is_dry_between(Land.select(grid, pixel => near.has(pixel)), from, to)
  for lake in touched {
    expect not is_dry_between(Land.select(grid, pixel => pixel != lake), from, to)
  }
}

test "an arc that passes close by a pole needs only the pixels on its way" {
  grid = Grid(each(58, 60))
  from = at(u16(each(0, 1, 14, 28)), 0)
  for row in 0..grid.height() {
    to = at(u16(row), u16(grid.width / 2 - 1))
    near = pixels_on_the_way(grid, from, to, 0.004)
    expect is_dry_between(Land.select(grid, pixel => near.has(pixel)), from, to)
  }
}

test "the halfway point is half of a move's length from each end" {
  grid = Grid(each(4, 10, 12))
  everywhere = every_pixel(grid)
  for from in everywhere {
    for to in everywhere {
      middle = halfway(grid, from, to)
      chord = 2.0 * (grid.angle_between(from, to) / 4.0).sin()
      expect middle.length().is_near(1.0, 1e-12)
      expect [from, to].all(end => (middle - grid.center(end)).length().is_near(chord, 1e-7))
    }
  }
}

test "between opposite points, the halfway point is on the way over the north pole" {
  (from, to) = each((at(0, 1), at(3, 5)), (at(3, 5), at(0, 1)))
  expect (halfway(Grid(8), from, to) - Grid(8).center(at(1, 5))).length() < 1e-12
}

// Works out the arc's latitude at each column's edge, and looks at each pixel in between.
fn is_dry_by_latitudes(land: Land, from: Pixel, to: Pixel) -> Bool {
  grid = land.grid
  east = grid.columns_east(to.column, from.column)
  span = F64(east.abs()) * grid.pixel_angle()
  a = grid.latitude(to.row).tan()
  b = (grid.latitude(from.row).tan() - a * span.cos()) / span.sin()
  var entry = grid.latitude(to.row), was_rising = b > 0.0
  for crossed in 0..=east.abs() {
    x = min((F64(crossed) + 0.5) * grid.pixel_angle(), span)
    exit = (a * x.cos() + b * x.sin()).atan()
    is_rising = b * x.cos() - a * x.sin() > 0.0
    north = if was_rising and not is_rising { a.hypot(b).atan() } else { max(entry, exit) }
    south = if is_rising and not was_rising { -a.hypot(b).atan() } else { min(entry, exit) }
    column = u16((to.column + east.sign() * crossed).floor_mod(grid.width))
    for row in pixel_at(grid, north + 1e-9, 0.0).row..=pixel_at(grid, south - 1e-9, 0.0).row {
      if not land.has(at(row, column)) { return false }
    }

    entry = exit
    was_rising = is_rising
  }

  true
}

test "among many lakes, going by tangents finds the same water as going by latitudes" (seed: Int) {
  var rng = random.new(seed)
  grid = Grid(2 * rng.between(2, 40))
  wetness = 0.3 * rng.float().powi(2)
  land = lake_country(edit rng, grid, wetness)
  everywhere = every_pixel(grid)
  to = everywhere[rng.below(everywhere.size)]
  for from in everywhere {
    if (Int(from.column) - to.column) % (grid.width / 2) == 0 { continue }  // on a meridian
    expect is_dry_between(land, from, to) == is_dry_by_latitudes(land, from, to)
  }
}

test "the steepest arcs on the widest map have slopes" {
  grid = Grid(65_534)
  (last_row, half) = (u16(grid.height() - 1), u16(grid.width / 2))
  from = each(at(last_row, 1), at(0, half - 1))
  expect slope_back(grid, from, at(0, 0)) is some(slope) and 4e8 < slope.abs() < 5e8
}
