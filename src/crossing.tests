import ./grid { Grid, latitude_of, longitude_of }
import ./region { Region }

fn at(row: u16, column: u16) -> Pixel { Pixel { row, column } }

// Walks along the chord between the two centers, and notes each pixel within `slack` radians.
fn pixels_on_the_way(grid: Grid, from: Pixel, to: Pixel, slack: F64) -> Set<Pixel> {
  var pixels = Set<Pixel>()
  for step in 0..=2000 {
    point = grid.center(from).mix(grid.center(to), F64(step) / 2000.0)
    for north in [-slack, slack] {
      for east in [-slack, slack] {
        pixels.add(grid.pixel_at(latitude_of(point) + north, longitude_of(point) + east))
      }
    }
  }

  pixels
}

test "a lake blocks just the arcs that touch it" {
  grid = Grid(12)
  everywhere = Region.select(grid, _ => true).pixels()
  from = at(u16(each(0..6)), 1)
  for to in everywhere {
    if to.column == 7 { continue }  // Crossing a pole has its own test.
    touched = pixels_on_the_way(grid, from, to, 0.0)
    near = pixels_on_the_way(grid, from, to, 0.004)
    for lake in everywhere {
      land = Land.select(grid, pixel => pixel != lake)
      is_dry = is_dry_between(land, from, to)
      if touched.has(lake) { expect not is_dry }
      if not near.has(lake) { expect is_dry }
      expect is_dry_between(land, to, from) == is_dry
    }
  }
}

test "the city can't slip between seas that meet at a corner" {
  land = Land.from_drawing(Grid(4), "#.##\n.###")
  expect not is_dry_between(land, at(0, 0), at(1, 1))
}

test "the way across the edge doesn't cross the middle of the map" {
  land = Land.from_drawing(Grid(8), "##....##")
  expect is_dry_between(land, at(1, 1), at(2, 6))
  expect not is_dry_between(Land.from_drawing(Grid(8), "#######."), at(1, 1), at(2, 6))
}

test "the way to the opposite meridian is over the nearer pole, which has to be dry" {
  land = Land.from_drawing(Grid(8), "########\n#.#.#.#.\n#.#.#.#.\n#######.")
  expect is_dry_between(land, at(1, 0), at(1, 4))
  expect is_dry_between(land, at(2, 0), at(0, 4))
  expect not is_dry_between(land, at(2, 0), at(2, 4))

  moat = Land.from_drawing(Grid(8), "########\n.#######\n########\n########")
  expect not is_dry_between(moat, at(2, 0), at(0, 4))
  expect not is_dry_between(moat, at(0, 4), at(2, 0))
}
