import random
import ./region { Region }
import ./worlds { lake_country }

fn in_sight(land: Land, to: Pixel) -> List<Pixel> {
  sight = Sight(land, to, land.grid.width / 2)
  Region
    .select(land.grid, from => {
      land.grid.columns_east(from.column, to.column).abs() <= sight.depth
        and sight.has(land.grid, from, to)
    })
    .pixels()
}

test "nothing is in sight past seas that run from pole to pole" {
  land = Land.from_drawing(Grid(48), "###########.###########.")
  seen = in_sight(land, Pixel { row: u16(each(0, 1, 12, 23)), column: u16(each(0, 10, 21)) })
  expect seen.all(from => from.column < 24 or not land.has(from))
}

test "among lakes, every dry move is in sight, and few others are" {
  var wet = 0, wet_in_sight = 0
  for seed in 0..100 {
    var rng = random.new(seed)
    grid = Grid(2 * rng.between(2, 40))
    wetness = 0.3 * rng.float().powi(2)
    land = lake_country(edit rng, grid, wetness)
    places = Region.select(grid, pixel => land.has(pixel)).pixels()
    to = places[rng.below(places.size)]
    seen = Set.of(in_sight(land, to))
    for from in places {
      if is_dry_between(land, from, to) {
        expect seen.has(from)
      } else {
        wet += 1
        if seen.has(from) { wet_in_sight += 1 }
      }
    }
  }

  expect 10 * wet_in_sight < wet
}
