import ./grid { every_pixel }
import ./region { Region }
import ./worlds { random_world, upright_world }

test "a move is within the speed just if its length is" (seed: Int) {
  world = random_world(seed)
  journey = Journey { ..world, speed: world.speed * each(0.0, 1.0, 5.0) }
  grid = journey.land.grid
  for from in Region.select(grid, pixel => pixel.column == 1).pixels() {
    for to in every_pixel(grid) {
      (here, there) = (grid.center(from), grid.center(to))
      km = journey.radius * here.cross(there).length().atan2(here.dot(there))
      expect journey.is_within_speed(from, to) == (km <= journey.speed * 24.0)
    }
  }
}

test "the speed's limit is sharp, even across the map's edge or over a pole" {
  (from, to, degrees) = each(
    (Pixel { row: 17, column: 3 }, Pixel { row: 18, column: 3 }, 5.0),
    (Pixel { row: 0, column: 71 }, Pixel { row: 1, column: 35 }, 10.0),
    (Pixel { row: 35, column: 0 }, Pixel { row: 35, column: 36 }, 5.0),
    (Pixel { row: 17, column: 71 }, Pixel { row: 17, column: 0 }, 4.995_238_09),
    (Pixel { row: 17, column: 0 }, Pixel { row: 18, column: 36 }, 180.0),
  )
  needed = 6371.0 * degrees.to_radians() / 10.0
  expect upright_world("#", needed * 1.000_001).can_move(from, to)
  expect not upright_world("#", needed * 0.999_999).can_move(from, to)
}

test "a route that breaks any rule isn't allowed" {
  route = [Pixel { row: 17, column: 54 }, Pixel { row: 17, column: 53 }]
  claim upright_world("#", 55.6).allows(route)
  claim not upright_world("#", 55.5).allows(route)
  claim not upright_world(".", 55.6).allows(route[..1])
  claim not upright_world("#", 55.6).allows(route[1..])
  claim not Journey { ..upright_world("#", 55.6), side: :dawn }.allows(route)

  elsewhere = Pixel { row: 18, column: 54 }
  claim Journey { ..upright_world("#", 55.6), start: route[0] }.allows(route)
  claim not Journey { ..upright_world("#", 55.6), start: elsewhere }.allows(route)

  southward = [Pixel { row: 10, column: 54 }, Pixel { row: 25, column: 53 }]
  claim upright_world("#", 1000.0).allows(southward)
  claim not upright_world("#\n.\n#", 1000.0).allows(southward)
}
