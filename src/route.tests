import ./worlds { belt, random_calls, random_world, two_sided_world, upright_world }

test "a route is on land, in the band and within the speed, and starts where it was told to" {
  for seed in 0..400 {
    journey = random_world(seed)
    grid = journey.land.grid
    outcome = plan(journey)
    if journey.start is some(start) { expect outcome.route[0] == start }
    for step, pixel in outcome.route {
      here = grid.center(pixel)
      sun = journey.planet.sun(F64(step))
      expect journey.land.has(pixel) and outcome.reachable[step].has(pixel)
      expect journey.band.low <= 90.0 - sun.dot(here).acos().to_degrees() <= journey.band.high
      if step == 0 { continue }

      chord = (here - grid.center(outcome.route[step - 1])).length()
      expect journey.radius * 2.0 * min(chord / 2.0, 1.0).asin() <= journey.speed * 24.0
    }
  }
}

test "a route around the equator crosses the map's edge one pixel at a time" {
  outcome = plan(upright_world(belt("#"), 55.6))
  expect outcome.fatal_step() is none
  columns = outcome.route.map(pixel => Int(pixel.column))
  var crossings = 0
  for step in 1..columns.size {
    expect (columns[step - 1] - columns[step]).floor_mod(72) <= 1
    if columns[step] > columns[step - 1] { crossings += 1 }
  }

  expect crossings == 2
}

test "when all routes end, the one that lasts longest is kept" {
  outcome = plan(upright_world(belt("{"#".repeat(36)}.{"#".repeat(35)}"), 60.0))
  expect outcome.fatal_step() == 19
  expect outcome.route[18].column == 37
  expect plan(upright_world(".", 60.0)).fatal_step() == 0
}

test "a route makes its calls in order, by fair moves, and lasts as long as without them" (
  seed: Int,
) {
  journey = each(random_world(seed), two_sided_world(seed))
  (outcome, plain) = (plan(journey, random_calls(seed, journey)), plan(journey))
  route = outcome.route
  expect route.size == plain.route.size and outcome.reachable == plain.reachable
  for step, pixel in route {
    expect plain.reachable[step].has(pixel)
    expect step == 0 or journey.can_move(route[step - 1], pixel)
  }

  var free_from = 0
  for index, call in outcome.calls {
    :made(arrival) = outcome.fates[index] else continue
    expect max(free_from, call.earliest) <= arrival <= call.latest
    free_from = arrival + call.rest + 1
    expect route[arrival..free_from].all(pixel => pixel == call.pixel)
  }

  if free_from == 0 { expect route == plain.route }
}
