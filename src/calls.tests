import random
import ./grid { every_pixel }
import ./worlds { random_world, upright_world }

fn anytime_at(pixel: Pixel, rest: Size) -> Call {
  Call { name: "Gate", pixel, earliest: 0, latest: 144, rest }
}

test "a call is open while dusk covers its whole rest, within the duration" {
  (journey, pixel) = (upright_world("#", 0.0), Pixel { row: 17, column: 55 })
  expect anytime_at(pixel, 0).openings(journey, 145) == Set.of([0, 71, 72, 143, 144])
  expect anytime_at(pixel, 1).openings(journey, 145) == Set.of([71, 143])
  expect anytime_at(pixel, 2).openings(journey, 145).is_empty()
  expect anytime_at(pixel, 0).openings(upright_world(".", 0.0), 145).is_empty()
}

test "past the horizon, only a first opening is looked for" {
  journey = Journey { ..upright_world("#", 0.0), duration: 1.5e9, steps: 3_600_000_000 }
  call = Call { ..anytime_at(Pixel { row: 17, column: 55 }, 1), latest: 3_600_000_000 }
  expect call.openings(journey, 2) == Set.of([71])
}

test "the openings are the same as from trying each step of each stay" (seed: Int) {
  var rng = random.new(seed)
  journey = random_world(seed)
  for pixel in every_pixel(journey.land.grid) {
    call = Call {
      name: "",
      pixel,
      earliest: rng.below(6),
      latest: rng.below(11),
      rest: rng.below(4),
    }

    var expected = Set<Int>()
    for arrival in call.earliest..=min(call.latest, 10 - call.rest) {
      skies = List.filled_by(call.rest + 1, waited => journey.sky(arrival + waited))
      if skies.all(sky => journey.can_stand(sky, pixel)) { expected.add(arrival) }
    }

    expect call.openings(journey, 11) == expected
  }
}

test "a route that's off a call's place, dates or order doesn't keep it" {
  (gate, mine) = (Pixel { row: 1, column: 1 }, Pixel { row: 1, column: 2 })
  route = [gate, gate, gate, mine]
  calls = [anytime_at(gate, 1), anytime_at(gate, 0)]
  claim keeps(route, calls, [:made(0), :made(2)])
  claim keeps(route, calls, [:missed(:crowded_out), :made(0)])
  claim not keeps(route, calls, [:made(0), :made(1)])
  claim not keeps(route, calls, [:made(1), :made(0)])
  claim not keeps(route, calls, [:made(2)])
  claim not keeps(route, [anytime_at(mine, 1)], [:made(3)])

  dated = [Call { ..calls[1], earliest: 1, latest: 1 }]
  claim not keeps(route, dated, [:made(0)]) and not keeps(route, dated, [:made(2)])
}
