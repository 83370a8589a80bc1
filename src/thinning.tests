import random
import ./calls { Call }
import ./grid { Grid, Pixel }
import ./journey { Journey }
import ./land { Land }
import ./light { Band }
import ./planet { Planet }
import ./route { plan }
import ./worlds { belt, upright_world }

// All of this planet is in twilight, so the city lasts for every step.
fn lasting(duration: Positive, steps: Int) -> Outcome {
  plan(Journey {
    ..upright_world("#", 0.0),
    planet: Planet { tilt: 0.0, day: duration, year: duration, eccentricity: 0.0, perihelion: 0.0 },
    land: Land.from_drawing(Grid(4), "#"),
    band: Band(-90.0, 90.0),
    side: :either,
    duration,
    steps: u32(steps),
  })
}

test "the first step on or after each multiple is kept, and so is the last" {
  expect kept_steps(lasting(24.0, 24), 7.0) == [0, 7, 14, 21, 24]
  expect kept_steps(lasting(20.0, 20), 2.5) == [0, 3, 5, 8, 10, 13, 15, 18, 20]
  expect kept_steps(lasting(0.7, 7), 0.2) == [0, 2, 4, 6, 7]
}

test "every step is kept once, unless the interval is longer than a step" {
  interval: Positive? = each(none, 1e-100, 1e-9, 0.4, 1.0)
  expect kept_steps(lasting(each(4.0, 1e100), 4), interval) == [0, 1, 2, 3, 4]
}

test "an interval that's as long as the route keeps just its ends" {
  expect kept_steps(lasting(each(1e-100, 24.0), 24), each(24.0, 100.0, 1e100)) == [0, 24]
}

test "a route that ends early keeps its last step, if it has one" {
  (low, kept): (F64, List<Int>) = each((-20.0, [0, 2, 3]), (-15.0, [0, 2]), (-5.0, [0]), (-1.0, []))
  outcome = plan(Journey { ..upright_world(belt("#"), 0.0), band: Band(low, 0.0) })
  expect kept_steps(outcome, outcome.journey.time(2)) == kept
}

test "the steps are those from visiting each multiple in exact arithmetic" (seed: Int) {
  var rng = random.new(seed)

  // These are in billionths of a day, so that they're exact. Their common unit makes for many ties,
  // even where a step is no whole number of them.
  (unit, steps) = (1_000_000 * rng.between(1, 5000), rng.between(1, 120))
  duration = unit * each(steps, rng.between(1, 360))
  interval = unit * rng.between(1, 30) + each(-1, 0, 1)

  var expected = List<Int>()
  for multiple in 0..=duration / interval {
    expected.push_unique((multiple * interval * steps).ceil_div(duration))
  }

  expected.push_unique(steps)
  expect kept_steps(lasting(F64(duration) / 1e9, steps), F64(interval) / 1e9) == expected
}

test "a call that's made keeps each step of its stay, and one that's missed keeps none" {
  gate = Call { name: "Gate", pixel: Pixel { row: 0, column: 0 }, earliest: 2, latest: 24, rest: 0 }
  calls = [gate, Call { ..gate, earliest: 6, rest: 3 }, Call { ..gate, earliest: 4, latest: 4 }]
  outcome = plan(lasting(24.0, 24).journey, calls)
  expect outcome.fates == [:made(2), :made(6), :missed(:crowded_out)]
  expect kept_steps(outcome, 7.0) == [0, 2, 6, 7, 8, 9, 14, 21, 24]
}
