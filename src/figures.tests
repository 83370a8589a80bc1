import random
import ./planet { Season }
import ./worlds { upright_world }

test "numbers lose only the zeros after the point" {
  expect [100.0, 1.5, -0.001].map(value => number(value, 2)) == ["100", "1.5", "0"]
  expect number(100.0, 0) == "100"
}

test "a date has its year and season" {
  expect date(Journey { ..upright_world("#", 1.0), duration: 400.0 }, 144)
    == "day 400 (year 2, northern summer)"
}

test "very short steps have different dates" {
  journey = Journey { ..upright_world("#", 1.0), duration: 0.144 }
  expect date(journey, 3).starts_with("day 0.003 ")
}

test "a place has its hemispheres" {
  expect place(Grid(72), Pixel { row: 0, column: 0 }) == "87.5°N 177.5°W"
  expect place(Grid(72), Pixel { row: 18, column: 36 }) == "2.5°S 2.5°E"
}

test "three whole years end at the start of the fourth" {
  var journey = Journey { ..upright_world("#", 1.0), duration: 1095.7266 }
  journey.planet.year = 365.2422
  expect date(journey, 144) == "day 1095.73 (year 4, northern spring)"
}

test "on a round orbit, each season begins just on its quarter of the year" (seed: Int) {
  var rng = random.new(seed)
  (thousandths, years) = (rng.between(1, 1_000_000), rng.between(1, 50))
  var journey = Journey {
    ..upright_world("#", 1.0),
    duration: F64(years * thousandths) / 1000.0,
    steps: u32(4 * years),
  }

  journey.planet.year = F64(thousandths) / 1000.0
  journey.planet.perihelion = F64(rng.below(361))
  earlier = Journey { ..journey, duration: journey.duration * (1.0 - 1e-12) }
  for step in 1..=4 * years {
    expect date(journey, step).ends_with(year_and_season(step))
    expect date(earlier, step).ends_with(year_and_season(step - 1))
  }
}

fn year_and_season(quarters: Int) -> Text {
  "(year {quarters / 4 + 1}, northern {Season.all[quarters % 4].name})"
}
