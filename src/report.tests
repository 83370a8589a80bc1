import ./route { plan }
import ./worlds { belt, upright_world }

test "numbers lose only the zeros after the point" {
  expect [100.0, 1.5, -0.001].map(value => number(value, 2)) == ["100", "1.5", "0"]
  expect number(100.0, 0) == "100"
}

test "a date has its year and season" {
  expect date(Journey { ..upright_world("#", 1.0), duration: 400.0 }, 144)
    == "day 400 (year 2, northern summer)"
}

test "very short steps have different dates" {
  journey = Journey { ..upright_world("#", 1.0), duration: 0.144 }
  expect date(journey, 3).starts_with("day 0.003 ")
}

test "a place has its hemispheres" {
  expect place(Grid(72), Pixel { row: 0, column: 0 }) == "87.5°N 177.5°W"
  expect place(Grid(72), Pixel { row: 18, column: 36 }) == "2.5°S 2.5°E"
}

test "a city that stands still through steps of a whole day gets a caution" {
  outcome = plan(Journey { ..upright_world(belt("#"), 0.0), steps: 2 })
  expect outcome.fatal_step() is none and summary(outcome).contains("Try a shorter --step.")
}

test "a city that may have been caught by rounding gets a caution" {
  expect summary(plan(upright_world(belt("#"), 55.5))).contains("Try a larger --width.")
  expect cautions(plan(upright_world(belt("#"), 55.6))).is_empty()
}
