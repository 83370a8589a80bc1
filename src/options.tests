import ./grid { Pixel }

// The sun moves 3° a day, and a pixel is 556 km.
fn upright() -> Options {
  Options {
    tilt: 0.0,
    eccentricity: 0.0,
    width: 72,
    seas: none,
    start: none,
    duration: none,
    step: none,
    out: none,
  }
}

test "the step suits the sun, or a fast city" {
  expect Options { ..upright(), duration: 99.0 }.journey(none).steps == 50
  expect Options { ..upright(), duration: 99.0, speed: 0.0 }.journey(none).steps == 50
  fast = Options { ..upright(), speed: 1000.0 }.journey(none)
  expect 11.9 < fast.step_km() / fast.pixel_km() <= 12.0
}

test "a step that's given is shortened to divide the duration" {
  journey = Options { ..upright(), step: 100.0 }.journey(none)
  expect journey.steps == 4 and journey.time(4) == 360.0
  expect Options { ..upright(), step: 1000.0 }.journey(none).steps == 1
}

test "times that can't be worked out are refused" {
  expect Options { ..upright(), step: 1e-9 }.journey(none) fails Refusal.too_many_steps
  expect Options { ..upright(), day: 1e-20, step: 1.0 }.journey(none) fails Refusal.too_many_turns
}

test "the start has to be a place where the city can stand" {
  at_dusk = Options { ..upright(), start: (1.0, 96.0) }
  expect at_dusk.journey("#").start == Pixel { row: 17, column: 55 }
  expect at_dusk.journey(".") fails Refusal.start_at_sea
  expect Options { ..at_dusk, side: :dawn }.journey("#") fails Refusal.start_on_other_side
  expect Options { ..at_dusk, start: (0.0, 0.0) }.journey("#") fails Refusal.start_in_day
  expect Options { ..at_dusk, start: (0.0, 180.0) }.journey("#") fails Refusal.start_in_night
}
