import random
import ./grid { Pixel, direction }
import ./worlds { place_by_an_edge }

// The sun moves 3° a day, and a pixel is 556 km.
fn upright() -> Options {
  Options {
    tilt: 0.0,
    eccentricity: 0.0,
    width: 72,
    seas: none,
    start: none,
    calls: none,
    duration: none,
    step: none,
    interval: none,
    out: none,
  }
}

// The share of its speed that the city can lose to whole pixels is √2 over this.
fn pixels_in_a_move(options: Options, grid: Grid, duration: Positive) -> F64 {
  step_km = options.speed * 24.0 * duration / F64(options.step_count(grid, duration))
  step_km / (options.radius * grid.pixel_angle())
}

test "the step suits the sun, or a fast city" {
  expect Options { ..upright(), duration: 99.0 }.journey(none).steps == 50
  expect Options { ..upright(), duration: 99.0, speed: 0.0 }.journey(none).steps == 50
  fast = Options { ..upright(), speed: 1000.0 }.journey(none)
  expect 11.9 < fast.step_km() / fast.pixel_km() <= 12.0
}

test "four times the width at least doubles the pixels in a move, in steps no longer" (seed: Int) {
  var rng = random.new(seed)
  options = Options {
    ..upright(),
    tilt: 180.0 * rng.float(),
    day: 1e4.pow(rng.float()),
    eccentricity: 0.8 * rng.float(),
    radius: 100.0 * 1e3.pow(rng.float()),
    speed: 0.1 * 1e4.pow(rng.float()),
    band: (-1.0 - 30.0 * rng.float(), 0.0),
  }

  duration = 0.1 * 1e4.pow(rng.float())
  coarse = Grid(each(720, 2 * rng.between(361, 8190), 16_382))
  fine = Grid(4 * coarse.width)
  expect pixels_in_a_move(options, fine, duration)
    >= 2.0 * pixels_in_a_move(options, coarse, duration)
  expect options.step_count(fine, duration) >= options.step_count(coarse, duration)
}

test "a step that's given is shortened to divide the duration" {
  journey = Options { ..upright(), step: 100.0 }.journey(none)
  expect journey.steps == 4 and journey.time(4) == 360.0
  expect Options { ..upright(), step: 1000.0 }.journey(none).steps == 1
}

test "times that can't be worked out are refused" {
  expect Options { ..upright(), step: 1e-9 }.journey(none) fails Refusal.too_many_steps
  expect Options { ..upright(), day: 1e-20, step: 1.0 }.journey(none) fails Refusal.too_many_turns
}

test "the start has to be a place where the city can stand" {
  at_dusk = Options { ..upright(), start: (1.0, 96.0) }
  expect at_dusk.journey("#").start == Pixel { row: 17, column: 55 }
  expect at_dusk.journey(".") fails Refusal.start_at_sea
  expect Options { ..at_dusk, side: :dawn }.journey("#") fails Refusal.start_at_dusk
  expect Options { ..at_dusk, start: (0.0, 0.0) }.journey("#") fails Refusal.start_in_day
  expect Options { ..at_dusk, start: (0.0, 180.0) }.journey("#") fails Refusal.start_in_night
}

test "the start goes to the pixel that exact arithmetic gives, even on an edge" (seed: Int) {
  set_time_limit(120s)
  var rng = random.new(seed)
  var options = Options { ..upright(), seed, sea_percent: 50.0, band: (-90.0, 90.0) }
  options.width = each(4, 6, 14, 50)
  land = options.journey(none).land
  (north, east, pixel) = place_by_an_edge(edit rng, land)
  options.start = (north, east)
  if land.has(pixel) {
    expect options.journey(none).start == pixel
  } else {
    expect options.journey(none) fails Refusal.start_at_sea
  }
}

test "the sun moves at most 10° in a step, however wide the band is" {
  expect Options { ..upright(), duration: 99.0, band: (-60.0, 0.0) }.journey(none).steps == 30
}

test "years count toward the turns that are too many" {
  options = Options { ..upright(), day: 2.0, duration: 1e10, step: 1e10 }
  expect Options { ..options, year: 2.0 }.journey(none).steps == 1
  expect Options { ..options, year: 1.99 }.journey(none) fails Refusal.too_many_turns
}

test "without a drawing, the seas come from the seed and the percentage" {
  (seed, sea_percent) = each((1, 35.0), (7, 35.0), (7, 60.0))
  land = Options { ..upright(), seed, sea_percent }.journey(none).land
  expect land == Land.invent(Grid(72), seed, sea_percent)
}

test "whatever a refused start is told about the sun is true" (seed: Int) {
  var rng = random.new(seed)
  east = each(-177.5, -97.5, 2.5, 97.5)
  options = Options {
    ..upright(),
    tilt: 180.0 * rng.float(),
    day: 10.0 * 1e4.pow(rng.float()),
    eccentricity: 0.8 * rng.float(),
    perihelion: 360.0 * rng.float(),
    side: each(:dusk, :dawn),
    start: (2.5, east),
  }

  _ = options.journey("#") catch Refusal(refusal) {
    height = sun_height(options, east, 0.0)
    facts = [
      ("in daylight", height > options.band.1),
      ("in the night", height < options.band.0),
      ("sun is rising", is_rising(options, east)),
      ("sun isn't rising", not is_rising(options, east)),
      ("sunset at 90°E", not is_rising(options, 90.0)),
      (
        "horizon at 90°E and 90°W",
        [90.0, -90.0].all(at => sun_height(options, at, 0.0).abs() < 1e-9),
      ),
    ]
    said = facts.filter(((words, _)) => refusal.message.contains(words))
    expect not said.is_empty() and said.all(((_, is_true)) => is_true)
  }
}

test "each refusal that speaks of the sun says that it goes by the pixel's center" {
  message = each(Refusal.all).message
  expect message.contains("goes by the center of the start's pixel")
    == (message.starts_with("--start") and message.contains("sun"))
}

// In degrees, at 2.5°N.
fn sun_height(options: Options, east: F64, time: F64) -> F64 {
  light.Sky(options.planet(), time).sun_height(direction(2.5.to_radians(), east.to_radians()))
}

fn is_rising(options: Options, east: F64) -> Bool {
  sun_height(options, east, 1e-4) > sun_height(options, east, -1e-4)
}

test "a step that already divides the duration is kept" {
  expect Options { ..upright(), duration: 2.1, step: 0.7 }.journey(none).steps == 3
}

test "the steps are the fewest that are no longer than the one that's given" (seed: Int) {
  // Both times are in thousandths of a day, so that the right count is exact.
  var rng = random.new(seed)
  step = rng.between(2, 100_000)
  duration = step * rng.between(1, 100_000) + each(-1, 0, 1)
  options = Options { ..upright(), duration: F64(duration) / 1000.0, step: F64(step) / 1000.0 }
  expect options.journey("#").steps == duration.ceil_div(step)
}
