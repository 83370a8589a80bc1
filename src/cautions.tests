import random
import ./grid { Direction, Pixel, direction }
import ./journey { Journey }
import ./land { Land }
import ./report { summary, verdict }
import ./route { plan }
import ./worlds { belt, random_calls, random_world, upright_world }

test "a city that stands still through steps of a whole day gets a caution" {
  outcome = plan(Journey { ..upright_world(belt("#"), 0.0), steps: 2 })
  expect outcome.fatal_step() is none and summary(outcome).contains("Try a shorter --step.")
}

test "a city that may have been caught by rounding gets a caution" {
  expect summary(plan(upright_world(belt("#"), 55.5))).contains("Try a larger --width.")
  expect lines_for(plan(upright_world(belt("#"), 55.6))).is_empty()
}

// The share of its speed that the summary says the city may have lost, in percent.
fn cautioned_percent(outcome: Outcome) -> Int? {
  text = summary(outcome)
  rest = try text.cut_text("whole pixels may cost the city up to ").1
  rest.cut('%').0.to_int()
}

test "a city that's faster than the twilight, and is left behind, is told the pixels' share" {
  outcome = plan(Journey { ..upright_world(belt("#"), 56.0), steps: 100 })
  expect verdict(outcome).starts_with("All routes end on day")
  expect summary(outcome).contains("whole pixels may cost the city up to 98% of its speed")
}

test "just the moving cities that are left behind are told the pixels' share" (seed: Int) {
  world = random_world(seed)
  journey = Journey { ..world, speed: each(world.speed, 0.0, 5e-324, 1e100) }
  outcome = plan(journey)
  if journey.speed == 0.0 or outcome.fatal_step() is none | some(0) {
    expect cautioned_percent(outcome) is none
    return
  }

  // It's the least whole percent of a move that covers a pixel's diagonal, or else all of it.
  percent = cautioned_percent(outcome) else 0
  diagonal = journey.pixel_km().hypot(journey.pixel_km())
  expect 1 <= percent <= 100
  expect F64(percent - 1) / 100.0 * journey.step_km() < diagonal
  expect F64(percent) / 100.0 * journey.step_km() >= diagonal or percent == 100
}

test "a city outruns the twilight if the caution leaves it the speed to" (steps: u8, lead: u8) {
  twilight_speed = 55.6
  speed = twilight_speed + F64(lead) / 10.0
  outcome = plan(Journey { ..upright_world(belt("#"), speed), steps: u32(steps) + 1 })
  speed_left = speed * F64(100 - (cautioned_percent(outcome) else 0)) / 100.0
  expect outcome.fatal_step() is none or speed_left < twilight_speed
}

// How far outside the band the summary says that the route goes, in degrees.
fn cautioned_degrees(outcome: Outcome) -> Int? {
  text = summary(outcome)
  rest = try text.cut_text(halfway_words).1
  rest.cut_text("°").0.to_int()
}

// Sets out toward `to`, or due north if every way is as good, and goes half of the distance.
fn walk_halfway(from: Direction, to: Direction) -> Direction {
  sine = from.cross(to).length()
  goal = if sine < 1e-9 { direction(90.0.to_radians(), 0.0) } else { to }
  heading = from.cross(goal).cross(from).normalize() else panic("no pixel's center is a pole")
  half = sine.atan2(from.dot(to)) / 2.0
  from.scale(half.cos()) + heading.scale(half.sin())
}

test "just the routes that are over 1° outside the band halfway are told the worst" (seed: Int) {
  world = random_world(seed)
  journey = Journey { ..world, speed: each(world.speed, 0.0, 1e100), steps: each(1, 10, 60) }
  grid = journey.land.grid
  outcome = plan(journey)
  var worst = 0.0
  for step in 1..outcome.route.size {
    place = walk_halfway(grid.center(outcome.route[step - 1]), grid.center(outcome.route[step]))
    sun = journey.planet.sun(journey.duration * (F64(step) - 0.5) / F64(journey.steps))
    height = 90.0 - sun.dot(place).acos().to_degrees()
    worst = max(worst, (height - height.clamp(journey.band.low, journey.band.high)).abs())
  }

  expect cautioned_degrees(outcome) == if worst > 1.0 { worst.round().to_int() } else { none }
}

// The city stands by the pole for one step of a whole day, so the sun is at 2.498° at its noon and
// -2.498° at its midnight.
test "the limit of 1° is sharp, above the band and below it, for a city that stays put" {
  (edge, degrees): (F64, Int?) = each((1.5, none), (1.49, 1), (1.0, 1), (0.99, 2))
  (column, band): (u16, Band) = each((0, Band(-5.0, edge)), (36, Band(-edge, 5.0)))
  journey = Journey {
    ..upright_world("#", 0.0),
    band,
    side: :either,
    start: Pixel { row: 0, column },
    duration: 30.0,
    steps: 1,
  }

  expect cautioned_degrees(plan(journey)) == degrees
}

fn is_called_narrow(outcome: Outcome) -> Bool { summary(outcome).contains("narrower than a pixel") }

test "a belt around the equator is never said to miss the twilight, with no caution" (seed: Int) {
  var rng = random.new(seed)
  width = 0.001 + 7.0 * rng.float()
  low = (180.0 - width) * rng.float() - 90.0
  outcome = plan(Journey { ..upright_world(belt("#"), 0.0), band: Band(low, low + width) })
  if verdict(outcome).contains("no land") { expect is_called_narrow(outcome) }
}

test "a band is called narrow just if all routes end and it's under a pixel as typed" (seed: Int) {
  var rng = random.new(seed)
  world = random_world(seed)

  // These are in billionths of a degree, so that they're exact.
  turn = 360_000_000_000
  width = turn / world.land.grid.width + each(-1, 0, 1)
  low = rng.between(-turn / 4, turn / 4 - width)
  band = Band(F64(low) / 1e9, F64(low + width) / 1e9)
  outcome = plan(Journey { ..world, band, speed: each(world.speed, 0.0, 1e100) })
  expect is_called_narrow(outcome)
    == (outcome.fatal_step() is not none and width * world.land.grid.width < turn)
}

test "on fine maps too, a band of just one pixel isn't narrow, at any height" {
  width = each(720, 3600, 36_000)
  pixel = 36_000 / width  // in hundredths of a degree
  for low in -9000..=9000 - pixel {
    band = Band(F64(low) / 100.0, F64(low + pixel) / 100.0)
    expect not is_narrow(band, width) and is_narrow(band, width - 2)
  }
}

fn is_sun_cautioned(journey: Journey, band: Band) -> Bool {
  summary(plan(Journey { ..journey, band })).contains("the sun can cross the whole band")
}

test "the sun is cautioned just if, at its fastest, it can outrun the band" (seed: Int) {
  // With the ends of the oval at the equinoxes, the sun is fastest at one of those.
  var journey = Journey { ..random_world(seed), duration: 0.1, steps: 2 }
  journey.planet.perihelion = each(0.0, 180.0)
  planet = journey.planet
  var fastest = 0.0
  for time in [0.0, planet.year / 2.0] {
    fastest = max(fastest, (planet.sun(time + 1e-5) - planet.sun(time - 1e-5)).length() / 2e-5)
  }

  degrees = (0.05 * fastest).to_degrees()
  expect is_sun_cautioned(journey, Band(-30.0, -30.0 + 0.999_999 * degrees))
  expect not is_sun_cautioned(journey, Band(-30.0, -30.0 + 1.000_001 * degrees))
}

test "on any orbit, the sun never moves more than the band in a step uncautioned" (seed: Int) {
  journey = Journey { ..random_world(seed), steps: 100 }
  var chord = 0.0
  for step in 1..=100 {
    chord = max(chord, (journey.sky(step).sun - journey.sky(step - 1).sun).length())
  }

  degrees = (2.0 * (chord / 2.0).asin()).to_degrees()
  expect is_sun_cautioned(journey, Band(-90.0, -90.0 + 0.999_999 * degrees))
}

test "rounding never cautions a sun that moves just the band's width" (seed: Int) {
  var rng = random.new(seed)
  (day, tenths, low) = (rng.between(1, 5000), rng.between(1, 900), rng.between(-900, 0))
  var journey = Journey {
    ..upright_world(".", 0.0),
    duration: F64(day * tenths) / 3600.0,
    steps: 1,
  }

  journey.planet.day = F64(day)
  expect not is_sun_cautioned(journey, Band(F64(low) / 10.0, F64(low + tenths) / 10.0))
}

test "a call that's missed for want of speed cautions a moving city that could start" (seed: Int) {
  world = random_world(seed)
  journey = Journey { ..world, speed: each(world.speed, 0.0) }
  outcome = plan(journey, random_calls(seed, journey))
  text = summary(outcome)
  is_slow = ["no route gets there", "all routes end", "doesn't fit", "All routes end"].any(
    words => text.contains(words)
  )
  expect (cautioned_percent(outcome) is not none)
    == (is_slow and journey.speed > 0.0 and not outcome.route.is_empty())
}

test "the steps are cautioned just if a call on land has no steps that suit it" (seed: Int) {
  world = random_world(seed)
  journey = Journey { ..world, speed: each(world.speed, 0.0) }
  calls = random_calls(seed, journey)
  is_lost = calls.any(call => {
    journey.land.has(call.pixel) and call.openings(journey, journey.steps).is_empty()
  })

  expect summary(plan(journey, calls)).contains("whole time steps may cost") == is_lost
}

// Cuts the globe so finely that each piece is in one cell and one pixel, and looks for a piece
// that's land in the drawing and sea on the map.
fn is_any_land_lost(drawing: [Text], land: Land) -> Bool {
  (lines, marks) = (drawing.size, drawing[0].size)
  for y in 0..lines * land.grid.height() {
    for x in 0..marks * land.grid.width {
      is_drawn = drawing[y / land.grid.height()][x / land.grid.width] == '#'
      if is_drawn and not land.has(Pixel { row: u16(y / lines), column: u16(x / marks) }) {
        return true
      }
    }
  }

  false
}

test "lost land is cautioned just if it may have cost the city its life or a call" (seed: Int) {
  var rng = random.new(seed), journey = random_world(seed)
  grid = journey.land.grid
  (lines, marks) =
    each((rng.between(1, 12), rng.between(1, 12)), (grid.height(), 2), (1, 2 * grid.width))
  wetness = 0.4 * rng.float()
  drawing: List<Text> = List.filled_by(lines, _ => {
    List.filled_by(marks, _ => if rng.chance(wetness) { "." } else { "#" }).join("")
  })

  journey.land = Land.from_drawing(grid, drawing.join("\n"))
  journey.start = none
  journey.speed *= each(0.0, 1.0)
  text = summary(plan(journey, each([], random_calls(seed, journey))))
  is_costly = [
    "All routes end",
    "at sea",
    "no route gets there",
    "all routes end",
    "doesn't fit",
  ].any(words => text.contains(words))
  expect text.contains("Caution: drawn land")
    == (is_costly and is_any_land_lost(drawing, journey.land))
}
