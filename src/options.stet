// The command line, and the journey that it describes.
import cli
import ./atlas { MapCount }
import ./grid { Grid, Width }
import ./journey { Journey, Speed, StepCount }
import ./land { Land, Percent }
import ./light { Band, Height, Side }
import ./planet { Eccentricity, OrbitAngle, Planet, Positive, Tilt }
import ./typed { Latitude, Longitude }

// Maps day, twilight and night on an invented planet, and finds a route for a city that has to stay
// in the twilight. DAYS are Earth days.
pub data Options {
  tilt: Tilt = 23.0,  // the tilt of the planet's axis
  day: Positive = 120.0,  // the average time from noon to noon
  year: Positive = 360.0,  // the time for one orbit
  eccentricity: Eccentricity = 0.2,  // how oval the orbit is, where 0 is a circle
  perihelion: OrbitAngle = 270.0,  // how far past the northern spring equinox the sun is nearest
  radius: Positive = 6371.0,  // the planet's radius
  seas: cli.File?,  // a drawing of the planet, with # for land and . or ~ for sea
  sea_percent: Percent = 35.0,  // how much is sea, if there's no drawing
  seed: Int = 1,  // which seas to invent, if there's no drawing
  speed: Speed = 16.0,  // the city's top speed
  band: (Height, Height) = (-12.0, 0.0),  // the sun's heights in twilight, if not -12° to 0°
  side: Side = :either,  // which twilight the city may use
  start: (Latitude, Longitude)?,  // where the city starts, if not just anywhere
  // places to call at in order, one on each line: NAME, NORTH, EAST, and any of rest DAYS, from
  // DAYS, by DAYS
  calls: cli.File?,
  duration: Positive?,  // how long the city has to last, if not one orbit
  step: Positive?,      // the longest time step, if not one that suits the sun and the city
  width: Width = 720,   // the map's width
  maps: MapCount = 9,   // how many dates to draw (at least 1)
  interval: Positive?,  // thin route.csv to a row every DAYS, plus its last row and those of calls
  out: cli.File?,       // the folder to write to, if not twilight-maps
} where band.0 < band.1, "--band needs the lower height first"

pub Options is cli.Cli {
  tilt as "--tilt DEGREES",
  day as "--day DAYS",
  year as "--year DAYS",
  eccentricity as "--eccentricity E",
  perihelion as "--perihelion DEGREES",
  radius as "--radius KM",
  speed as "--speed KMH",
  band as "--band LOW HIGH",
  side as "--side",
  start as "--start NORTH EAST",
  duration as "--duration DAYS",
  step as "--step DAYS",
  width as "--width PIXELS",
  interval as "--every DAYS",
  out as "-o --out FOLDER"
}

pub table Refusal | message: Str {
  too_many_turns  | "the planet turns too many times to work out where its sun is"
  too_many_steps  | "that takes over 4 billion time steps; use a shorter --duration or a longer --step"
  start_at_sea    | "--start is at sea"
  start_in_day    | "--start is in daylight on day 0, when it's noon at 0°E, with the sun on the horizon at 90°E and 90°W; this goes by the center of the start's pixel"
  start_in_night  | "--start is in the night on day 0, when it's noon at 0°E, with the sun on the horizon at 90°E and 90°W; this goes by the center of the start's pixel"
  start_at_dawn   | "--start isn't at dusk on day 0, since the sun is rising there; this goes by the center of the start's pixel"
  start_at_dusk   | "--start isn't at dawn on day 0, since the sun isn't rising there; this goes by the center of the start's pixel"
}

fn Options.planet(self) -> Planet {
  Planet {
    tilt: @tilt,
    day: @day,
    year: @year,
    eccentricity: @eccentricity,
    perihelion: @perihelion,
  }
}

// In one step, the sun shouldn't cross more than half of the band, or the city could be out of it
// for long between steps. And moves of a dozen pixels lose little by being rounded to whole pixels,
// while longer ones are too straight to follow a coast. Past a width of 720, the finer pixels serve
// both ends: at four times the width, a move has twice the pixels and half the length.
fn Options.suitable_step(self, grid: Grid) -> F64 {
  sun_angle = min((@band.1 - @band.0) / 2.0, 10.0).to_radians()
  for_sun = sun_angle / @planet().top_sun_rate()
  if @speed == 0.0 { return for_sun }
  pixel_km = @radius * grid.pixel_angle()
  move_pixels = 12.0 * max(F64(grid.width) / 720.0, 1.0).sqrt()
  min(for_sun, move_pixels * pixel_km / @speed / 24.0)
}

fn Options.step_count(self, grid: Grid, duration: Positive) -> StepCount {
  typed.step_count(duration, @step, @suitable_step(grid)) else fail Refusal.too_many_steps
}

fn check_start(journey: Journey) {
  start = journey.start else return
  if not journey.land.has(start) { fail Refusal.start_at_sea }

  sky = journey.sky(0)
  place = journey.land.grid.center(start)
  match sky.light(place, journey.band) {
    :day => fail Refusal.start_in_day
    :night => fail Refusal.start_in_night
    :twilight => if not sky.is_on_side(place, journey.side) {
      fail if journey.side == :dusk { Refusal.start_at_dawn } else { Refusal.start_at_dusk }
    }
  }
}

// `drawing` is what the file of seas holds.
pub fn Options.journey(self, drawing: Str?) -> Journey {
  // The search is given the planet and the city that the writer asked about.
  claim if succeeds {
    result.planet.tilt == @tilt
      and result.planet.day == @day
      and result.planet.year == @year
      and result.planet.eccentricity == @eccentricity
      and result.planet.perihelion == @perihelion
      and result.radius == @radius
  }

  claim if succeeds {
    result.speed == @speed
      and (result.band.low, result.band.high) == @band
      and result.side == @side
      and result.duration == (@duration else @year)
      and (result.start is none) == (@start is none)
  }

  planet = @planet()
  duration = @duration else @year
  if not planet.can_follow_sun(duration) { fail Refusal.too_many_turns }

  grid = Grid(@width)
  land = match drawing {
    some(text) => Land.from_drawing(grid, text)
    none => Land.invent(grid, @seed, @sea_percent)
  }

  start = @start.map(((north, east)) => land.pixel_at(north, east))
  journey = Journey {
    planet,
    radius: @radius,
    land,
    band: Band(@band.0, @band.1),
    side: @side,
    speed: @speed,
    start,
    duration,
    steps: @step_count(grid, duration),
  }

  check_start(journey)
  journey
}

pub proof fn thinning_leaves_the_journey_alone(
  options: Options,
  interval: Positive?,
  drawing: Str?,
) {
  claim if options.journey(drawing) returns whole {
    if Options { ..options, interval }.journey(drawing) returns thinned {
      identical(thinned, whole)
    }
  }
}
