// The writer's question, and the rules that an answer has to keep.
import math { pi }
import ./crossing
import ./grid { Pixel, haversine }
import ./land { Land }
import ./light { Band, Side, Sky }
import ./planet { Planet, Positive }

pub type Speed = F64 where 0.0 <= it <= 1e100, "must be from 0 to 1e100"
pub type StepCount = u32 where it > 0

// The city has a place at each step from 0 to `steps`, and moves between them.
pub data Journey {
  planet: Planet,
  radius: Positive,  // in km
  land: Land,
  band: Band,
  side: Side,
  speed: Speed,        // in km/h
  start: Pixel?,       // none for anywhere
  duration: Positive,  // in Earth days
  steps: StepCount,
}

// In Earth days.
pub fn Journey.time(self, step: Int) -> F64 { @duration * (F64(step) / F64(@steps)) }

pub fn Journey.sky(self, step: Int) -> Sky { Sky(@planet, @time(step)) }
pub fn Journey.step_hours(self) -> F64 { 24.0 * @time(1) }

// The farthest that the city can go in one step.
pub fn Journey.step_km(self) -> F64 { @speed * @step_hours() }

// The same, as a haversine. Moves are judged by those, which are in the same order as distances,
// and leave out the arcsine that a proof can't follow. Every haversine is below 2.
pub fn Journey.step_separation(self) -> F64 {
  angle = @step_km() / @radius
  if angle < pi { haversine(angle) } else { 2.0 }
}

pub fn Journey.pixel_km(self) -> F64 { @radius * @land.grid.pixel_angle() }

// In square kilometers.
pub fn Journey.surface_area(self) -> F64 { 4.0 * pi * @radius * @radius }

pub fn Journey.km_between(self, from: Pixel, to: Pixel) -> F64 {
  @radius * @land.grid.angle_between(from, to)
}

pub fn Journey.can_stand(self, sky: Sky, pixel: Pixel) -> Bool {
  if not @land.has(pixel) { return false }
  place = @land.grid.center(pixel)
  sky.light(place, @band) == :twilight and sky.is_on_side(place, @side)
}

pub fn Journey.is_within_speed(self, from: Pixel, to: Pixel) -> Bool {
  grid = @land.grid
  grid.has(from) and grid.has(to) and grid.separation_between(from, to) <= @step_separation()
}

pub fn Journey.can_move(self, from: Pixel, to: Pixel) -> Bool {
  @is_within_speed(from, to) and crossing.is_dry_between(@land, from, to)
}

pub spec fn Journey.allows_start(self, pixel: Pixel) -> Bool {
  pixel == (@start else pixel) and @can_stand(@sky(0), pixel)
}

// All the rules, for a route that has a stop at each step from 0 on. It may end early.
pub spec fn Journey.allows(self, route: [Pixel]) -> Bool {
  0 < route.size <= @steps + 1 and @allows_start(route[0]) and every step in 1..route.size {
    @can_move(route[step - 1], route[step]) and @can_stand(@sky(step), route[step])
  }
}

pub spec fn Journey.can_be_at(self, step: Int, pixel: Pixel) -> Bool {
  any route: List<Pixel> {
    @allows(route) and route.size == step + 1 and route[step] == pixel
  }
}

// The city is held on this pixel at each step from `first` to `last`.
pub data Stay { pixel: Pixel, first: Int, last: Int }

pub fn Stay.includes(self, step: Int) -> Bool { @first <= step <= @last }

pub spec fn permits(stays: [Stay], step: Int, pixel: Pixel) -> Bool {
  every stay in stays {
    if stay.first <= step <= stay.last { pixel == stay.pixel }
  }
}

pub spec fn follows(route: [Pixel], stays: [Stay]) -> Bool {
  every step in 0..route.size { permits(stays, step, route[step]) }
}

// The search and its claims share `can_stand` and `can_move`, so this says again, from the spec,
// what the writer is promised. A slip in either of those breaks it.
pub proof fn an_allowed_route_is_safe(journey: Journey, route: [Pixel], step: Int) {
  require journey.allows(route), 0 <= step < route.size

  spec grid = journey.land.grid
  claim journey.land.has(route[step])
  claim journey.sky(step).light(grid.center(route[step]), journey.band) == :twilight
  claim journey.sky(step).is_on_side(grid.center(route[step]), journey.side)
  claim if journey.start is some(start) { route[0] == start }
  claim if step > 0 {
    grid.separation_between(route[step - 1], route[step]) <= journey.step_separation()
      and crossing.is_dry_between(journey.land, route[step - 1], route[step])
  }
}
