// Picks one route through the reachable places, by working back from the last step.
import ./calls { Call, Fate, keeps, misses_are_forced, stays }
import ./crossing
import ./grid { Grid, Pixel }
import ./journey { Journey }
import ./light { Sky }
import ./reach { Reach, Source }
import ./region { Region, covers }
import ./schedule
import ./search { can_come_from, is_connected }

// `reachable` and `route` have an item for each step that some route lasts until, and `fates` has
// one for each call.
pub type Outcome {
  pub readonly journey: Journey,
  pub readonly reachable: List<Region>,
  pub readonly route: List<Pixel>,
  pub readonly calls: List<Call>,
  pub readonly fates: List<Fate>,
}
  claim @route.size == @reachable.size
  // The route keeps every rule, and no route lasts longer.
  claim @route.is_empty() or @journey.allows(@route)
  claim every other: List<Pixel> {
    if @journey.allows(other) { other.size <= @route.size }
  }
  // The reachable places are just those that some route gets to.
  claim every step in 0..@reachable.size {
    every pixel: Pixel {
      covers(@reachable[step].runs, pixel) == @journey.can_be_at(step, pixel)
    }
  }
  // The route makes each call that's said to be made, and no route as long could make another.
  claim @fates.size == @calls.size and keeps(@route, @calls, @fates)
  claim misses_are_forced(@journey, @route.size, @calls, @fates)

// The first step at which the city has nowhere to be, or none if it survives.
pub fn Outcome.fatal_step(self) -> Int? {
  // Either verdict is true of every route that the rules allow.
  claim if result is none {
    @journey.allows(@route) and @route.size == @journey.steps + 1
  }

  claim if result is some(step) {
    0 <= step <= @journey.steps and every pixel: Pixel { not @journey.can_be_at(step, pixel) }
  }

  // And the date isn't later than it should be.
  claim if result is some(step) and step > 0 { @journey.allows(@route) and @route.size == step }

  if @route.size > @journey.steps { none } else { @route.size }
}

// The length of the move that ends at this step.
pub fn Outcome.km_to(self, step: Int) -> F64 {
  if step == 0 { 0.0 } else { @journey.km_between(@route[step - 1], @route[step]) }
}

// How many degrees the sun is above or below the band, halfway through the move that ends at this
// step. It's negative inside the band.
pub fn Outcome.stray_before(self, step: Int) -> F64 {
  sky = Sky(@journey.planet, (@journey.time(step - 1) + @journey.time(step)) / 2.0)
  height = sky.sun_height(crossing.halfway(@journey.land.grid, @route[step - 1], @route[step]))
  max(height - @journey.band.high, @journey.band.low - height)
}

pub fn plan(take journey: Journey, calls: [Call] = []) -> Outcome {
  claim identical(result.journey, old journey)
  claim result.calls == calls

  // The calls cost the city none of its life.
  claim result.route.size == search.reachable_places(old journey).size

  reachable = search.reachable_places(journey)
  fates = schedule.decide(journey, reachable, calls)
  held = stays(calls, fates)
  route = if held.is_empty() {
    trace_back(journey, reachable)
  } else {
    trace_back(journey, search.places_by_way_of(journey, held))
  }

  Outcome { journey, reachable, route, calls, fates }
}

fn trace_back(journey: Journey, reachable: [Region]) -> List<Pixel> {
  proved require is_connected(journey, reachable)
  proved require every places in reachable { not places.is_empty() }

  claim result.size == reachable.size
  claim result.is_empty() or journey.allows(result)
  claim every step in 0..result.size { covers(reachable[step].runs, result[step]) }

  reach = Reach(journey)
  var route = List<Pixel>()
  for step, places in reverse reachable {
    invariant route.size == reachable.size - step
    invariant every back in 0..route.size {
      covers(reachable[reachable.size - 1 - back].runs, route[back])
    }

    invariant every back in 1..route.size { journey.can_move(route[back], route[back - 1]) }

    sky = journey.sky(step)
    route.push(match route.last() {
      some(next) => stop_before(journey, reach, sky, places, next)
      none => last_stop(journey, sky, places)
    })
  }

  route.reverse()
  route
}

// How far a place is from the middle of the band, in radians.
fn off_middle(journey: Journey, sky: Sky, pixel: Pixel) -> F64 {
  middle = (journey.band.low + journey.band.high) / 2.0
  (sky.sun_height(journey.land.grid.center(pixel)) - middle).abs().to_radians()
}

// Dusk makes a better story than dawn, and a march around the world than a huddle at a pole.
fn last_stop(journey: Journey, sky: Sky, places: Region) -> Pixel {
  proved require not places.is_empty()

  claim covers(places.runs, result)

  grid = journey.land.grid
  best = places.pixels().min_by(pixel => {
    is_dawn = sky.is_on_side(grid.center(pixel), :dawn)
    (is_dawn, off_middle(journey, sky, pixel) + 0.2 * grid.latitude(pixel.row).abs())
  })

  // So this can't panic.
  prove best is not none
  best else never
}

spec fn is_in_reach(grid: Grid, sources: [Source], from: Pixel, to: Pixel) -> Bool {
  from.column < grid.width and any source in sources {
    source.run.has(from) and source.spans(grid, from.column, to.column)
  }
}

fn places_in_reach(grid: Grid, sources: [Source], to: Pixel) -> List<Pixel> {
  require grid.has(to)

  claim every from: Pixel { result.has(from) == is_in_reach(grid, sources, from, to) }

  var places = List<Pixel>()
  for source in sources {
    for column in source.run.first..=source.run.last {
      if source.spans(grid, column, to.column) {
        places.push(Pixel { row: source.run.row, column })
      }
    }
  }

  places
}

// Weighs a short move against staying near the middle of the band.
fn stop_before(journey: Journey, reach: Reach, sky: Sky, places: Region, next: Pixel) -> Pixel {
  proved require reach.is_exact_for(journey) and can_come_from(journey, places, next)

  claim covers(places.runs, result) and journey.can_move(result, next)

  grid = journey.land.grid
  var choices = places_in_reach(grid, reach.sources(places, next.row), next).map(pixel => {
    (grid.angle_between(pixel, next).hypot(2.0 * off_middle(journey, sky, pixel)), pixel)
  })

  choices.sort_by(((cost, _)) => cost)
  choice = choices.first_where(((_, pixel)) => journey.can_move(pixel, next))

  // So this can't panic.
  prove choice is not none
  (choice else never).1
}
