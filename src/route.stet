// Picks one route through the reachable places, by working back from the last step.
import ./grid { Pixel }
import ./journey { Journey }
import ./light { Sky }
import ./reach { Reach }
import ./region { Region }
import ./search

// Both lists have an item for each step that some route lasts until.
pub type Outcome {
  pub readonly journey: Journey,
  pub readonly reachable: List<Region>,
  pub readonly route: List<Pixel>,
}
  claim @route.size == @reachable.size
  claim every step in 0..@route.size { @journey.can_stand(@journey.sky(step), @route[step]) }
  claim every step in 1..@route.size { @journey.can_move(@route[step - 1], @route[step]) }

// The first step at which the city has nowhere to be, or none if it survives.
pub fn Outcome.fatal_step(self) -> Int? {
  if @route.size > @journey.steps { none } else { @route.size }
}

// The length of the move that ends at this step.
pub fn Outcome.km_to(self, step: Int) -> F64 {
  if step == 0 { 0.0 } else { @journey.km_between(@route[step - 1], @route[step]) }
}

pub fn plan(take journey: Journey) -> Outcome {
  claim identical(result.journey, old journey)
  claim result.route.size == search.reachable_places(old journey).size

  reachable = search.reachable_places(journey)
  route = trace_back(journey, reachable)
  if not keeps_rules(journey, route) { panic("the search made a route that breaks a rule") }
  Outcome { journey, reachable, route }
}

// This uses none of the search's tables or shortcuts.
fn keeps_rules(journey: Journey, route: [Pixel]) -> Bool {
  for step, pixel in route {
    if not journey.can_stand(journey.sky(step), pixel) { return false }
    if step > 0 and not journey.can_move(route[step - 1], pixel) { return false }
  }

  true
}

fn trace_back(journey: Journey, reachable: [Region]) -> List<Pixel> {
  claim result.size == reachable.size

  reach = Reach(journey)
  var route = List<Pixel>()
  for step, places in reverse reachable {
    sky = journey.sky(step)
    route.push(match route.last() {
      some(next) => stop_before(journey, reach, sky, places, next)
      none => last_stop(journey, sky, places)
    })
  }

  route.reverse()
  route
}

// How far a place is from the middle of the band, in radians.
fn off_middle(journey: Journey, sky: Sky, pixel: Pixel) -> F64 {
  middle = (journey.band.low + journey.band.high) / 2.0
  (sky.sun_height(journey.land.grid.center(pixel)) - middle).abs().to_radians()
}

// Dusk makes a better story than dawn, and a march around the world than a huddle at a pole.
fn last_stop(journey: Journey, sky: Sky, places: Region) -> Pixel {
  grid = journey.land.grid
  places.pixels().min_by(pixel => {
    is_dawn = sky.is_on_side(grid.center(pixel), :dawn)
    (is_dawn, off_middle(journey, sky, pixel) + 0.2 * grid.latitude(pixel.row).abs())
  }) else panic("the search keeps no empty step")
}

// Weighs a short move against staying near the middle of the band.
fn stop_before(journey: Journey, reach: Reach, sky: Sky, places: Region, next: Pixel) -> Pixel {
  grid = journey.land.grid
  var choices = List<(F64, Pixel)>()
  for source in reach.sources(places, next.row) {
    for column in source.run.first..=source.run.last {
      if not source.spans(grid, column, next.column) { continue }
      pixel = Pixel { row: source.run.row, column }
      choices.push(
        (grid.angle_between(pixel, next).hypot(2.0 * off_middle(journey, sky, pixel)), pixel)
      )
    }
  }

  choices.sort_by(((cost, _)) => cost)
  choice = choices.first_where(((_, pixel)) => journey.can_move(pixel, next))
  (choice else panic("each reachable place was reached from somewhere")).1
}
