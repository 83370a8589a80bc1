// Carries forward the set of places that the city could have reached.
import ./crossing { is_dry_between }
import ./grid { Pixel }
import ./journey { Journey }
import ./land { Land }
import ./light { Sky }
import ./reach { Reach, Source }
import ./region { Region, runs_in_row }

fn can_arrive(land: Land, sources: [Source], to: Pixel) -> Bool {
  // Short moves are the cheapest to follow and the likeliest to be dry, so they're tried first.
  var is_any_in_reach = false
  for source in sources {
    from = source.nearest(land.grid, to.column)
    if source.spans(land.grid, from.column, to.column) {
      if is_dry_between(land, from, to) { return true }
      is_any_in_reach = true
    }
  }

  is_any_in_reach and sources.any(source => can_arrive_from(land, source, to))
}

fn can_arrive_from(land: Land, source: Source, to: Pixel) -> Bool {
  for column in source.run.first..=source.run.last {
    from = Pixel { row: source.run.row, column }
    if source.spans(land.grid, column, to.column) and is_dry_between(land, from, to) { return true }
  }

  false
}

// Where the city can be under this sky, if it was somewhere in `before` a step ago.
fn advance(journey: Journey, reach: Reach, before: Region, sky: Sky) -> Region {
  Region.by_rows(journey.land.grid, row => {
    var sources = reach.sources(before, row)
    if sources.is_empty() { return [] }
    sources.sort_by(source => (Int(source.run.row) - row).abs())
    runs_in_row(journey.land.grid, row, to => {
      journey.can_stand(sky, to) and can_arrive(journey.land, sources, to)
    })
  })
}

fn starting_places(journey: Journey) -> Region {
  sky = journey.sky(0)
  Region.select(journey.land.grid, pixel => {
    (journey.start is none or journey.start == pixel) and journey.can_stand(sky, pixel)
  })
}

// Where the city could be at each step. The list stops before the first step at which there's
// nowhere, so its size is the step at which all routes end, if they do.
pub fn reachable_places(journey: Journey) -> List<Region> {
  reach = Reach(journey)
  var history = List<Region>(), places = starting_places(journey)
  while not places.is_empty() {
    history.push(places)
    step = history.size
    if step > journey.steps { break }
    places = advance(journey, reach, history[step - 1], journey.sky(step))
  }

  history
}
