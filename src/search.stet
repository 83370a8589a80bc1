// Carries forward the set of places that the city could have reached.
part proofs/search

import ./crossing { is_dry_between }
import ./grid { Pixel }
import ./journey { Journey, Stay, follows, permits }
import ./land { Land }
import ./light { Sky }
import ./reach { Reach, Source }
import ./region { Region, Run, covers, runs_in_row }
import ./sight { Sight }

spec fn is_open_move(land: Land, source: Source, from: Pixel, to: Pixel) -> Bool {
  land.grid.has(from)
    and land.grid.has(to)
    and source.run.has(from)
    and source.spans(land.grid, from.column, to.column)
    and is_dry_between(land, from, to)
}

spec fn has_open_move(land: Land, source: Source, to: Pixel) -> Bool {
  any from: Pixel { is_open_move(land, source, from, to) }
}

// Whether some dry move from these sources ends at this pixel.
fn can_arrive(land: Land, sources: [Source], to: Pixel) -> Bool {
  claim result == any source in sources { has_open_move(land, source, to) }

  match try_short_moves(land, sources, to) {
    :one_is_dry => true
    :nothing_in_reach => false
    :undecided => has_move_in_sight(land, sources, to)
  }
}

type QuickAnswer = one_is_dry | nothing_in_reach | undecided

// Following this many moves takes about as long as making a `Sight`. It only affects the speed.
const quick_tries = 32

// Short moves are the cheapest to follow and the likeliest to be dry. So this tries the shortest
// from each of the first few sources that are in reach.
fn try_short_moves(land: Land, sources: [Source], to: Pixel) -> QuickAnswer {
  spec has_move = any source in sources { has_open_move(land, source, to) }
  claim if result == :one_is_dry { has_move }
  claim if result == :nothing_in_reach { not has_move }

  var wet_moves = 0
  for source in sources {
    from = source.nearest(land.grid, to.column)
    if source.spans(land.grid, from.column, to.column) {
      if is_dry_between(land, from, to) { return :one_is_dry }
      wet_moves += 1
      if wet_moves == quick_tries { break }
    }
  }

  if wet_moves == 0 { :nothing_in_reach } else { :undecided }
}

// Tries every move that's in no sea's shadow. Where the sea cuts a place off, there can be
// thousands of moves in reach, and all of them wet. It's inline only for speed.
inline fn has_move_in_sight(land: Land, sources: [Source], to: Pixel) -> Bool {
  require land.grid.has(to)

  claim result == any source in sources { has_open_move(land, source, to) }

  widest = sources.max_by(source => source.span) else return false
  sight = Sight(land, to, widest.span)
  sources.any(source => can_arrive_from(land, sight, source, to))
}

fn can_arrive_from(land: Land, sight: Sight, source: Source, to: Pixel) -> Bool {
  require land.grid.has(to)

  claim if sight.misses_nothing(land, to, source.span) { result == has_open_move(land, source, to) }

  grid = land.grid
  nearest = source.nearest(grid, to.column)
  if grid.columns_east(nearest.column, to.column).abs() > min(source.span, sight.depth) {
    return false
  }

  for column in source.run.first..=source.run.last {
    from = Pixel { row: source.run.row, column }
    if source.spans(grid, column, to.column)
        and sight.has(grid, from, to)
        and is_dry_between(land, from, to) {
      return true
    }
  }

  false
}

// As `Journey.can_move` and `can_stand`, but with the speed judged by the table.
spec fn is_listed_move(journey: Journey, reach: Reach, sky: Sky, from: Pixel, to: Pixel) -> Bool {
  reach.allows(journey.land.grid, from, to)
    and is_dry_between(journey.land, from, to)
    and journey.can_stand(sky, to)
}

spec fn has_way_in(journey: Journey, sources: [Source], sky: Sky, to: Pixel) -> Bool {
  journey.can_stand(sky, to) and any source in sources { has_open_move(journey.land, source, to) }
}

fn arrivals(journey: Journey, sources: [Source], sky: Sky, row: u16) -> List<Run> {
  claim every to: Pixel {
    covers(result, to) == (to.row == row and has_way_in(journey, sources, sky, to))
  }

  // This is a loop, and not part of the closure below, so that the proof knows each call returned.
  var is_reached = List.filled(journey.land.grid.width, false)
  for column in 0..journey.land.grid.width {
    invariant every done: Pixel {
      if done.row == row and done.column < column {
        is_reached[done.column] == has_way_in(journey, sources, sky, done)
      }
    }

    to = Pixel { row, column: u16(column) }
    is_reached[column] = journey.can_stand(sky, to) and can_arrive(journey.land, sources, to)
  }

  runs_in_row(journey.land.grid, row, pixel => is_reached[pixel.column])
}

fn advance_row(journey: Journey, reach: Reach, before: Region, sky: Sky, row: u16) -> List<Run> {
  claim every from: Pixel, to: Pixel {
    if to.row == row
        and covers(before.runs, from)
        and is_listed_move(journey, reach, sky, from, to) {
      covers(result, to)
    }
  }

  claim every to: Pixel {
    if covers(result, to) {
      any from: Pixel {
        covers(before.runs, from) and is_listed_move(journey, reach, sky, from, to)
      }
    }
  }

  sources = reach.sources(before, row)
  prove every from: Pixel, to: Pixel {
    if to.row == row
        and covers(before.runs, from)
        and is_listed_move(journey, reach, sky, from, to) {
      any source in sources { is_open_move(journey.land, source, from, to) }
    }
  }

  if sources.is_empty() { return [] }
  arrivals(journey, sources, sky, row)
}

pub spec fn can_come_from(journey: Journey, before: Region, to: Pixel) -> Bool {
  any from: Pixel { covers(before.runs, from) and journey.can_move(from, to) }
}

// Where the city can be under this sky, if it was somewhere in `before` a step ago.
pub fn advance(journey: Journey, reach: Reach, before: Region, sky: Sky) -> Region {
  proved require reach.is_exact_for(journey)

  // No shortcut loses a place that the city could move to.
  claim every from: Pixel, to: Pixel {
    if covers(before.runs, from) and journey.can_move(from, to) and journey.can_stand(sky, to) {
      covers(result.runs, to)
    }
  }

  // And no place is kept that it couldn't move to.
  claim every to: Pixel {
    if covers(result.runs, to) {
      journey.can_stand(sky, to) and can_come_from(journey, before, to)
    }
  }

  Region.by_rows(journey.land.grid, row => advance_row(journey, reach, before, sky, row))
}

fn starting_places(journey: Journey) -> Region {
  claim every pixel: Pixel { covers(result.runs, pixel) == journey.allows_start(pixel) }

  sky = journey.sky(0)
  Region.select(journey.land.grid, pixel => {
    (journey.start is none or journey.start == pixel) and journey.can_stand(sky, pixel)
  })
}

// The city could have got to each of these places, by way of the step before.
spec fn leads_back(journey: Journey, history: [Region], step: Int, places: Region) -> Bool {
  every pixel: Pixel {
    if covers(places.runs, pixel) {
      if step == 0 {
        journey.allows_start(pixel)
      } else {
        journey.can_stand(journey.sky(step), pixel)
          and can_come_from(journey, history[step - 1], pixel)
      }
    }
  }
}

pub spec fn is_connected(journey: Journey, history: [Region]) -> Bool {
  history.size <= journey.steps + 1
    and every step in 0..history.size { leads_back(journey, history, step, history[step]) }
}

fn narrow(take places: Region, stays: [Stay], step: Int) -> Region {
  claim every pixel: Pixel {
    covers(result.runs, pixel) == (covers(old places.runs, pixel) and permits(stays, step, pixel))
  }

  for stay in stays {
    if stay.includes(step) {
      places = if places.has(stay.pixel) { Region.of(stay.pixel) } else { Region.empty() }
    }
  }

  places
}

// Where the city could be at each step, if it has kept to the stays so far. The list stops before
// the first step at which there's nowhere.
pub fn places_by_way_of(journey: Journey, stays: [Stay]) -> List<Region> {
  // It has each stop of each route that keeps to the stays, and nothing that breaks one.
  claim every route: List<Pixel> {
    if journey.allows(route) and follows(route, stays) {
      route.size <= result.size
        and every step in 0..route.size { covers(result[step].runs, route[step]) }
    }
  }

  claim every step in 0..result.size {
    every pixel: Pixel {
      if covers(result[step].runs, pixel) { permits(stays, step, pixel) }
    }
  }

  claim is_connected(journey, result) and every places in result { not places.is_empty() }

  reach = Reach(journey)
  var history = List<Region>(), places = narrow(starting_places(journey), stays, 0)
  while not places.is_empty() {
    invariant every route: List<Pixel> {
      if journey.allows(route) and follows(route, stays) and history.size < route.size {
        covers(places.runs, route[history.size])
      }
    }

    invariant every route: List<Pixel> {
      if journey.allows(route) and follows(route, stays) {
        every step in 0..min(route.size, history.size) { covers(history[step].runs, route[step]) }
      }
    }

    invariant history.size <= journey.steps and is_connected(journey, history)
    invariant every earlier in history { not earlier.is_empty() }
    invariant leads_back(journey, history, history.size, places)

    history.push(places)
    step = history.size
    if step > journey.steps { break }
    places = narrow(advance(journey, reach, history[step - 1], journey.sky(step)), stays, step)
  }

  history
}

// Where the city could be at each step. The list stops before the first step at which there's
// nowhere, so its size is the step at which all routes end, if they do.
pub fn reachable_places(journey: Journey) -> List<Region> {
  // No route outlasts the search.
  claim every route: List<Pixel> {
    if journey.allows(route) { route.size <= result.size }
  }

  // It has each place that some route gets to by that step, and no other.
  claim every step in 0..result.size {
    every pixel: Pixel {
      covers(result[step].runs, pixel) == journey.can_be_at(step, pixel)
    }
  }

  claim is_connected(journey, result) and every places in result { not places.is_empty() }

  history = places_by_way_of(journey, [])
  prove every step in 0..history.size {
    every pixel: Pixel {
      if covers(history[step].runs, pixel) { journey.can_be_at(step, pixel) }
    }
  } by {
    each_place_ends_a_route(journey, history, step, pixel)
  }

  history
}
