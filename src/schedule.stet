// Decides which calls are made, and when.
//
// A call's date can't be settled until the later calls are known. So the search is carried forward
// again from each date that it could have, as a branch. Branches are kept in order, earliest dates
// first, and a place that one of them has is left out of those after it, which could do no better
// from there. So all of a call's branches together cost about as much as one search.
part proofs/schedule

import ./calls { Call, Fate, Reason, is_free_at, keeps, makes_as_many, misses_are_forced }
import ./grid { Pixel }
import ./journey { Journey }
import ./reach { Reach }
import ./region { Region, covers }
import ./search { advance, can_come_from }

// One choice of dates for the calls so far, and where the city could be at each step after them.
data Branch { fates: List<Fate>, first_step: Size, places: List<Region> }

// The first step that the branch doesn't get to.
fn Branch.end(self) -> Int { @first_step + @places.size }

// Where a city that sets out from this pixel could be at each step from `first_step` on, but for
// the places that are `taken`. It takes those that it finds.
fn spread(
  journey: Journey,
  reach: Reach,
  edit taken: [Region],
  from: Pixel,
  first_step: Size,
) -> List<Region> {
  proved require reach.is_exact_for(journey) and is_closed(journey, taken)
  proved require taken.size <= journey.steps + 1

  claim is_trail(journey, from, first_step, result)
  claim is_closed(journey, taken) and has_ways_on(journey, taken, from, first_step)
  claim every step in 0..taken.size {
    every pixel: Pixel {
      covers(taken[step].runs, pixel)
        == (covers((old taken)[step].runs, pixel) or has_at(first_step, result, step, pixel))
    }
  }

  grid = journey.land.grid
  var history = List<Region>(), places = Region.of(from)
  for step in first_step..taken.size {
    invariant history.size == step - first_step and is_trail(journey, from, first_step, history)
    invariant every pixel: Pixel {
      covers(places.runs, pixel)
        == if history.is_empty() {
          pixel == from
        } else {
          covers(history[history.size - 1].runs, pixel)
        }
    }

    invariant every at in 0..taken.size {
      every pixel: Pixel {
        covers(taken[at].runs, pixel)
          == (covers((old taken)[at].runs, pixel) or has_at(first_step, history, at, pixel))
      }
    }

    invariant history.is_empty() or has_ways_on(journey, taken, from, first_step)
    invariant every at in first_step..step - 1 {
      every pixel: Pixel {
        if has_at(first_step, history, at, pixel) { has_ways_on(journey, taken, pixel, at + 1) }
      }
    }

    places = advance(journey, reach, places, journey.sky(step)).without(grid, taken[step])
    if places.is_empty() { break }
    taken[step].add(places)
    history.push(places)
  }

  history
}

// A branch for each step at which one of these could make the call, as yet with no places.
fn buds(journey: Journey, life: Size, parents: [Branch], call: Call) -> List<Branch> {
  claim every bud in result {
    any parent in parents { is_bud_of(journey, call, parent, bud) }
  }

  claim every arrival: Int {
    if call.is_open_at(journey, arrival)
        and arrival + call.rest < life
        and have(parents, arrival, call.pixel) {
      any bud in result { bud.first_step == arrival + call.rest + 1 }
    }
  }

  openings = call.openings(journey, life)
  var found = List<Branch>()
  for index, parent in parents {
    invariant every done in 0..index {
      has_buds(found, call, openings, parents[done], parents[done].places.size)
    }

    for since, places in parent.places {
      invariant has_buds(found, call, openings, parent, since)
      invariant every done in 0..index {
        has_buds(found, call, openings, parents[done], parents[done].places.size)
      }

      arrival = parent.first_step + since
      if openings.has(arrival) and places.has(call.pixel) {
        fates = parent.fates + [Fate.made(arrival)]
        found.push(Branch { fates, first_step: arrival + call.rest + 1, places: [] })
      }
    }
  }

  found
}

// Each way to make the call after one of these branches. No route gets to step `life`.
fn branches_after(
  journey: Journey,
  reach: Reach,
  life: Size,
  parents: [Branch],
  call: Call,
) -> List<Branch> {
  proved require reach.is_exact_for(journey) and life <= journey.steps + 1

  claim every branch in result {
    is_trail(journey, call.pixel, branch.first_step, branch.places)
      and any parent in parents { is_bud_of(journey, call, parent, branch) }
  }

  claim carry_on(journey, life, parents, call, result)

  all_buds = buds(journey, life, parents, call)
  var branches = List<Branch>(), taken = List.filled(life, Region.empty())
  for index, bud in all_buds {
    invariant taken.size == life and is_closed(journey, taken) and are_in(taken, branches)
    invariant branches.size == index and every done in 0..index {
      branches[done].fates == all_buds[done].fates
        and branches[done].first_step == all_buds[done].first_step
        and is_trail(journey, call.pixel, branches[done].first_step, branches[done].places)
        and has_ways_on(journey, taken, call.pixel, branches[done].first_step)
    }

    places = spread(journey, reach, edit taken, call.pixel, bud.first_step)
    branches.push(Branch { ..bud, places })
  }

  proof no_route_is_lost(journey, parents, call, branches, taken)
  branches
}

// `trunk` has everywhere that the city could be, with no calls.
fn why_missed(journey: Journey, reach: Reach, trunk: Branch, call: Call) -> Reason {
  proved require reach.is_exact_for(journey) and trunk.end() <= journey.steps + 1

  if not journey.land.has(call.pixel) { return :at_sea }
  if call.earliest > call.latest { return :no_step }
  if not call.has_opening(journey) { return :no_twilight }

  ends = branches_after(journey, reach, trunk.end(), [trunk], call).map(branch => branch.end())
  end = ends.max() else return :out_of_reach
  if end < trunk.end() { :fatal(end) } else { :crowded_out }
}

// These are just the places that some route gets to, for as long as any does.
pub spec fn is_whole_search(journey: Journey, reachable: [Region]) -> Bool {
  reachable.size <= journey.steps + 1
    and (every route: List<Pixel> {
      if journey.allows(route) { route.size <= reachable.size }
    })
    and every step in 0..reachable.size {
      not reachable[step].is_empty() and every pixel: Pixel {
        covers(reachable[step].runs, pixel) == journey.can_be_at(step, pixel)
      }
    }
}

// Some route of this size keeps the rules and makes the calls. With no stops, it can make none.
pub spec fn can_keep(journey: Journey, size: Int, calls: [Call], fates: [Fate]) -> Bool {
  any route: List<Pixel> {
    route.size == size and (size == 0 or journey.allows(route)) and keeps(route, calls, fates)
  }
}

// Each call's fate.
pub fn decide(journey: Journey, reachable: [Region], calls: [Call]) -> List<Fate> {
  proved require is_whole_search(journey, reachable)

  claim result.size == calls.size and can_keep(journey, reachable.size, calls, result)
  claim misses_are_forced(journey, reachable.size, calls, result)

  proof the_trunk_is_right(journey, calls, reachable)
  if calls.is_empty() { return [] }

  reach = Reach(journey)
  life = reachable.size
  trunk = Branch { fates: [], first_step: 0, places: copy reachable }
  var fates = List<Fate>(), branches: List<Branch> = [trunk]
  for index, call in calls {
    invariant fates.size == index and can_keep(journey, life, calls, fates)
    invariant misses_are_forced(journey, life, calls, fates)
    invariant are_sound(journey, calls, fates, branches)
      and are_complete(journey, calls, fates, branches)

    next = branches_after(journey, reach, life, branches, call)
    if next.first_where(branch => branch.end() >= life) is some(earliest) {
      proof a_call_is_made(journey, life, calls, fates, branches, next, earliest)
      fates = earliest.fates
      branches = next
    } else {
      miss = Fate.missed(why_missed(journey, reach, trunk, call))
      spec before = branches
      for edit branch in branches { branch.fates.push(miss) }
      proof a_call_is_missed(journey, life, calls, fates, before, next, miss, branches)
      fates.push(miss)
    }
  }

  fates
}
