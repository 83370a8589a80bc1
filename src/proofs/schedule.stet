part of schedule

spec fn has_at(first_step: Int, places: [Region], step: Int, pixel: Pixel) -> Bool {
  first_step <= step < first_step + places.size and covers(places[step - first_step].runs, pixel)
}

spec fn have(branches: [Branch], step: Int, pixel: Pixel) -> Bool {
  any branch in branches { has_at(branch.first_step, branch.places, step, pixel) }
}

spec fn are_in(taken: [Region], branches: [Branch]) -> Bool {
  every step in 0..taken.size {
    every pixel: Pixel {
      if covers(taken[step].runs, pixel) { have(branches, step, pixel) }
    }
  }
}

// Everywhere that the city could move to at this step, from this pixel, is taken.
spec fn has_ways_on(journey: Journey, taken: [Region], from: Pixel, step: Int) -> Bool {
  if 0 <= step < taken.size {
    every to: Pixel {
      if journey.can_move(from, to) and journey.can_stand(journey.sky(step), to) {
        covers(taken[step].runs, to)
      }
    }
  }
}

// No route leads out of the places that are taken.
spec fn is_closed(journey: Journey, taken: [Region]) -> Bool {
  every step in 0..taken.size {
    every from: Pixel {
      if covers(taken[step].runs, from) { has_ways_on(journey, taken, from, step + 1) }
    }
  }
}

// The city could get to each of these places from that pixel, by way of the step before.
spec fn is_trail(journey: Journey, from: Pixel, first_step: Size, places: [Region]) -> Bool {
  (every region in places { not region.is_empty() })
    and every step in first_step..first_step + places.size {
      step <= journey.steps and every pixel: Pixel {
        if has_at(first_step, places, step, pixel) {
          journey.can_stand(journey.sky(step), pixel)
            and if step == first_step {
              journey.can_move(from, pixel)
            } else {
              can_come_from(journey, places[step - first_step - 1], pixel)
            }
        }
      }
    }
}

spec fn is_bud_of(journey: Journey, call: Call, parent: Branch, bud: Branch) -> Bool {
  arrival = bud.first_step - call.rest - 1
  call.is_open_at(journey, arrival)
    and has_at(parent.first_step, parent.places, arrival, call.pixel)
    and bud.fates == parent.fates + [Fate.made(arrival)]
}

// There's a bud for each opening at which the parent has the place, in its first `count` steps.
spec fn has_buds(
  buds: [Branch],
  call: Call,
  openings: Set<Int>,
  parent: Branch,
  count: Int,
) -> Bool {
  every arrival in parent.first_step..parent.first_step + count {
    if openings.has(arrival) and has_at(parent.first_step, parent.places, arrival, call.pixel) {
      any bud in buds { bud.first_step == arrival + call.rest + 1 }
    }
  }
}

// A route that makes the call from one of the parents goes on through the branches, to its end.
spec fn carry_on(
  journey: Journey,
  life: Int,
  parents: [Branch],
  call: Call,
  branches: [Branch],
) -> Bool {
  every route: List<Pixel>, arrival: Int {
    if journey.allows(route)
        and route.size <= life
        and call.is_made_by(route, arrival)
        and have(parents, arrival, call.pixel) {
      (any branch in branches { branch.first_step + branch.places.size >= route.size })
        and every step in arrival + call.rest + 1..route.size { have(branches, step, route[step]) }
    }
  }
}

proof fn a_made_call_was_open(journey: Journey, call: Call, route: [Pixel], arrival: Int) {
  require journey.allows(route), call.is_made_by(route, arrival)

  claim call.is_open_at(journey, arrival)

  prove if call.rest > 0 { journey.can_move(route[arrival], route[arrival + 1]) }
}

proof fn a_route_stays_taken(
  journey: Journey,
  taken: [Region],
  route: [Pixel],
  first: Int,
  step: Int,
) {
  require journey.allows(route), is_closed(journey, taken)
  require 0 < first <= step < route.size <= taken.size
  require has_ways_on(journey, taken, route[first - 1], first)

  claim covers(taken[step].runs, route[step])

  if step > first { a_route_stays_taken(journey, taken, route, first, step - 1) }
}

proof fn no_route_is_lost(
  journey: Journey,
  parents: [Branch],
  call: Call,
  branches: [Branch],
  taken: [Region],
) {
  require is_closed(journey, taken), are_in(taken, branches)
  require every branch in branches { has_ways_on(journey, taken, call.pixel, branch.first_step) }
  require every arrival: Int {
    if call.is_open_at(journey, arrival)
        and arrival + call.rest < taken.size
        and have(parents, arrival, call.pixel) {
      any branch in branches { branch.first_step == arrival + call.rest + 1 }
    }
  }

  claim carry_on(journey, taken.size, parents, call, branches)

  prove every route: List<Pixel>, arrival: Int {
    if journey.allows(route)
        and route.size <= taken.size
        and call.is_made_by(route, arrival)
        and have(parents, arrival, call.pixel) {
      (any branch in branches { branch.first_step + branch.places.size >= route.size })
        and every step in arrival + call.rest + 1..route.size { have(branches, step, route[step]) }
    }
  } by {
    a_made_call_was_open(journey, call, route, arrival)
    spec first = arrival + call.rest + 1
    prove route[first - 1] == call.pixel
    prove has_ways_on(journey, taken, call.pixel, first)
    prove every step in first..route.size { have(branches, step, route[step]) } by {
      a_route_stays_taken(journey, taken, route, first, step)
    }

    prove if first < route.size { have(branches, route.size - 1, route[route.size - 1]) }
  }
}

// Some route that makes these calls ends on this pixel at this step.
spec fn leads_to(journey: Journey, calls: [Call], fates: [Fate], step: Int, pixel: Pixel) -> Bool {
  any route: List<Pixel> {
    journey.allows(route)
      and route.size == step + 1
      and route[step] == pixel
      and keeps(route, calls, fates)
  }
}

spec fn is_sound(journey: Journey, calls: [Call], branch: Branch) -> Bool {
  is_free_at(calls, branch.fates, branch.fates.size, branch.first_step)
    and every step: Int, pixel: Pixel {
      if has_at(branch.first_step, branch.places, step, pixel) {
        leads_to(journey, calls, branch.fates, step, pixel)
      }
    }
}

spec fn make_the_same_calls(fates: [Fate], other: [Fate]) -> Bool {
  fates.size == other.size
    and every index in 0..fates.size { (fates[index] is :made(_)) == (other[index] is :made(_)) }
}

// Each branch makes the calls that `fates` does, and can really get to each of its places.
spec fn are_sound(journey: Journey, calls: [Call], fates: [Fate], branches: [Branch]) -> Bool {
  every branch in branches {
    make_the_same_calls(branch.fates, fates) and is_sound(journey, calls, branch)
  }
}

// Once a route has made the calls that `fates` does, each of its stops is in some branch.
spec fn are_complete(journey: Journey, calls: [Call], fates: [Fate], branches: [Branch]) -> Bool {
  every route: List<Pixel>, other: List<Fate> {
    if journey.allows(route)
        and keeps(route, calls, other)
        and makes_as_many(other, fates, fates.size) {
      every step in 0..route.size {
        if is_free_at(calls, other, fates.size, step) { have(branches, step, route[step]) }
      }
    }
  }
}

spec fn is_longest(journey: Journey, life: Int) -> Bool {
  every route: List<Pixel> {
    if journey.allows(route) { route.size <= life }
  }
}

proof fn route_leads_there(journey: Journey, calls: [Call], fates: [Fate], route: [Pixel]) {
  require journey.allows(route), keeps(route, calls, fates)

  claim leads_to(journey, calls, fates, route.size - 1, route[route.size - 1])
}

proof fn route_can_keep(journey: Journey, calls: [Call], fates: [Fate], route: [Pixel]) {
  require route.size == 0 or journey.allows(route), keeps(route, calls, fates)

  claim can_keep(journey, route.size, calls, fates)
}

proof fn the_trunk_is_right(journey: Journey, calls: [Call], reachable: [Region]) {
  require is_whole_search(journey, reachable)

  claim can_keep(journey, reachable.size, calls, [])
  claim every step: Int, pixel: Pixel {
    if has_at(0, reachable, step, pixel) { leads_to(journey, calls, [], step, pixel) }
  }

  claim every route: List<Pixel> {
    if journey.allows(route) {
      every step in 0..route.size { has_at(0, reachable, step, route[step]) }
    }
  }

  route_can_keep(journey, calls, [], [])
  if reachable.size > 0 {
    spec last = reachable.size - 1
    spec run = reachable[last].runs[0]
    prove covers(reachable[last].runs, Pixel { row: run.row, column: run.first })
  }

  prove every route: List<Pixel> {
    if journey.allows(route) {
      every step in 0..route.size { has_at(0, reachable, step, route[step]) }
    }
  } by {
    prove every step in 0..route.size { journey.can_be_at(step, route[step]) } by {
      prove journey.allows(route[..step + 1])
    }
  }
}

spec fn is_fair_move(journey: Journey, step: Int, from: Pixel, to: Pixel) -> Bool {
  journey.can_move(from, to) and journey.can_stand(journey.sky(step), to)
}

proof fn one_more_move(
  journey: Journey,
  calls: [Call],
  fates: [Fate],
  step: Int,
  from: Pixel,
  to: Pixel,
) {
  require 0 < step <= journey.steps, leads_to(journey, calls, fates, step - 1, from)
  require is_fair_move(journey, step, from, to)

  claim leads_to(journey, calls, fates, step, to)

  prove every route: List<Pixel> {
    if journey.allows(route)
        and route.size == step
        and route[step - 1] == from
        and keeps(route, calls, fates) {
      leads_to(journey, calls, fates, step, to)
    }
  } by {
    route_leads_there(journey, calls, fates, route + [to])
  }
}

proof fn the_call_is_added(
  journey: Journey,
  calls: [Call],
  fates: [Fate],
  arrival: Int,
  more: [Fate],
) {
  require fates.size < calls.size, calls[fates.size].is_open_at(journey, arrival)
  require more == fates + [Fate.made(arrival)]
  require is_free_at(calls, fates, fates.size, arrival)
  require leads_to(journey, calls, fates, arrival, calls[fates.size].pixel)

  spec call = calls[fates.size]
  claim leads_to(journey, calls, more, arrival + call.rest, call.pixel)

  prove every route: List<Pixel> {
    if journey.allows(route)
        and route.size == arrival + 1
        and route[arrival] == call.pixel
        and keeps(route, calls, fates) {
      leads_to(journey, calls, more, arrival + call.rest, call.pixel)
    }
  } by {
    spec rested = route + List.filled(call.rest, call.pixel)
    prove journey.allows(rested)
    prove call.is_made_by(rested, arrival)
    prove keeps(rested, calls, fates)
    route_leads_there(journey, calls, more, rested)
  }
}

proof fn a_trail_leads_there(
  journey: Journey,
  calls: [Call],
  from: Pixel,
  branch: Branch,
  step: Int,
  pixel: Pixel,
) {
  require is_trail(journey, from, branch.first_step, branch.places)
  require branch.first_step > 0, leads_to(journey, calls, branch.fates, branch.first_step - 1, from)
  require has_at(branch.first_step, branch.places, step, pixel)

  claim leads_to(journey, calls, branch.fates, step, pixel)

  if step == branch.first_step {
    one_more_move(journey, calls, branch.fates, step, from, pixel)
    return
  }

  prove every before: Pixel {
    if covers(branch.places[step - branch.first_step - 1].runs, before)
        and journey.can_move(before, pixel) {
      leads_to(journey, calls, branch.fates, step, pixel)
    }
  } by {
    a_trail_leads_there(journey, calls, from, branch, step - 1, before)
    one_more_move(journey, calls, branch.fates, step, before, pixel)
  }
}

proof fn a_new_branch_is_sound(journey: Journey, calls: [Call], parent: Branch, branch: Branch) {
  require parent.fates.size < calls.size, is_sound(journey, calls, parent)

  spec call = calls[parent.fates.size]

  require is_bud_of(journey, call, parent, branch)
  require is_trail(journey, call.pixel, branch.first_step, branch.places)

  claim is_sound(journey, calls, branch)
  claim can_keep(journey, branch.first_step + branch.places.size, calls, branch.fates)

  the_call_is_added(journey, calls, parent.fates, branch.first_step - call.rest - 1, branch.fates)
  prove every step: Int, pixel: Pixel {
    if has_at(branch.first_step, branch.places, step, pixel) {
      leads_to(journey, calls, branch.fates, step, pixel)
    }
  } by {
    a_trail_leads_there(journey, calls, call.pixel, branch, step, pixel)
  }

  if branch.places.last() is some(places) {
    spec pixel = Pixel { row: places.runs[0].row, column: places.runs[0].first }
    a_trail_leads_there(
      journey,
      calls,
      call.pixel,
      branch,
      branch.first_step + branch.places.size - 1,
      pixel,
    )
  }
}

proof fn a_call_is_made(
  journey: Journey,
  life: Int,
  calls: [Call],
  fates: [Fate],
  parents: [Branch],
  branches: [Branch],
  best: Branch,
) {
  require fates.size < calls.size, is_longest(journey, life)
  require misses_are_forced(journey, life, calls, fates)
  require are_sound(journey, calls, fates, parents), are_complete(journey, calls, fates, parents)

  spec call = calls[fates.size]

  require carry_on(journey, life, parents, call, branches)
  require every branch in branches {
    is_trail(journey, call.pixel, branch.first_step, branch.places)
      and any parent in parents { is_bud_of(journey, call, parent, branch) }
  }

  require branches.has(best), best.first_step + best.places.size >= life

  claim best.fates.size == fates.size + 1 and can_keep(journey, life, calls, best.fates)
  claim misses_are_forced(journey, life, calls, best.fates)
  claim are_sound(journey, calls, best.fates, branches)
  claim are_complete(journey, calls, best.fates, branches)

  spec more = fates + [Fate.made(0)]
  prove every branch in branches {
    make_the_same_calls(branch.fates, more)
      and is_sound(journey, calls, branch)
      and can_keep(journey, branch.first_step + branch.places.size, calls, branch.fates)
  } by {
    prove every parent in parents {
      if is_bud_of(journey, call, parent, branch) {
        make_the_same_calls(branch.fates, more)
          and is_sound(journey, calls, branch)
          and can_keep(journey, branch.first_step + branch.places.size, calls, branch.fates)
      }
    } by {
      a_new_branch_is_sound(journey, calls, parent, branch)
    }
  }

  prove make_the_same_calls(best.fates, more)
}

proof fn a_call_is_missed(
  journey: Journey,
  life: Int,
  calls: [Call],
  fates: [Fate],
  parents: [Branch],
  branches: [Branch],
  miss: Fate,
  kept: [Branch],
) {
  require fates.size < calls.size, miss is :missed(_), can_keep(journey, life, calls, fates)
  require misses_are_forced(journey, life, calls, fates)
  require are_sound(journey, calls, fates, parents), are_complete(journey, calls, fates, parents)
  require carry_on(journey, life, parents, calls[fates.size], branches)
  require every branch in branches { branch.first_step + branch.places.size < life }
  require kept.size == parents.size,
    every at in 0..kept.size {
      kept[at].fates == parents[at].fates + [miss]
        and kept[at].first_step == parents[at].first_step
        and kept[at].places == parents[at].places
    }

  spec more = fates + [miss]
  claim can_keep(journey, life, calls, more)
  claim misses_are_forced(journey, life, calls, more)
  claim are_sound(journey, calls, more, kept)
  claim are_complete(journey, calls, more, kept)
}
