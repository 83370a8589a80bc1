// The places that the writer's story calls at, and what it takes to make a call.
import ./grid { Pixel }
import ./journey { Journey, Stay, permits }

// The city has to arrive at a step from `earliest` to `latest`, and stay for `rest` more steps.
pub data Call { name: Text, pixel: Pixel, earliest: Size, latest: Size, rest: Size }

// Why a call is missed. It's the first of these that applies.
pub type Reason =
  | at_sea
  | no_step
  | no_twilight
  | out_of_reach
  | fatal(step: Int)  // Only shorter routes make it, and none of them gets to this step.
  | crowded_out

pub type Fate = made(arrival: Int) | missed(Reason)

pub spec fn Call.is_made_by(self, route: [Pixel], arrival: Int) -> Bool {
  @earliest <= arrival <= @latest
    and arrival + @rest < route.size
    and every step in arrival..=arrival + @rest { route[step] == @pixel }
}

// Those of the first `count` calls that are made have ended before this step.
pub spec fn is_free_at(calls: [Call], fates: [Fate], count: Int, step: Int) -> Bool {
  count <= calls.size and count <= fates.size and every index in 0..count {
    if fates[index] is :made(arrival) { arrival + calls[index].rest < step }
  }
}

// The route makes each call that's said to be made, on its date and after those before it.
pub spec fn keeps(route: [Pixel], calls: [Call], fates: [Fate]) -> Bool {
  fates.size <= calls.size and every index in 0..fates.size {
    if fates[index] is :made(arrival) {
      calls[index].is_made_by(route, arrival) and is_free_at(calls, fates, index, arrival)
    }
  }
}

// Of the first `count` calls, `other` makes each one that `fates` does, on whatever dates.
pub spec fn makes_as_many(other: [Fate], fates: [Fate], count: Int) -> Bool {
  count <= other.size and count <= fates.size and every index in 0..count {
    if fates[index] is :made(_) { other[index] is :made(_) }
  }
}

// No route of this size could make a missed call, after the earlier calls that were made.
pub spec fn misses_are_forced(journey: Journey, size: Int, calls: [Call], fates: [Fate]) -> Bool {
  every route: List<Pixel>, other: List<Fate> {
    if journey.allows(route) and route.size == size and keeps(route, calls, other) {
      every index in 0..min(fates.size, other.size) {
        if fates[index] is :missed(_) and makes_as_many(other, fates, index) {
          other[index] is :missed(_)
        }
      }
    }
  }
}

// A call that's made holds the city from its arrival to the end of its rest.
pub fn Call.stay_from(self, arrival: Int) -> Stay {
  Stay { pixel: @pixel, first: arrival, last: arrival + @rest }
}

// Where the calls that are made hold the city.
pub fn stays(calls: [Call], fates: [Fate]) -> List<Stay> {
  require fates.size <= calls.size

  claim every step: Int, pixel: Pixel {
    permits(result, step, pixel) == every index in 0..fates.size {
      if fates[index] is :made(arrival) and arrival <= step <= arrival + calls[index].rest {
        pixel == calls[index].pixel
      }
    }
  }

  var held = List<Stay>()
  for index, fate in fates {
    if fate is :made(arrival) { held.push(calls[index].stay_from(arrival)) }
  }

  held
}

// A city that was put there at this step could make the call.
pub spec fn Call.is_open_at(self, journey: Journey, arrival: Int) -> Bool {
  @earliest <= arrival <= @latest
    and arrival + @rest <= journey.steps
    and (@rest == 0 or journey.can_move(@pixel, @pixel))
    and every step in arrival..=arrival + @rest { journey.can_stand(journey.sky(step), @pixel) }
}

// The steps at which a city that was put there could arrive. A journey can have far more steps than
// any route lasts for, so from `horizon` on, this looks only for a first one.
pub fn Call.openings(self, journey: Journey, horizon: Int) -> Set<Int> {
  claim every arrival in result { @is_open_at(journey, arrival) }
  claim every arrival: Int {
    if @is_open_at(journey, arrival) {
      not result.is_empty() and (result.has(arrival) or arrival + @rest >= horizon)
    }
  }

  var openings = Set<Int>()
  if not journey.land.has(@pixel) { return openings }

  // Staying put on land is always a fair move, but the prover can't tell that its length is 0.
  if @rest > 0 and not journey.can_move(@pixel, @pixel) { return openings }

  // The city could stand there at each step from `arrival` up to the one before `step`.
  var arrival: Int = @earliest, step: Int = @earliest
  while arrival <= min(@latest, journey.steps - @rest) and (step < horizon or openings.is_empty()) {
    invariant @earliest <= arrival <= step <= arrival + @rest
    invariant every lit in arrival..step { journey.can_stand(journey.sky(lit), @pixel) }
    invariant every earlier: Int {
      if earlier < arrival and @is_open_at(journey, earlier) { openings.has(earlier) }
    }

    if not journey.can_stand(journey.sky(step), @pixel) {
      arrival = step + 1
    } else if step == arrival + @rest {
      openings.add(arrival)
      arrival += 1
    }

    step += 1
  }

  openings
}

// Whether a city that was put there could make the call on any date. With the horizon at step 0,
// the search stops at the first opening.
pub fn Call.has_opening(self, journey: Journey) -> Bool {
  not @openings(journey, horizon: 0).is_empty()
}
