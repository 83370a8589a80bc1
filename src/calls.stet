// The places that the writer's story calls at, and what it takes to make a call.
import ./grid { Pixel }
import ./journey { Journey, Stay }

// The city has to arrive at a step from `earliest` to `latest`, and stay for `rest` more steps.
pub data Call { name: Text, pixel: Pixel, earliest: Size, latest: Size, rest: Size }

// Why a call is missed. It's the first of these that applies.
pub type Reason =
  | at_sea
  | no_step
  | no_twilight
  | out_of_reach
  | fatal(step: Int)  // Only shorter routes make it, and none of them gets to this step.
  | crowded_out

pub type Fate = made(arrival: Int) | missed(Reason)

// Where the calls that are made hold the city.
pub fn stays(calls: [Call], fates: [Fate]) -> List<Stay> {
  var held = List<Stay>()
  for index, fate in fates {
    if fate is :made(arrival) {
      call = calls[index]
      held.push(Stay { pixel: call.pixel, first: arrival, last: arrival + call.rest })
    }
  }

  held
}

// A city that was put there at this step could make the call.
pub spec fn Call.is_open_at(self, journey: Journey, arrival: Int) -> Bool {
  @earliest <= arrival <= @latest
    and arrival + @rest <= journey.steps
    and (@rest == 0 or journey.can_move(@pixel, @pixel))
    and every step in arrival..=arrival + @rest { journey.can_stand(journey.sky(step), @pixel) }
}

// The steps at which a city that was put there could arrive. A journey can have far more steps than
// any route lasts for, so from `horizon` on, this looks only for a first one.
pub fn Call.openings(self, journey: Journey, horizon: Int) -> Set<Int> {
  claim every arrival in result { @is_open_at(journey, arrival) }
  claim every arrival: Int {
    if @is_open_at(journey, arrival) {
      not result.is_empty() and (result.has(arrival) or arrival + @rest >= horizon)
    }
  }

  var openings = Set<Int>()
  if not journey.land.has(@pixel) { return openings }

  // Staying put on land is always a fair move, but the prover can't tell that its length is 0.
  if @rest > 0 and not journey.can_move(@pixel, @pixel) { return openings }

  // The city could stand there at each step from `arrival` up to the one before `step`.
  var arrival: Int = @earliest, step: Int = @earliest
  while arrival <= min(@latest, journey.steps - @rest) and (step < horizon or openings.is_empty()) {
    if not journey.can_stand(journey.sky(step), @pixel) {
      arrival = step + 1
    } else if step == arrival + @rest {
      openings.add(arrival)
      arrival += 1
    }

    step += 1
  }

  openings
}
