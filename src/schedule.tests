import ./journey { Stay }
import ./search { places_by_way_of, reachable_places }
import ./worlds { random_calls, random_world, two_sided_world }

// Tries every choice of dates in order, each with a search of its own, until one lasts for `life`.
fn first_dates(journey: Journey, life: Int, calls: [Call], stays: List<Stay>) -> List<Int>? {
  if places_by_way_of(journey, stays).size < life { return none }
  call = calls.get(stays.size) else return stays.map(stay => stay.first)
  free_from = stays.last().map(stay => stay.last + 1) else 0
  for first in max(call.earliest, free_from)..=min(call.latest, life - 1 - call.rest) {
    stay = Stay { pixel: call.pixel, first, last: first + call.rest }
    if first_dates(journey, life, calls, stays + [stay]) is some(dates) { return dates }
  }

  none
}

fn slow_reason(journey: Journey, life: Int, call: Call) -> Reason {
  if not journey.land.has(call.pixel) { return :at_sea }
  if call.earliest > call.latest { return :no_step }

  var is_lit = false, longest = 0
  for first in call.earliest..=min(call.latest, journey.steps - call.rest) {
    skies = List.filled_by(call.rest + 1, waited => journey.sky(first + waited))
    if skies.all(sky => journey.can_stand(sky, call.pixel)) { is_lit = true }
    stay = Stay { pixel: call.pixel, first, last: first + call.rest }
    size = places_by_way_of(journey, [stay]).size
    if size > stay.last { longest = max(longest, size) }
  }

  if not is_lit { return :no_twilight }
  if longest == 0 { return :out_of_reach }
  if longest < life { :fatal(longest) } else { :crowded_out }
}

fn slow_decide(journey: Journey, calls: [Call]) -> List<Fate> {
  life = reachable_places(journey).size
  var made = List<Call>(), fates = List<Fate>(), dates = List<Int>(), made_at = List<Int>()
  for index, call in calls {
    fates.push(:missed(slow_reason(journey, life, call)))
    dates = first_dates(journey, life, made + [call], []) else continue
    made.push(call)
    made_at.push(index)
  }

  for at, date in dates { fates[made_at[at]] = :made(date) }
  fates
}

fn kind(fate: Fate) -> Text {
  match fate {
    :made(_) => "made"
    :missed(:fatal(_)) => "fatal"
    :missed(reason) => "{reason}"
  }
}

test "the calls have the same fates as from trying every choice of dates" {
  set_time_limit(120s)
  var tally = Map<Text, Int>()
  for seed in 0..600 {
    journey = if seed % 2 == 0 { random_world(seed) } else { two_sided_world(seed) }
    (calls, reachable) = (random_calls(seed, journey), reachable_places(journey))
    fates = decide(journey, reachable, calls)
    expect fates == slow_decide(journey, calls)
    for fate in fates { tally.increment(kind(fate)) }

    // Count the lists in which the last call puts off an earlier one.
    fewer = calls.size - 1
    if decide(journey, reachable, calls[..fewer]) != fates[..fewer] { tally.increment("put off") }
  }

  expect tally.size == 8 and tally.values().all(count => count >= 10)  // Each kind is well tried.
}
