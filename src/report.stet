// The outcome in words and numbers.
import ./calls { Call, Fate, Reason }
import ./figures { date, day, measure, move_speed, number, place }
import ./grid { Width }
import ./journey { Journey }
import ./light { Band }
import ./route { Outcome }

pub fn verdict(outcome: Outcome) -> Text {
  claim if outcome.fatal_step() is none { result.starts_with("The city survives to ") }
  claim if outcome.fatal_step() is some(step) {
    result.starts_with("All routes end on {date(outcome.journey, step)}")
  }

  match outcome.fatal_step() {
    none => "The city survives to {date(outcome.journey, outcome.journey.steps)}."
    some(0) => "All routes end on {date(outcome.journey, 0)}: no land is in the chosen twilight."
    some(step) => "All routes end on {date(outcome.journey, step)}."
  }
}

// None if the city has nowhere to start.
pub fn itinerary(outcome: Outcome) -> Text? {
  grid = outcome.journey.land.grid
  first = place(grid, try outcome.route.first())
  last = place(grid, try outcome.route.last())
  moves = List.filled_by(outcome.route.size, step => outcome.km_to(step))
  top_speed = move_speed(outcome.journey, try moves.max_by(km => km), 2)
  which = if outcome.fatal_step() is none { "One route" } else { "One of the last routes" }
  length = measure(moves.sum(), 0).with_commas()
  "{which} goes {length} km from {first} to {last}, at up to {top_speed} km/h."
}

fn explain(journey: Journey, reason: Reason) -> Text {
  match reason {
    :at_sea => "it's at sea"
    :no_step => "no time step is within its dates"
    :no_twilight => "it isn't in the chosen twilight for long enough within its dates"
    :out_of_reach => "no route gets there in time"
    :fatal(step) => "after calling there, all routes end on {date(journey, step)}"
    :crowded_out => "it doesn't fit after the calls before it"
  }
}

fn call_line(journey: Journey, call: Call, fate: Fate) -> Text {
  claim if fate is :made(arrival) {
    result.starts_with("Calls at {call.name} on {date(journey, arrival)}")
  }

  claim if fate is :missed(_) { result.starts_with("Misses {call.name}: ") }

  match fate {
    :made(arrival) if call.rest == 0 => "Calls at {call.name} on {date(journey, arrival)}."
    :made(arrival) => "Calls at {call.name} on {date(journey, arrival)}, and stays until {day(journey, arrival + call.rest)}."
    :missed(reason) => "Misses {call.name}: {explain(journey, reason)}."
  }
}

pub fn call_lines(outcome: Outcome) -> List<Text> {
  claim result.size == outcome.calls.size and every index, line in result {
    line == call_line(outcome.journey, outcome.calls[index], outcome.fates[index])
  }

  List.filled_by(outcome.calls.size, index => {
    call_line(outcome.journey, outcome.calls[index], outcome.fates[index])
  })
}

const halfway_words = "Caution: halfway through a move, this route is "

spec fn leaves_band(outcome: Outcome) -> Bool {
  any step in 1..outcome.route.size { outcome.stray_before(step) > 1.0 }
}

fn halfway_caution(outcome: Outcome) -> Text? {
  claim (result is not none) == leaves_band(outcome)
  claim if result is some(line) { line.starts_with(halfway_words) }

  var worst = 0.0
  for step in 1..outcome.route.size {
    invariant worst >= 0.0
    invariant (worst > 1.0) == any earlier in 1..step { outcome.stray_before(earlier) > 1.0 }

    stray = outcome.stray_before(step)
    if stray > worst { worst = stray }
  }

  if worst <= 1.0 { return none }
  "{halfway_words}{number(worst.round(), 0)}° outside the band. Try a shorter --step."
}

const narrow_caution =
  "Caution: the band is narrower than a pixel, and can fall between pixels. Try a larger --width."

fn is_narrow(band: Band, map_width: Width) -> Bool {
  band.width_past_rounding() < 360.0 / F64(map_width)
}

const step_caution = "Caution: whole time steps may cost the city a call. Try a shorter --step."

// With shorter steps, the city might have made the call.
fn is_for_want_of_steps(fate: Fate) -> Bool { fate is :missed(:no_step | :no_twilight) }

const lost_land_caution =
  "Caution: drawn land that shares a pixel with sea counts as sea. Try a larger --width."

// With more land, the city might have made the call.
fn is_for_want_of_land(fate: Fate) -> Bool { fate is :missed(_) and not is_for_want_of_steps(fate) }

// A faster city might have made the call.
fn is_for_want_of_speed(fate: Fate) -> Bool {
  fate is :missed(:out_of_reach | :fatal(_) | :crowded_out)
}

// None unless a moving city was left behind by the twilight, or was too slow for a call. A move has
// to end at a pixel's center that's in reach, so it can fall short by as much as a pixel's
// diagonal.
fn pixel_caution(outcome: Outcome) -> Text? {
  journey = outcome.journey
  if outcome.fatal_step() == 0 or journey.speed == 0.0 { return none }
  if outcome.fatal_step() is none and not outcome.fates.any(is_for_want_of_speed) { return none }
  share = 2.0.sqrt() * journey.pixel_km() / journey.step_km()
  percent = number(min((100.0 * share).ceil(), 100.0), 0)
  "Caution: whole pixels may cost the city up to {percent}% of its speed. Try a larger --width."
}

// Says when the verdict may come from the size of the steps or the pixels, and not from the planet.
pub fn cautions(outcome: Outcome) -> List<Text> {
  // A route that's over 1° outside the band halfway through a move is always cautioned.
  claim if leaves_band(outcome) { halfway_caution(outcome) is some(line) and result.has(line) }

  // So is a narrow band whenever all routes end, on day 0 or later.
  spec has_ended = outcome.route.size <= outcome.journey.steps
  claim if has_ended and is_narrow(outcome.journey.band, outcome.journey.land.grid.width) {
    result.has(narrow_caution)
  }

  // So is a call that's missed because the steps don't suit its dates or its twilight.
  claim every fate in outcome.fates {
    if fate is :missed(:no_step | :no_twilight) { result.has(step_caution) }
  }

  // So is lost land, if all routes end or a call is missed for any other reason.
  spec has_other_miss = any fate in outcome.fates {
    fate is :missed(reason) and reason is not :no_step | :no_twilight
  }

  claim if outcome.journey.land.is_any_lost and (has_ended or has_other_miss) {
    result.has(lost_land_caution)
  }

  journey = outcome.journey
  var lines = List<Text>()
  sun_degrees = (journey.planet.top_sun_rate() * journey.time(1)).to_degrees()
  if sun_degrees > journey.band.width() * (1.0 + 1e-9) {  // Rounding mustn't break a tie.
    lines.push("Caution: the sun can cross the whole band between two steps. Try a shorter --step.")
  }

  if halfway_caution(outcome) is some(line) { lines.push(line) }
  if outcome.fatal_step() is not none and is_narrow(journey.band, journey.land.grid.width) {
    lines.push(narrow_caution)
  }

  if outcome.fates.any(is_for_want_of_steps) { lines.push(step_caution) }
  may_need_land = outcome.fatal_step() is not none or outcome.fates.any(is_for_want_of_land)
  if journey.land.is_any_lost and may_need_land { lines.push(lost_land_caution) }
  if pixel_caution(outcome) is some(line) { lines.push(line) }
  lines
}

pub fn summary(outcome: Outcome) -> Text {
  claim result.starts_with(verdict(outcome))
  claim every caution in cautions(outcome) { result.contains(caution) }
  claim every line in call_lines(outcome) { result.contains(line) }

  // A moving city that sets out and doesn't last is always cautioned about the pixels.
  claim if outcome.journey.speed > 0.0 and 0 < outcome.route.size <= outcome.journey.steps {
    result.ends_with("% of its speed. Try a larger --width.")
  }

  // So is one that sets out and misses a call that a city put there could make.
  spec is_too_slow = any fate in outcome.fates {
    fate is :missed(reason) and reason is not :at_sea | :no_step | :no_twilight
  }

  claim if outcome.journey.speed > 0.0 and outcome.route.size > 0 and is_too_slow {
    result.ends_with("% of its speed. Try a larger --width.")
  }

  journey = outcome.journey
  var lines: List<Text> = [verdict(outcome)]
  if itinerary(outcome) is some(line) { lines.push(line) }
  lines.append(call_lines(outcome))
  (hours, km) = (measure(journey.step_hours(), 2), measure(journey.step_km(), 1))
  pixel = measure(journey.pixel_km(), 1)
  lines.push("In each step of {hours} hours, the city can go {km} km. A pixel is {pixel} km tall.")
  lines.append(cautions(outcome))
  proof joining_loses_no_line(lines)
  lines.join("\n")
}

proof fn joining_loses_no_line(lines: [Text]) {
  claim every line in lines { lines.join("\n").contains(line) }
}
