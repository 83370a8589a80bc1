// Says when the verdict may come from the size of the steps or the pixels, and not from the planet.
import ./calls { Fate }
import ./figures { number }
import ./grid { Width }
import ./light { Band }
import ./route { Outcome }

const halfway_words = "Caution: halfway through a move, this route is "

spec fn leaves_band(outcome: Outcome) -> Bool {
  any step in 1..outcome.route.size { outcome.stray_before(step) > 1.0 }
}

fn halfway_caution(outcome: Outcome) -> Text? {
  claim (result is not none) == leaves_band(outcome)
  claim if result is some(line) { line.starts_with(halfway_words) }

  var worst = 0.0
  for step in 1..outcome.route.size {
    invariant worst >= 0.0
    invariant (worst > 1.0) == any earlier in 1..step { outcome.stray_before(earlier) > 1.0 }

    stray = outcome.stray_before(step)
    if stray > worst { worst = stray }
  }

  if worst <= 1.0 { return none }
  "{halfway_words}{number(worst.round(), 0)}° outside the band. Try a shorter --step."
}

const narrow_caution =
  "Caution: the band is narrower than a pixel, and can fall between pixels. Try a larger --width."

fn is_narrow(band: Band, map_width: Width) -> Bool {
  band.width_past_rounding() < 360.0 / F64(map_width)
}

const step_caution = "Caution: whole time steps may cost the city a call. Try a shorter --step."

// With shorter steps, the city might have made the call.
fn is_for_want_of_steps(fate: Fate) -> Bool { fate is :missed(:no_step | :no_twilight) }

const lost_land_caution =
  "Caution: drawn land that shares a pixel with sea counts as sea. Try a larger --width."

// With more land, the city might have made the call.
fn is_for_want_of_land(fate: Fate) -> Bool { fate is :missed(_) and not is_for_want_of_steps(fate) }

// A faster city might have made the call.
fn is_for_want_of_speed(fate: Fate) -> Bool {
  fate is :missed(:out_of_reach | :fatal(_) | :crowded_out)
}

// None unless a moving city was left behind by the twilight, or was too slow for a call. A move has
// to end at a pixel's center that's in reach, so it can fall short by as much as a pixel's
// diagonal.
fn pixel_caution(outcome: Outcome) -> Text? {
  journey = outcome.journey
  if outcome.fatal_step() == 0 or journey.speed == 0.0 { return none }
  if outcome.fatal_step() is none and not outcome.fates.any(is_for_want_of_speed) { return none }
  share = 2.0.sqrt() * journey.pixel_km() / journey.step_km()
  percent = number(min((100.0 * share).ceil(), 100.0), 0)
  "Caution: whole pixels may cost the city up to {percent}% of its speed. Try a larger --width."
}

pub fn lines_for(outcome: Outcome) -> List<Text> {
  // A route that's over 1° outside the band halfway through a move is always cautioned.
  claim if leaves_band(outcome) { halfway_caution(outcome) is some(line) and result.has(line) }

  // So is a narrow band whenever all routes end, on day 0 or later.
  spec has_ended = outcome.route.size <= outcome.journey.steps
  claim if has_ended and is_narrow(outcome.journey.band, outcome.journey.land.grid.width) {
    result.has(narrow_caution)
  }

  // So is a call that's missed because the steps don't suit its dates or its twilight.
  claim every fate in outcome.fates {
    if fate is :missed(:no_step | :no_twilight) { result.has(step_caution) }
  }

  // So is lost land, if all routes end or a call is missed for any other reason.
  spec has_other_miss = any fate in outcome.fates {
    fate is :missed(reason) and reason is not :no_step | :no_twilight
  }

  claim if outcome.journey.land.is_any_lost and (has_ended or has_other_miss) {
    result.has(lost_land_caution)
  }

  journey = outcome.journey
  var lines = List<Text>()
  sun_degrees = (journey.planet.top_sun_rate() * journey.time(1)).to_degrees()
  if sun_degrees > journey.band.width() * (1.0 + 1e-9) {  // Rounding mustn't break a tie.
    lines.push("Caution: the sun can cross the whole band between two steps. Try a shorter --step.")
  }

  if halfway_caution(outcome) is some(line) { lines.push(line) }
  if outcome.fatal_step() is not none and is_narrow(journey.band, journey.land.grid.width) {
    lines.push(narrow_caution)
  }

  if outcome.fates.any(is_for_want_of_steps) { lines.push(step_caution) }
  may_need_land = outcome.fatal_step() is not none or outcome.fates.any(is_for_want_of_land)
  if journey.land.is_any_lost and may_need_land { lines.push(lost_land_caution) }
  if pixel_caution(outcome) is some(line) { lines.push(line) }
  lines
}
