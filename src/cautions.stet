// Says when the verdict may come from the size of the steps or the pixels, and not from the planet.
import ./calls { Fate }
import ./figures { number }
import ./grid { Width }
import ./journey { Journey }
import ./light { Band }
import ./route { Outcome }

type Caution =
  | fast_sun
  | halfway(degrees: F64)  // outside the band
  | narrow_band
  | whole_steps
  | lost_land
  | whole_pixels(percent: F64)  // of the city's speed

// When each caution is due, in the order that they're given.
fn due(outcome: Outcome) -> List<Caution> {
  claim (any caution in result { caution is :halfway(_) }) == leaves_band(outcome)

  (journey, fates) = (outcome.journey, outcome.fates)
  has_ended = outcome.fatal_step() is not none
  can_set_out = journey.speed > 0.0 and not outcome.route.is_empty()
  stray = worst_stray(outcome)

  var cautions = List<Caution>()
  if can_sun_cross_band(journey) { cautions.push(:fast_sun) }
  if stray > 1.0 { cautions.push(:halfway(stray)) }
  if has_ended and is_narrow(journey.band, journey.land.grid.width) { cautions.push(:narrow_band) }
  if fates.any(is_for_want_of_steps) { cautions.push(:whole_steps) }
  if journey.land.is_any_lost and (has_ended or fates.any(is_for_want_of_land)) {
    cautions.push(:lost_land)
  }

  if can_set_out and (has_ended or fates.any(is_for_want_of_speed)) {
    cautions.push(:whole_pixels(percent_lost_to_pixels(journey)))
  }

  cautions
}

const halfway_words = "Caution: halfway through a move, this route is "

fn Caution.line(self) -> Text {
  match self {
    :fast_sun =>
      "Caution: the sun can cross the whole band between two steps. Try a shorter --step."
    :halfway(degrees) =>
      "{halfway_words}{number(degrees.round(), 0)}° outside the band. Try a shorter --step."
    :narrow_band => "Caution: the band is narrower than a pixel, and can fall between pixels. Try a larger --width."
    :whole_steps => "Caution: whole time steps may cost the city a call. Try a shorter --step."
    :lost_land =>
      "Caution: drawn land that shares a pixel with sea counts as sea. Try a larger --width."
    :whole_pixels(percent) => "Caution: whole pixels may cost the city up to {number(percent, 0)}% of its speed. Try a larger --width."
  }
}

pub fn lines_for(outcome: Outcome) -> List<Text> {
  // A route that's over 1° outside the band halfway through a move is always cautioned.
  claim if leaves_band(outcome) {
    any line in result { line.starts_with(halfway_words) }
  }

  // So is a narrow band whenever all routes end, on day 0 or later.
  spec has_ended = outcome.route.size <= outcome.journey.steps
  claim if has_ended and is_narrow(outcome.journey.band, outcome.journey.land.grid.width) {
    result.has(Caution.narrow_band.line())
  }

  // So is a call that's missed because the steps don't suit its dates or its twilight.
  claim every fate in outcome.fates {
    if fate is :missed(:no_step | :no_twilight) { result.has(Caution.whole_steps.line()) }
  }

  // So is lost land, if all routes end or a call is missed for any other reason.
  spec has_other_miss = any fate in outcome.fates {
    fate is :missed(reason) and reason is not :no_step | :no_twilight
  }

  claim if outcome.journey.land.is_any_lost and (has_ended or has_other_miss) {
    result.has(Caution.lost_land.line())
  }

  // The caution about whole pixels comes last, and the summary's claims say when it has to.
  claim if due(outcome).last() is some(:whole_pixels(_)) {
    result.last() is some(line) and line.ends_with("% of its speed. Try a larger --width.")
  }

  due(outcome).map(caution => caution.line())
}

fn can_sun_cross_band(journey: Journey) -> Bool {
  degrees = (journey.planet.top_sun_rate() * journey.time(1)).to_degrees()
  degrees > journey.band.width() * (1.0 + 1e-9)  // Rounding mustn't break a tie.
}

spec fn leaves_band(outcome: Outcome) -> Bool {
  any step in 1..outcome.route.size { outcome.stray_before(step) > 1.0 }
}

// The most degrees that the route is outside the band halfway through a move, or else 0.
fn worst_stray(outcome: Outcome) -> F64 {
  claim (result > 1.0) == leaves_band(outcome)

  var worst = 0.0
  for step in 1..outcome.route.size {
    invariant worst >= 0.0
    invariant (worst > 1.0) == any earlier in 1..step { outcome.stray_before(earlier) > 1.0 }

    stray = outcome.stray_before(step)
    if stray > worst { worst = stray }
  }

  worst
}

fn is_narrow(band: Band, map_width: Width) -> Bool {
  band.width_past_rounding() < 360.0 / F64(map_width)
}

// With shorter steps, the city might have made the call.
fn is_for_want_of_steps(fate: Fate) -> Bool { fate is :missed(:no_step | :no_twilight) }

// With more land, the city might have made the call.
fn is_for_want_of_land(fate: Fate) -> Bool { fate is :missed(_) and not is_for_want_of_steps(fate) }

// A faster city might have made the call.
fn is_for_want_of_speed(fate: Fate) -> Bool {
  fate is :missed(:out_of_reach | :fatal(_) | :crowded_out)
}

// A move has to end at a pixel's center that's in reach, so it can fall short by as much as a
// pixel's diagonal.
fn percent_lost_to_pixels(journey: Journey) -> F64 {
  share = 2.0.sqrt() * journey.pixel_km() / journey.step_km()
  min((100.0 * share).ceil(), 100.0)
}
