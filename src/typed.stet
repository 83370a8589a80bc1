// Places and days as the writer types them, and the time steps that her days come to.
import ./journey { Journey, StepCount }
import ./planet { Positive }

pub type Latitude = F64 where -90.0 <= it <= 90.0, "needs a latitude from -90 to 90"
pub type Longitude = F64 where -180.0 <= it <= 180.0, "needs a longitude from -180 to 180"
pub type Days = F64 where it >= 0.0

// A float holds a typed time only nearly, so 0.7 goes into 2.1 a little over three times, and into
// other multiples a little under. This is the most that the writer can have meant by it.
pub fn past_rounding(time: F64) -> F64 { time * (1.0 + 1e-14) }

// The fewest equal steps that divide the duration, if none may be longer than the typed `step`, or
// else than `suitable`. It's none if they're too many to count.
pub fn step_count(duration: Positive, step: Positive?, suitable: F64) -> StepCount? {
  longest = step.map(past_rounding) else suitable
  steps = max((duration / longest).ceil(), 1.0)
  StepCount(try steps.to_int(1, u32.max_value()))
}

// The fewest whole steps that take this long. Past the journey's end, any number is as good.
pub fn steps_to_cover(journey: Journey, days: Days) -> Size {
  if days == 0.0 { return 0 }
  (days / past_rounding(journey.time(1))).ceil().to_int_clamped(1, Int(journey.steps) + 1)
}

pub fn last_step_by(journey: Journey, day: Days) -> Size {
  (past_rounding(day) / journey.time(1)).floor().to_int_clamped(0, journey.steps)
}

// Whether this is the first step on or after some multiple of the interval. It counts the multiples
// that have passed, as there can be far too many to visit.
pub fn is_due(journey: Journey, interval: Positive, step: Int) -> Bool {
  per_step = past_rounding(journey.time(1)) / interval
  (F64(step) * per_step).floor() > (F64(step - 1) * per_step).floor()
}
