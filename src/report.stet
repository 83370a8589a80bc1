// The summary that's printed. The picture repeats some of its lines.
import ./calls { Call, Fate, Reason }
import ./cautions
import ./figures { date, day, measure, move_speed, place }
import ./journey { Journey }
import ./route { Outcome }

pub fn verdict(outcome: Outcome) -> Text {
  claim if outcome.fatal_step() is none { result.starts_with("The city survives to ") }
  claim if outcome.fatal_step() is some(step) {
    result.starts_with("All routes end on {date(outcome.journey, step)}")
  }

  match outcome.fatal_step() {
    none => "The city survives to {date(outcome.journey, outcome.journey.steps)}."
    some(0) => "All routes end on {date(outcome.journey, 0)}: no land is in the chosen twilight."
    some(step) => "All routes end on {date(outcome.journey, step)}."
  }
}

// None if the city has nowhere to start.
pub fn itinerary(outcome: Outcome) -> Text? {
  grid = outcome.journey.land.grid
  first = place(grid, try outcome.route.first())
  last = place(grid, try outcome.route.last())
  moves = List.filled_by(outcome.route.size, step => outcome.km_to(step))
  top_speed = move_speed(outcome.journey, try moves.max_by(km => km), 2)
  which = if outcome.fatal_step() is none { "One route" } else { "One of the last routes" }
  length = measure(moves.sum(), 0).with_commas()
  "{which} goes {length} km from {first} to {last}, at up to {top_speed} km/h."
}

fn explain(journey: Journey, reason: Reason) -> Text {
  match reason {
    :at_sea => "it's at sea"
    :no_step => "no time step is within its dates"
    :no_twilight => "it isn't in the chosen twilight for long enough within its dates"
    :out_of_reach => "no route gets there in time"
    :fatal(step) => "after calling there, all routes end on {date(journey, step)}"
    :crowded_out => "it doesn't fit after the calls before it"
  }
}

fn call_line(journey: Journey, call: Call, fate: Fate) -> Text {
  claim if fate is :made(arrival) {
    result.starts_with("Calls at {call.name} on {date(journey, arrival)}")
  }

  claim if fate is :missed(_) { result.starts_with("Misses {call.name}: ") }

  match fate {
    :made(arrival) if call.rest == 0 => "Calls at {call.name} on {date(journey, arrival)}."
    :made(arrival) => "Calls at {call.name} on {date(journey, arrival)}, and stays until {day(journey, call.stay_from(arrival).last)}."
    :missed(reason) => "Misses {call.name}: {explain(journey, reason)}."
  }
}

pub fn call_lines(outcome: Outcome) -> List<Text> {
  claim result.size == outcome.calls.size and every index, line in result {
    line == call_line(outcome.journey, outcome.calls[index], outcome.fates[index])
  }

  List.filled_by(outcome.calls.size, index => {
    call_line(outcome.journey, outcome.calls[index], outcome.fates[index])
  })
}

pub fn summary(outcome: Outcome) -> Text {
  claim result.starts_with(verdict(outcome))
  claim every caution in cautions.lines_for(outcome) { result.contains(caution) }
  claim every line in call_lines(outcome) { result.contains(line) }

  // A moving city that sets out and doesn't last is always cautioned about the pixels.
  claim if outcome.journey.speed > 0.0 and 0 < outcome.route.size <= outcome.journey.steps {
    result.ends_with("% of its speed. Try a larger --width.")
  }

  // So is one that sets out and misses a call that a city put there could make.
  spec is_too_slow = any fate in outcome.fates {
    fate is :missed(reason) and reason is not :at_sea | :no_step | :no_twilight
  }

  claim if outcome.journey.speed > 0.0 and outcome.route.size > 0 and is_too_slow {
    result.ends_with("% of its speed. Try a larger --width.")
  }

  journey = outcome.journey
  var lines: List<Text> = [verdict(outcome)]
  if itinerary(outcome) is some(line) { lines.push(line) }
  lines.append(call_lines(outcome))
  (hours, km) = (measure(journey.step_hours(), 2), measure(journey.step_km(), 1))
  pixel = measure(journey.pixel_km(), 1)
  lines.push("In each step of {hours} hours, the city can go {km} km. A pixel is {pixel} km tall.")
  lines.append(cautions.lines_for(outcome))
  proof joining_loses_no_line(lines)
  lines.join("\n")
}

proof fn joining_loses_no_line(lines: [Text]) {
  claim every line in lines { lines.join("\n").contains(line) }
}
