// What route.csv holds: a header, and a row for each chosen step of the route.
import csv
import ./figures { move_speed, number, places_for }
import ./route { Outcome }

// For each stop of the route, the name of the call that the city is making there, or no text.
fn call_names(outcome: Outcome) -> List<Text> {
  var names: List<Text> = List.filled(outcome.route.size, "")
  for index, call in outcome.calls {
    :made(arrival) = outcome.fates[index] else continue
    stay = call.stay_from(arrival)
    for step in stay.first..=stay.last { names[step] = call.name }
  }

  names
}

fn csv_header(outcome: Outcome) -> Text {
  call = if outcome.calls.is_empty() { "" } else { ",call" }
  "day,latitude,longitude,sun_height,side,km_per_hour{call}\n"
}

fn csv_row(outcome: Outcome, step: Int, call_name: Str) -> Text {
  journey = outcome.journey
  grid = journey.land.grid
  (pixel, sky) = (outcome.route[step], journey.sky(step))
  var cells: List<Text> = [
    number(journey.time(step), places_for(journey.time(1), 6)),
    number(grid.latitude(pixel.row).to_degrees(), 6),
    number(grid.longitude(pixel.column).to_degrees(), 6),
    number(sky.sun_height(grid.center(pixel)), 3),
    if sky.is_on_side(grid.center(pixel), :dusk) { "dusk" } else { "dawn" },
    move_speed(journey, outcome.km_to(step), 3),
  ]
  if not outcome.calls.is_empty() { cells.push(call_name) }
  var row = ""
  csv.add_exact_row(edit row, cells, ',', line_ending: :lf)
  row
}

// It has a row for each of these steps of the route.
pub fn route_csv(outcome: Outcome, steps: [Int]) -> Text {
  // A step's row is the same whichever other steps have one.
  claim result
    == csv_header(outcome)
      + steps.map(step => csv_row(outcome, step, call_names(outcome)[step])).join("")

  names = call_names(outcome)
  var text = csv_header(outcome)
  for step in steps { text.add(csv_row(outcome, step, names[step])) }
  text
}
