import ./route { plan }
import ./spreadsheet { route_csv }
import ./thinning { kept_steps }
import ./worlds { number_after, shrunken_world }

test "at any scale, each figure is within 5%, and no speed is above the city's" (seed: Int) {
  var journey = shrunken_world(seed)
  first_try = plan(journey)
  longest =
    List.filled_by(first_try.route.size, step => first_try.km_to(step)).max_by(km => km) else return

  // With no speed to spare, rounding up would go over it.
  journey.speed = 1.000_001 * longest / journey.step_hours()
  outcome = plan(journey)
  text = summary(outcome)
  var length = 0.0, top_speed = 0.0
  for step, line in route_csv(outcome, kept_steps(outcome, none)).lines()[1..] {
    speed = outcome.km_to(step) / journey.step_hours()
    cells = line.split(',').map(cell => cell.to_float())
    expect cells[0] is some(day) and (day - journey.time(step)).abs() <= 0.05 * journey.time(1)
    expect cells[5] is some(said) and is_close(said, speed) and said <= journey.speed
    length += outcome.km_to(step)
    top_speed = max(top_speed, speed)
  }

  expect number_after(text, "at up to ") <= journey.speed
  expect is_close(number_after(text, "at up to "), top_speed)
  expect is_close(number_after(text, " goes "), length)
  expect is_close(number_after(text, "each step of "), journey.step_hours())
  expect is_close(number_after(text, "can go "), journey.step_km())
  expect is_close(number_after(text, "A pixel is "), journey.pixel_km())
}

fn is_close(said: F64, exact: F64) -> Bool { (said - exact).abs() <= 0.05 * exact }
