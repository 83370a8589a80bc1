// The top of the picture. From the top down come the cautions, the verdict, the writer's question,
// the list of calls, the legend and the key to the calls' marks.
import markup
import ./cautions
import ./figures { day, number }
import ./journey { Journey }
import ./marks
import ./page { Drawing, Paint, margin }
import ./report
import ./route { Outcome }

// A line of text is placed by its baseline. Each drop is from the baseline of the line above.
const first_caution_baseline = 24
const caution_drop = 20
const verdict_drop = 38
const question_drop = 32
const list_drop = 14  // to the top of the list

const gap_above_legend = 10.0
const legend_height = 26.0
const key_height = 26.0
const gap_above_maps = 16.0

// `route_colors` are those of the whole route's line, from first to last.
pub fn draw(outcome: Outcome, route_colors: [Text]) -> Drawing {
  var heading = draw_title(outcome)
  heading.add(marks.draw_list(outcome, F64(margin), heading.bottom, F64(page.width - 2 * margin)))
  heading.add(draw_legend(heading.bottom + gap_above_legend))
  heading.add(draw_key(outcome, route_colors, heading.bottom))
  heading.bottom += gap_above_maps
  heading
}

fn caution_baseline(index: Int) -> Int { first_caution_baseline + index * caution_drop }

// The cautions, the verdict and the question.
fn draw_title(outcome: Outcome) -> Drawing {
  var lines = List<Html>()
  for index, caution in cautions.lines_for(outcome) {
    lines.push("<text x='{margin}' y='{caution_baseline(index)}' font-size='14'>{caution}</text>")
  }

  // There's always room for one caution.
  verdict_baseline = caution_baseline(max(lines.size - 1, 0)) + verdict_drop
  question_baseline = verdict_baseline + question_drop
  title: Html = """
    <text x='{margin}' y='{verdict_baseline}' class='verdict'>{report.verdict(outcome)}</text>{lines}
    <text x='{margin}' y='{question_baseline}' class='detail'>{describe(outcome.journey)}</text>

    """
  Drawing { shapes: [title], bottom: F64(question_baseline + list_drop) }
}

fn describe(journey: Journey) -> Text {
  planet = journey.planet
  side = if journey.side == :either { "twilight" } else { journey.side.name }
  "Tilt {planet.tilt}°, eccentricity {planet.eccentricity}, radius {journey.radius} km."
    + " In Earth days, noon comes every {planet.day} and a year is {planet.year}."
    + " The city can go {journey.speed} km/h, and needs {side},"
    + " with the sun from {journey.band.low}° to {journey.band.high}°."
}

fn draw_legend(top: F64) -> Drawing {
  var keys = List<Html>(), left = margin
  for paint in Paint.all {
    keys.push("""
      <rect x='{left}' y='{top}' width='22' height='16' fill='{paint.color}' stroke='#4a5170'/>
      <text x='{left + 29}' y='{top + 13.0}' class='detail'>{paint.label}</text>
      """)
    left += 52 + 7 * paint.label.size
  }

  Drawing { shapes: ["{keys}\n"], bottom: top + legend_height }
}

// The marks for calls, and then the route's colors. A picture with no calls has no key.
fn draw_key(outcome: Outcome, route_colors: [Text], top: F64) -> Drawing {
  if outcome.calls.is_empty() { return Drawing { shapes: [], bottom: top } }

  var key = Drawing { shapes: marks.draw_key(F64(margin), top), bottom: top + key_height }
  if route_colors.is_empty() { return key }

  (left, width) = (F64(margin) + marks.key_width, 160.0)
  for index, color in route_colors {
    x = number(left + width * F64(index) / F64(route_colors.size), 2)
    key.shapes.push("<path class='leg' stroke='{color}' d='M{x} {top + 8.0}H{left + width}'/>\n")
  }

  last_day = day(outcome.journey, outcome.route.size - 1)
  key.shapes.push("""
    <text x='{left + width + 12.0}' y='{top + 13.0}' class='detail'>The route's colors, from day 0 on the left to {last_day} on the right. Each ends at a numbered date.</text>
    """)
  key
}
