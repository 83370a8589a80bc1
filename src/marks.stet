// How the picture shows the calls.
import markup
import vectors { vec2 }
import ./calls { Fate }
import ./lettering { Block, line_height }
import ./report { number }
import ./route { Outcome }
import ./view { Point }

// These differ in shape as well as in color, and neither color is one of the route's.
table Kind | label: Str {
  made     | "Call made"
  missed   | "Call missed"
}

fn Kind.new(fate: Fate) -> Kind {
  if fate is :made(_) { :made } else { :missed }
}

const mark_radius = 5.0

pub const style: Html = """
  <style>
  .lettering \{ font: 13px Menlo, 'DejaVu Sans Mono', Consolas, monospace; stroke: #0b0e1c; stroke-width: 3.5; stroke-linejoin: round; paint-order: stroke }
  .mark \{ stroke: #0b0e1c; stroke-width: 1.2 }
  .made \{ fill: #5dfca0 }
  .missed \{ fill: #ffffff }
  .lettering.missed \{ font-style: italic }
  </style>
  """

// A diamond for a call that's made, and a cross for one that's missed.
fn draw_mark(kind: Kind, at: Point, radius: F64) -> Html {
  (r, arm) = (radius, radius - 1.5)
  path = match kind {
    :made => "M0 -{r + 1.0}L{r + 1.0} 0 0 {r + 1.0} -{r + 1.0} 0Z"
    :missed => "M-1.5 -1.5v-{arm}h3v{arm}h{arm}v3h-{arm}v{arm}h-3v-{arm}h-{arm}v-3Z"
  }

  turn = if kind == :missed { 45 } else { 0 }
  "<path class='mark {kind.name}' transform='translate({number(at.x, 2)} {number(at.y, 2)}) rotate({turn})' d='{path}'/>\n"
}

// Something that's drawn, and how far down the page it reaches.
pub data Drawing { shapes: List<Html>, bottom: F64 }

// The summary's lines about calls, each after its mark.
pub fn draw_list(outcome: Outcome, left: F64, top: F64, width: F64) -> Drawing {
  indent = 20.0
  var list = Drawing { shapes: [], bottom: top }
  for index, line in report.call_lines(outcome) {
    (kind, block) = (Kind(outcome.fates[index]), Block(line, width - indent))
    bullet = vec2(left + mark_radius, list.bottom + line_height / 2.0)
    list.shapes.push(draw_mark(kind, bullet, mark_radius))
    list.shapes.append(block.draw(kind.name, left + indent, list.bottom))
    list.bottom += block.height() + 4.0
  }

  list
}
