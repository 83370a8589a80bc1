// How the picture shows the calls.
import markup
import vectors { vec2 }
import ./calls { Fate }
import ./figures { number }
import ./grid { Grid, Pixel }
import ./labels { Frame, Label }
import ./lettering { Block, line_height }
import ./page { Drawing, background }
import ./report
import ./route { Outcome }
import ./view { Point, View, coordinates }

// These differ in shape as well as in color, and neither color is one of the route's.
table Kind | label: Str {
  made     | "Call made"
  missed   | "Call missed"
}

fn Kind.new(fate: Fate) -> Kind {
  if fate is :made(_) { :made } else { :missed }
}

const mark_radius = 6.0
const marker_room = 10.0  // A date's marker, with its outline, is within this radius.
const indent = 20.0       // for a mark before a line of text
const padding = 5.0       // on each side of a name
const name_width = 340.0  // A name has to fit on a polar map.

const style: Text = """
  <style>
  .lettering \{ font: 13px Menlo, 'DejaVu Sans Mono', Consolas, monospace }
  .mark \{ stroke: {background}; stroke-width: 1.2 }
  .leader \{ fill: none; stroke: #f4ead2; stroke-width: 0.8 }
  .plate \{ fill: {background}; fill-opacity: 0.75; stroke: #a9afc9; stroke-width: 0.6 }
  .made \{ fill: #5dfca0 }
  .missed \{ fill: #ffffff }
  .lettering.missed \{ font-style: italic }
  </style>
  """

// A picture with no calls has no use for it.
pub fn style_for(outcome: Outcome) -> Str {
  if outcome.calls.is_empty() { "" } else { style }
}

// A diamond for a call that's made, and a cross for one that's missed.
fn draw_mark(kind: Kind, at: Point, radius: F64) -> Html {
  arm = radius - 1.5
  path = match kind {
    :made => "M0 -{radius}L{radius} 0 0 {radius} -{radius} 0Z"
    :missed => "M-1.5 -1.5v-{arm}h3v{arm}h{arm}v3h-{arm}v{arm}h-3v-{arm}h-{arm}v-3Z"
  }

  turn = if kind == :missed { 45 } else { 0 }
  "<path class='mark {kind.name}' transform='translate({coordinates(at)}) rotate({turn})' d='{path}'/>\n"
}

// The summary's lines about calls, each after its mark.
pub fn draw_list(outcome: Outcome, left: F64, top: F64, width: F64) -> Drawing {
  var list = Drawing { shapes: [], bottom: top }
  for index, line in report.call_lines(outcome) {
    (kind, block) = (Kind(outcome.fates[index]), Block(line, width - indent))
    bullet = vec2(left + mark_radius, list.bottom + line_height / 2.0)
    list.shapes.push(draw_mark(kind, bullet, mark_radius))
    list.shapes.append(block.draw(kind.name, left + indent, list.bottom))
    list.bottom += block.height() + 4.0
  }

  list
}

// A place to mark on the maps.
pub type Site { name: Text, pixel: Pixel, kind: Kind }

pub fn sites(outcome: Outcome) -> List<Site> {
  var found = List<Site>()
  for index, call in outcome.calls {
    found.push_unique(Site { name: call.name, pixel: call.pixel, kind: Kind(outcome.fates[index]) })
  }

  found
}

// The dates' markers go on top, so a mark that's under one is made large enough to show around it.
fn radius_at(place: Point, markers: [Point]) -> F64 {
  is_under = markers.any(marker => (marker - place).length() < marker_room)
  if is_under { marker_room + 4.0 } else { mark_radius }
}

// On a plate that's just inside the frame, so that two names side by side don't read as one.
fn draw_name(kind: Kind, name: Block, frame: Frame) -> List<Html> {
  (x, y) = (number(frame.corner.x + 1.0, 2), number(frame.corner.y + 1.0, 2))
  (width, height) = (number(frame.size.x - 2.0, 2), number(frame.size.y - 2.0, 2))
  plate: Html = "<rect class='plate' x='{x}' y='{y}' width='{width}' height='{height}' rx='3'/>\n"
  [plate] + name.draw(kind.name, frame.corner.x + padding, frame.corner.y + 1.0)
}

// Each site that the view shows has a mark, and a line to its name. The names keep clear of the
// dates' `markers` and the map's own `titles`.
pub fn draw_sites(
  grid: Grid,
  all_sites: [Site],
  seen: View,
  markers: [Point],
  titles: [Frame],
) -> Drawing {
  shown = all_sites.filter(site => seen.shows(grid.center(site.pixel)))
  places = shown.map(site => seen.point(grid.center(site.pixel)))
  obstacles = markers.map(marker => Frame.around(marker, marker_room))
    + places.map(place => Frame.around(place, radius_at(place, markers) + 1.0))
    + titles

  map_size = vec2(F64(seen.width), F64(view.height))
  var placed = List<Label>(), bottom = map_size.y
  var leaders = List<Html>(), marks = List<Html>(), names = List<Html>()
  for index, site in shown {
    (place, block) = (places[index], Block(site.name, name_width))
    size = vec2(block.width() + 2.0 * padding, block.height() + 2.0)
    labels.add(edit placed, place, size, map_size, obstacles)
    label = placed[index]
    leaders.push("<path class='leader' d='M{coordinates(place)}L{coordinates(label.tip())}'/>\n")

    // A large mark goes underneath, so that it hides no small one.
    radius = radius_at(place, markers)
    marks.insert(if radius > mark_radius { 0 } else { index }, draw_mark(site.kind, place, radius))
    names.append(draw_name(site.kind, block, label.frame))
    bottom = max(bottom, label.frame.bottom().ceil())
  }

  Drawing { shapes: leaders + marks + names, bottom }
}

// The two kinds of mark, in a line that's 16 high and `key_width` wide.
pub const key_width = 280.0

pub fn draw_key(left: F64, top: F64) -> List<Html> {
  var shapes = List<Html>()
  for index, kind in Kind.all {
    x = left + F64(index) * key_width / 2.0
    shapes.push(draw_mark(kind, vec2(x + mark_radius, top + line_height / 2.0), mark_radius))
    shapes.append(Block(kind.label, name_width).draw(kind.name, x + indent, top))
  }

  shapes
}
