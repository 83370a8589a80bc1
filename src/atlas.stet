// The picture: a heading, a row of maps for the whole route, and a row for each of several dates.
import markup
import vectors { vec2 }
import ./figures { number }
import ./grid { Pixel }
import ./heading
import ./journey { Journey }
import ./labels { Frame }
import ./light { Light, Sky }
import ./marks { Site }
import ./page { Drawing, Paint, background, margin }
import ./region { Region, covers }
import ./report
import ./route { Outcome }
import ./view { Point, View }

const row_margin = 60.0  // for a row's title, and the gap below it

const nowhere_to_stand = "The city has nowhere to stand."

table paint_for(light: Light, is_land: Bool) -> Paint {
  :day      | true  => :day_land
  :day      | false => :day_sea
  :twilight | true  => :twilight_land
  :twilight | false => :twilight_sea
  :night    | true  => :night_land
  :night    | false => :night_sea
}

data Layer { paint: Paint, region: Region }
data Leg { color: Text, stops: List<Pixel> }
data Marker { label: Int, pixel: Pixel }

// What one row of maps shows.
data Scene {
  title: Text,
  detail: Text,
  layers: List<Layer>,
  legs: List<Leg>,
  markers: List<Marker>,
  sites: List<Site> = [],
}

pub type MapCount = Int where it >= 1, "must be 1 or more"

// Evenly spaced, and ending with the last step that has a route.
fn steps_to_show(route_size: Size, maps: MapCount) -> List<Int> {
  last = max(route_size - 1, 0)
  count = min(maps, last + 1)
  List.filled_by(count, index => if count == 1 { last } else { index * last / (count - 1) })
}

spec fn is_painted_rightly(journey: Journey, sky: Sky, pixel: Pixel, paint: Paint) -> Bool {
  if not journey.land.grid.has(pixel) { return false }
  light = sky.light(journey.land.grid.center(pixel), journey.band)
  (paint is :day_land | :day_sea) == (light == :day)
    and (paint is :twilight_land | :twilight_sea) == (light == :twilight)
    and (paint is :night_land | :night_sea) == (light == :night)
    and (paint is :day_land | :twilight_land | :night_land) == journey.land.has(pixel)
}

fn light_layers(journey: Journey, sky: Sky) -> List<Layer> {
  // Each pixel is in exactly one layer, which is the one for its light and its ground.
  claim every pixel: Pixel {
    if journey.land.grid.has(pixel) { result.count(layer => covers(layer.region.runs, pixel)) == 1 }
  }

  claim every layer in result {
    every pixel: Pixel {
      if covers(layer.region.runs, pixel) { is_painted_rightly(journey, sky, pixel, layer.paint) }
    }
  }

  grid = journey.land.grid
  Paint.all.filter(paint => paint != :reachable).map(paint => {
    region = Region.select(grid, pixel => {
      paint_for(sky.light(grid.center(pixel), journey.band), journey.land.has(pixel)) == paint
    })

    Layer { paint, region }
  })
}

// The stops since the date before this one, or since the start.
fn leg_stops(outcome: Outcome, steps: [Int], index: Int) -> [Pixel] {
  since = if index == 0 { 0 } else { steps[index - 1] }
  outcome.route[since..steps[index] + 1]
}

fn dated_scene(outcome: Outcome, steps: [Int], index: Int) -> Scene {
  require 0 <= index < steps.size, steps[index] >= 0

  // The light is that of its own date, and only the gold lies over it.
  spec light = light_layers(outcome.journey, outcome.journey.sky(steps[index]))
  claim result.layers.size == light.size + (if steps[index] < outcome.route.size { 1 } else { 0 })
  claim every at in 0..light.size { result.layers[at] == light[at] }

  // The top layer is gold just where the city could be on that date, and the marker is at its stop.
  claim if steps[index] < outcome.route.size {
    result.layers.last() is some(top) and top.paint == :reachable and every pixel: Pixel {
      covers(top.region.runs, pixel) == outcome.journey.can_be_at(steps[index], pixel)
    }
  }

  claim if outcome.route.get(steps[index]) is some(stop) {
    result.markers == [Marker { label: index + 1, pixel: stop }]
  }

  journey = outcome.journey
  grid = journey.land.grid
  step = steps[index]
  sky = journey.sky(step)
  var scene = Scene {
    title: "{index + 1}. On {figures.date(journey, step)}",
    detail: nowhere_to_stand,
    layers: light_layers(journey, sky),
    legs: [],
    markers: [],
  }

  city = outcome.route.get(step) else return scene

  height = number(sky.sun_height(grid.center(city)), 1)
  trend = if sky.is_on_side(grid.center(city), :dusk) { "sinking" } else { "rising" }
  area = figures.measure(journey.surface_area() * outcome.reachable[step].share_of_globe(grid), 0)
  scene.detail =
    "The city is at {figures.place(grid, city)}, with the sun at {height}° and {trend}."
      + " It could be anywhere in {area.with_commas()} km²."
  scene.layers.push(Layer { paint: :reachable, region: outcome.reachable[step] })
  scene.legs.push(Leg { color: "#ffffff", stops: leg_stops(outcome, steps, index) })
  scene.markers.push(Marker { label: index + 1, pixel: city })
  scene
}

fn overview(outcome: Outcome, steps: [Int]) -> Scene? {
  if outcome.route.is_empty() and outcome.calls.is_empty() { return none }

  land = outcome.journey.land
  var scene = Scene {
    title: "The whole route",
    detail: report.itinerary(outcome) else nowhere_to_stand,
    layers: [
      Layer { paint: :night_sea, region: Region.select(land.grid, _ => true) },
      Layer { paint: :night_land, region: Region.select(land.grid, pixel => land.has(pixel)) },
    ],
    legs: [],
    markers: [],
    sites: marks.sites(outcome),
  }

  if outcome.route.is_empty() { return scene }
  for index, step in steps {
    hue = (80 - 250 * index / steps.size).floor_mod(360)  // From yellow, through red, to blue.
    scene.legs.push(Leg { color: "hsl({hue},100%,72%)", stops: leg_stops(outcome, steps, index) })
    scene.markers.push(Marker { label: index + 1, pixel: outcome.route[step] })
  }

  scene
}

// Those of the legs that have a move, from first to last.
fn route_colors(scene: Scene) -> List<Text> {
  scene.legs.filter(leg => leg.stops.size > 1).map(leg => leg.color)
}

// A polar map has "North" or "South" in its top left corner, and the flat map has no title. This
// gives the text, and the room that it takes.
fn draw_view_title(seen: View) -> (Html, List<Frame>) {
  if seen == :flat { return ("", []) }
  frame = Frame { corner: vec2(0.0, 0.0), size: vec2(48.0, 20.0) }
  ("<text class='detail' y='14'>{seen.title}</text>", [frame])
}

fn draw_map(journey: Journey, scene: Scene, seen: View) -> Drawing {
  grid = journey.land.grid
  var shapes = List<Html>(), markers = List<Html>(), points = List<Point>()
  for layer in scene.layers {
    path = seen.area_path(grid, layer.region)
    shapes.push("<path class='area {layer.paint.name}' fill='{layer.paint.color}' d='{path}'/>\n")
  }

  shapes.push("<path class='graticule' d='{seen.graticule_path()}'/>\n")
  for leg in scene.legs {
    path = seen.route_path(grid, leg.stops)
    shapes.push(
      "<path class='halo' d='{path}'/><path class='leg' stroke='{leg.color}' d='{path}'/>\n"
    )
  }

  for marker in scene.markers {
    place = grid.center(marker.pixel)
    if not seen.shows(place) { continue }
    points.push(seen.point(place))
    (x, y) = (number(seen.point(place).x, 2), number(seen.point(place).y, 2))
    markers.push("""
      <g class='city' transform='translate({x} {y})'><circle r='8'/><text y='4'>{marker.label}</text></g>
      """)
  }

  (title, title_frames) = draw_view_title(seen)
  sites = marks.draw_sites(grid, scene.sites, seen, points, title_frames)
  clipped: Html = if seen == :flat {
    "<g clip-path='url(#flat)'>{shapes}</g>"
  } else {
    "<g clip-path='url(#polar)'>{shapes}</g>"
  }

  Drawing { shapes: ["{clipped}{sites.shapes}{markers}{title}"], bottom: sites.bottom }
}

// Adds a row at the bottom of the page. It's taller than its maps if some names didn't fit on them.
fn add_row(edit picture: Drawing, journey: Journey, scene: Scene) {
  var maps = List<Html>(), left = 0, height = 0.0
  for seen in View.all {
    map = draw_map(journey, scene, seen)
    maps.push("<g transform='translate({left} 32)'>{map.shapes}</g>\n")
    left += seen.width + page.map_gap
    height = max(height, map.bottom)
  }

  picture.shapes.push("""
    <g transform='translate({margin} {picture.bottom})'>
    <text y='20' class='date'>{scene.title}<tspan class='detail' dx='16'>{scene.detail}</tspan></text>
    {maps}</g>

    """)
  picture.bottom += height + row_margin
}

const style: Text = """
  <style>
  text \{ font-family: Georgia, serif; fill: #f4ead2 }
  .verdict \{ font-size: 34px }
  .date \{ font-size: 19px }
  .detail \{ font-size: 14px; fill: #a9afc9 }
  .area \{ fill-rule: evenodd; shape-rendering: crispEdges }
  .graticule \{ fill: none; stroke: #7d84a3; stroke-width: 0.6; opacity: 0.4 }
  .leg, .halo \{ fill: none; stroke-width: 2.2; stroke-linejoin: round; stroke-linecap: round }
  .halo \{ stroke: {background}; stroke-width: 4; opacity: 0.7 }
  .city circle \{ fill: #fff; stroke: {background}; stroke-width: 1.5 }
  .city text \{ font: bold 11px sans-serif; fill: {background}; text-anchor: middle }
  </style>
  """

pub fn draw(outcome: Outcome, maps: MapCount) -> Text {
  steps = steps_to_show(outcome.route.size, maps)
  whole_route = overview(outcome, steps)
  var picture = heading.draw(outcome, whole_route.map(route_colors) else [])
  if whole_route is some(scene) { add_row(edit picture, outcome.journey, scene) }
  for index in 0..steps.size {
    add_row(edit picture, outcome.journey, dated_scene(outcome, steps, index))
  }

  page.svg(picture, "{style}{marks.style_for(outcome)}")
}
