// The three views of the globe, and the SVG path data for a region or a route in each.
import math { pi, tau }
import vectors { Vec2, vec2, vec3 }
import ./figures { number }
import ./grid { Direction, Grid, Pixel, latitude_of, longitude_of }
import ./outline { Corner }
import ./region { Region }

// A polar view has the pole in the middle and the equator at the rim.
pub table View | width: Int | title: Str {
  flat         | 720        | "Whole planet"
  north        | 360        | "North"
  south        | 360        | "South"
}

pub const height = 360

pub type Point = Vec2<F64>

fn View.project(self, latitude: F64, longitude: F64) -> Point {
  middle = vec2(F64(@width), F64(height)).scale(0.5)
  offset = match self {
    :flat => vec2(longitude, -latitude)
    :north => vec2(longitude.sin(), longitude.cos()).scale(pi / 2.0 - latitude)
    :south => vec2(longitude.sin(), -longitude.cos()).scale(pi / 2.0 + latitude)
  }

  middle + offset.scale(F64(height) / pi)
}

pub fn View.point(self, place: Direction) -> Point {
  @project(latitude_of(place), longitude_of(place))
}

pub fn View.shows(self, place: Direction) -> Bool {
  match self {
    :flat => true
    :north => place.z >= 0.0
    :south => place.z <= 0.0
  }
}

pub fn coordinates(point: Point) -> Text { "{number(point.x, 2)} {number(point.y, 2)}" }

// Meridians and parallels, every 30°. In a polar view they have to be clipped.
pub fn View.graticule_path(self) -> Text {
  var path = ""
  for east in -180..180 by 30 {
    ends = [-pi / 2.0, pi / 2.0].map(pole => coordinates(@project(pole, F64(east).to_radians())))
    path.add("M{ends.join(" ")}")
  }

  for north in -60..=60 by 30 {
    points = List.filled_by(73, index => {
      coordinates(@project(F64(north).to_radians(), F64(5 * index - 180).to_radians()))
    })

    path.add("M{points.join(" ")}")
  }

  path
}

// A straight edge needs only its ends, but a parallel is curved in a polar view.
fn View.needs(self, grid: Grid, before: Corner, corner: Corner, after: Corner) -> Bool {
  if before.x == after.x { return false }
  before.y != after.y or (self != :flat and corner.x % grid.width.ceil_div(120) == 0)
}

// In a polar view this reaches past the rim, so it has to be clipped.
pub fn View.area_path(self, grid: Grid, region: Region) -> Text {
  shown = region.rows_where(row => @shows(grid.center(Pixel { row, column: 0 })))
  var path = ""
  for corners in outline.loops(grid, shown) {
    var points = List<Text>()
    for at, corner in corners {
      before = corners[(at - 1).floor_mod(corners.size)]
      if not @needs(grid, before, corner, corners[(at + 1) % corners.size]) { continue }
      latitude = pi / 2.0 - F64(corner.y) * grid.pixel_angle()
      points.push(coordinates(@project(latitude, F64(corner.x) * grid.pixel_angle() - pi)))
    }

    path.add("M{points.join(" ")}Z")
  }

  path
}

// Halves the arc until its pieces look straight in each view, and adds the end of each piece.
fn add_arc(edit places: List<Direction>, from: Direction, to: Direction, halvings_left: Int) {
  turn = (longitude_of(to) - longitude_of(from)).abs()
  if halvings_left == 0 or max((to - from).length(), min(turn, tau - turn)) < 0.12 {
    places.push(to)
    return
  }

  // Between opposite points, the city goes by the north pole.
  sum = from + to
  middle = if sum.length() < 1e-9 { vec3(0.0, 0.0, 1.0) } else { sum.scale(1.0 / sum.length()) }
  add_arc(edit places, from, middle, halvings_left - 1)
  add_arc(edit places, middle, to, halvings_left - 1)
}

// This reaches past the view's edges, so it has to be clipped.
pub fn View.route_path(self, grid: Grid, stops: [Pixel]) -> Text {
  var places = List<Direction>()
  for stop in stops {
    to = grid.center(stop)
    from = places.last() else to
    add_arc(edit places, from, to, 10)
  }

  var path = "", is_pen_down = false
  for at in 1..places.size {
    if not @shows(places[at - 1]) and not @shows(places[at]) {
      is_pen_down = false
      continue
    }

    (from, to) = (@point(places[at - 1]), @point(places[at]))
    if not is_pen_down { path.add("M{coordinates(from)}") }
    is_pen_down = true

    // A move across the flat map's edge goes out by one side and comes in by the other.
    if (to.x - from.x).abs() > F64(@width) / 2.0 {
      lap = vec2(F64(if to.x > from.x { @width } else { -@width }), 0.0)
      path.add("L{coordinates(to - lap)}M{coordinates(from + lap)}")
    }

    path.add("L{coordinates(to)}")
  }

  path
}
