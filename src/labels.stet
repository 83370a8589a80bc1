// Finds room on a map for the names of places.
import math { tau }
import vectors { vec2 }
import ./view { Point }

// `corner` is its top left.
pub data Frame { corner: Point, size: Point }

pub fn Frame.around(center: Point, radius: F64) -> Frame {
  Frame { corner: center - vec2(radius, radius), size: vec2(radius, radius).scale(2.0) }
}

pub fn Frame.bottom(self) -> F64 { @corner.y + @size.y }
fn Frame.right(self) -> F64 { @corner.x + @size.x }

fn Frame.overlaps(self, other: Frame) -> Bool {
  @corner.x < other.right()
    and other.corner.x < @right()
    and @corner.y < other.bottom()
    and other.corner.y < @bottom()
}

// A name's frame, and the place that it belongs to. A line leads from the place to its `tip`.
pub data Label { place: Point, frame: Frame }

pub fn Label.tip(self) -> Point {
  x = @place.x.clamp(@frame.corner.x, @frame.right())
  vec2(x, @place.y.clamp(@frame.corner.y, @frame.bottom()))
}

// Near enough, going by a few points along the line.
fn Label.leads_through(self, frame: Frame) -> Bool {
  line = @tip() - @place
  any part in 1..16 {
    frame.overlaps(Frame.around(@place + line.scale(F64(part) / 16.0), 1.0))
  }
}

// Frames on rings around the place, each moved as little as will bring it onto the map.
fn frames_near(place: Point, size: Point, map_size: Point) -> List<Frame> {
  var frames = List<Frame>()
  for distance in 10..250 by 8 {
    for turn in 0..24 {
      angle = tau * F64(turn) / 24.0
      way = vec2(angle.cos(), angle.sin())

      // The frame lies beyond the ring, and touches it with a corner or the middle of a side.
      beyond = vec2(size.x * (way.x.round() - 1.0), size.y * (way.y.round() - 1.0)).scale(0.5)
      corner = place + way.scale(F64(distance)) + beyond
      x = max(min(corner.x, map_size.x - size.x), 0.0)
      y = max(min(corner.y, map_size.y - size.y), 0.0)
      frames.push(Frame { corner: vec2(x, y), size })
    }
  }

  frames
}

// A short line is best, but one through an obstacle can mislead, and one through a name is worse.
fn awkwardness(label: Label, others: [Label], obstacles: [Frame]) -> F64 {
  names =
    others.count(other => label.leads_through(other.frame) or other.leads_through(label.frame))
  things = obstacles.count(obstacle => label.leads_through(obstacle))
  (label.tip() - label.place).length() + 15.0 * F64(things) + 200.0 * F64(names)
}

// Adds a label that covers none of the `obstacles` or the other labels. If the map has no room for
// it, it goes below them all.
pub fn add(
  edit labels: List<Label>,
  place: Point,
  size: Point,
  map_size: Point,
  obstacles: [Frame],
) {
  taken = labels.map(label => label.frame) + obstacles
  choices = frames_near(place, size, map_size)
    .filter(frame => not taken.any(other => other.overlaps(frame)))
    .map(frame => Label { place, frame })
  if choices.min_by(label => awkwardness(label, labels, obstacles)) is some(best) {
    labels.push(best)
    return
  }

  var top = map_size.y
  for frame in taken { top = max(top, frame.bottom()) }
  labels.push(Label { place, frame: Frame { corner: vec2(0.0, top), size } })
}
