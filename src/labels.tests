import random

fn arranged(places: [Point], size: Point, obstacles: [Frame]) -> List<Label> {
  var labels = List<Label>()
  for place in places { add(edit labels, place, size, vec2(360.0, 360.0), obstacles) }
  labels
}

test "a lone name goes right beside its place" {
  label = arranged([vec2(100.0, 100.0)], vec2(70.0, 16.0), [])[0]
  expect (label.tip() - label.place).length() < 10.1
}

test "ten names fit on the map, even at one place by an edge or in a corner" {
  place = vec2(each(0.0, 180.0, 360.0), each(0.0, 180.0, 360.0))
  labels = arranged(List.filled(10, place), vec2(120.0, 16.0), [Frame.around(place, 9.0)])
  expect labels.all(label => label.frame.bottom() <= 360.0)
}

test "no name is off a side of the map, or covers an obstacle or another name" (seed: Int) {
  var rng = random.new(seed)
  places = List.filled_by(rng.between(1, 25), _ => vec2(rng.float(), rng.float()).scale(360.0))
  obstacles = places.map(place => Frame.around(place, 9.0))
  size = vec2(1.0 + 320.0 * rng.float(), 16.0 * F64(each(1, 3, 30)))
  frames = arranged(places, size, obstacles).map(label => label.frame)
  for index, frame in frames {
    expect frame.corner.x >= 0.0 and frame.corner.y >= 0.0 and frame.right() <= 360.001
    expect frame.size == size
    for other in obstacles + frames[..index] {
      across = min(frame.right(), other.right()) - max(frame.corner.x, other.corner.x)
      down = min(frame.bottom(), other.bottom()) - max(frame.corner.y, other.corner.y)
      expect across <= 0.0 or down <= 0.0
    }
  }
}
