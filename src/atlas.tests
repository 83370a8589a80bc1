import ./calls { Call }
import ./grid { every_pixel }
import ./light { Band }
import ./planet { Planet }
import ./route { plan }
import ./worlds { belt, number_after, random_calls, random_world, shrunken_world, upright_world }

test "the dates are evenly spaced, end with the route, and don't repeat" {
  expect steps_to_show(101, 5) == [0, 25, 50, 75, 100]
  expect steps_to_show(101, 1) == [100]
  expect steps_to_show(3, 9) == [0, 1, 2]
  expect steps_to_show(each(0, 1), 9) == [0]
}

test "each pixel is painted exactly once" {
  journey = random_world(each(0..30))
  layers = light_layers(journey, journey.sky(3))
  for pixel in every_pixel(journey.land.grid) {
    expect layers.count(layer => layer.region.has(pixel)) == 1
  }
}

test "any outcome is drawn, with its verdict and a row for each date" {
  outcome = plan(random_world(each(0..60)))
  svg = draw(outcome, 3)
  expect svg.contains(report.verdict(outcome)) and not svg.contains("NaN")
  expect svg.count("url(#flat)") == min(outcome.route.size, 3) + 1
}

test "a single pixel that's left has its area given" {
  journey = Journey { ..upright_world("#", 0.0), start: Pixel { row: 17, column: 54 } }
  expect draw(plan(journey), 1).contains("It could be anywhere in 308,716 km².")
}

test "the picture repeats the writer's question" {
  world = upright_world("#", 55.6)
  planet = Planet { ..world.planet, tilt: 12.0, eccentricity: 0.25 }
  expect draw(plan(Journey { ..world, planet, duration: 1.0, steps: 2 }), 1).contains(
    "Tilt 12°, eccentricity 0.25, radius 6371 km. In Earth days, noon comes every 30 and a year is 300."
      + " The city can go 55.6 km/h, and needs dusk, with the sun from -10° to 0°."
  )
}

test "at any scale, the area is within 5%" (seed: Int) {
  outcome = plan(shrunken_world(seed))
  places = outcome.reachable.first() else return
  area = outcome.journey.surface_area() * places.share_of_globe(outcome.journey.land.grid)
  said = number_after(dated_scene(outcome, [0], 0).detail, "anywhere in ")
  expect (said - area).abs() <= 0.05 * area
}

fn texts_in(svg: Str) -> List<Str> { svg.split_in(ascii_set("<>")).list() }

test "the picture has just the summary's cautions, in the same words and order" (seed: Int) {
  world = random_world(seed)
  band = each(world.band, Band(world.band.low, world.band.low + 10.0))
  journey = Journey { ..world, band, steps: each(3, world.steps, 30) }
  outcome = plan(journey, each([], random_calls(seed, journey)))
  (svg, summary) = (draw(outcome, 1), report.summary(outcome))
  expect texts_in(svg).filter(text => text.starts_with("Caution"))
    == summary.lines().filter(line => line.starts_with("Caution"))
}

test "the picture has just the summary's lines about calls, in order" (seed: Int) {
  journey = random_world(seed)
  outcome = plan(journey, random_calls(seed, journey))
  (svg, summary) = (draw(outcome, 1).replace("&#39;", "'"), report.summary(outcome))
  listed = texts_in(svg).filter(text => text.starts_with("Calls at") or text.starts_with("Misses"))
  expect listed.size == outcome.calls.size
  expect summary.contains("\n{listed.join("\n")}\nIn each step")
}

test "each place is named on the flat map and on its own pole's, route or no route" (seed: Int) {
  world = random_world(seed)
  journey = Journey { ..world, band: each(world.band, Band(89.99, 90.0)) }
  outcome = plan(journey, random_calls(seed, journey))
  texts = texts_in(draw(outcome, 2)).map(text => copy text)
  for call in outcome.calls {
    is_on_equator = journey.land.grid.latitude(call.pixel.row) == 0.0
    expect texts.count(text => text == call.name) == if is_on_equator { 3 } else { 2 }
  }
}

test "calls with the same name, pixel and result share one mark" {
  call = Call { name: "Reef", pixel: Pixel { row: 3, column: 3 }, earliest: 0, latest: 9, rest: 0 }
  svg = draw(plan(upright_world(belt("#"), 0.0), [call, call, call]), 1)
  expect (svg.count(">Reef<"), svg.count("Misses Reef")) == (2, 3)
}

test "only a picture with calls has their key, which has each color that the route is drawn in" {
  journey = upright_world(belt("#"), 55.6)
  call = Call { name: "Reef", pixel: Pixel { row: 3, column: 3 }, earliest: 0, latest: 9, rest: 0 }
  key = draw(plan(journey, [call]), 3).cut_text("The whole route").0
  expect key.contains(">Call made<") and key.contains(">Call missed<")
  expect key.contains("from day 0 on the left to day 60 on the right")

  legs = overview(plan(journey), [0, 72, 144])?.legs else panic("the city has a route")
  expect legs.map(leg => key.contains(leg.color)) == [false, true, true]  // The first has no move.
  expect not draw(plan(journey), 3).contains("Call ")
}
