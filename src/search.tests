import random
import ./grid { Grid, every_pixel }
import ./light { Band }
import ./worlds { belt, lake_country, random_world, upright_world }

// Tries every pair of pixels at every step. It measures by vectors and degrees, where the search
// has haversines and sines.
fn slow_search(journey: Journey, stays: [Stay] = []) -> List<List<Pixel>> {
  grid = journey.land.grid
  everywhere = every_pixel(grid)
  var history = List<List<Pixel>>()
  for step in 0..=Int(journey.steps) {
    sky = journey.sky(step)
    places = everywhere.filter(to => {
      if stays.any(stay => stay.first <= step <= stay.last and stay.pixel != to) { return false }
      here = grid.center(to)
      is_lit = journey.band.low <= sky.sun_height(here) <= journey.band.high
      if not (journey.land.has(to) and is_lit and sky.is_on_side(here, journey.side)) {
        return false
      }

      before = history.last() else return to == (journey.start else to)
      before.any(from => {
        there = grid.center(from)
        km = journey.radius * here.cross(there).length().atan2(here.dot(there))
        hours = 24.0 * journey.duration / F64(journey.steps)
        km <= journey.speed * hours and is_dry_between(journey.land, from, to)
      })
    })

    if places.is_empty() { break }
    history.push(places)
  }

  history
}

test "the search finds the same places as trying every move" {
  var survivors = 0
  for seed in 0..400 {
    journey = random_world(seed)
    history = reachable_places(journey)
    expect history.map(places => places.pixels()) == slow_search(journey)
    if history.size > journey.steps { survivors += 1 }
  }

  expect 100 < survivors < 300  // Both endings are well tried.
}

test "the search finds the same places among lakes on finer maps, where the quick tries run out" {
  var rng = random.new(each(0..12))
  (grid, wetness) = (Grid(2 * rng.between(24, 36)), 0.05 + 0.25 * rng.float())
  journey = Journey {
    ..random_world(rng.below(1000)),
    land: lake_country(edit rng, grid, wetness),
    speed: 0.2 + rng.float(),
    start: none,
    steps: 3,
  }

  expect reachable_places(journey).map(places => places.pixels()) == slow_search(journey)
}

test "a search by way of stays finds the same places as trying every move" (seed: Int) {
  var rng = random.new(seed), stays = List<Stay>()
  journey = random_world(seed)
  for step, places in reachable_places(journey) {
    pixel = rng.choice(places.pixels()) else panic("no step of the search is empty")
    if rng.chance(0.2) {
      stays.push(Stay { pixel, first: step, last: step + rng.below(3) })
    }
  }

  history = places_by_way_of(journey, stays)
  expect history.map(places => places.pixels()) == slow_search(journey, stays)
}

test "a city that's as fast as the sun circles the equator, and a slower one is caught" {
  expect reachable_places(upright_world(belt("#"), 55.6)).size == 145
  expect reachable_places(upright_world(belt("#"), 55.5)).size == 2
}

test "a strait ends every route, however fast the city is" {
  // The strait is from 0° to 5°E. The sun is 10° down on its east shore after going 92.5° west.
  drawing = belt("{"#".repeat(36)}.{"#".repeat(35)}")
  expect reachable_places(upright_world(drawing, each(60.0, 500.0))).size == 19
}

test "a city that can't move survives only by the poles of an upright planet" {
  // Within 10° of a pole, the sun is always within 10° of the horizon.
  journey = Journey { ..upright_world("#", 0.0), band: Band(-10.0, 10.0), side: :either }
  history = reachable_places(journey)
  expect Set.of(history[144].runs.map(run => Int(run.row))) == Set.of([0, 1, 34, 35])
}

test "with no land, there's nowhere to start" {
  expect reachable_places(upright_world(".", 60.0)).is_empty()
}
