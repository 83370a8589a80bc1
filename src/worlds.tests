// Journeys that several modules' tests share.
import random
import ./calls { Call }
import ./grid { Grid, Pixel, every_pixel }
import ./journey { Journey, Stay }
import ./land { Land }
import ./light { Band, Side }
import ./planet { Planet }
import ./region { Region }
import ./search

// An upright planet on a round orbit. The sun goes one pixel west in each step, which at the
// equator is 555.97 km in 10 hours. Dusk starts from 90°E to 100°E there.
pub fn upright_world(drawing: Str, speed: F64) -> Journey {
  Journey {
    planet: Planet { tilt: 0.0, day: 30.0, year: 300.0, eccentricity: 0.0, perihelion: 0.0 },
    radius: 6371.0,
    land: Land.from_drawing(Grid(72), drawing),
    band: Band(-10.0, 0.0),
    side: :dusk,
    speed,
    start: none,
    duration: 60.0,
    steps: 144,
  }
}

// A drawing with land only along the equator, two pixels wide on the map of `upright_world`.
pub fn belt(line: Str) -> Text {
  sea = "{".".repeat(line.size)}\n".repeat(17)
  "{sea}{line}\n{line}\n{sea}"
}

// Each pixel has this chance of being sea.
pub fn lake_country(edit rng: random.Rng, grid: Grid, wetness: F64) -> Land {
  is_wet = List.filled_by(grid.width * grid.height(), _ => rng.chance(wetness))
  Land.select(grid, pixel => not is_wet[pixel.row * grid.width + pixel.column])
}

// North and east for a place that's on a pixel's corner or a trillionth of a degree from it, and
// the pixel that it belongs to.
pub fn place_by_an_edge(edit rng: random.Rng, land: Land) -> (F64, F64, Pixel) {
  // These are in trillionths of a degree, from the map's top left corner.
  (turn, width) = (360_000_000_000_000, land.grid.width)
  nudges = [-1, 0, 0, 0, 1]
  down = (turn * rng.between(0, width / 2) / width + nudges[rng.below(5)]).clamp(0, turn / 2)
  across = (turn * rng.between(0, width) / width + nudges[rng.below(5)]).clamp(0, turn)

  var there = List<Pixel>()
  for row in reverse 0..width / 2 {
    for column in reverse -1..width + 1 {
      if 0 <= down * width - row * turn <= turn and 0 <= across * width - column * turn <= turn {
        there.push(Pixel { row: u16(row), column: u16(column.floor_mod(width)) })
      }
    }
  }

  pixel = there.first_where(choice => land.has(choice)) else there[0]
  (F64(turn / 4 - down) / 1e12, F64(across - turn / 2) / 1e12, pixel)
}

// A small, coarse world with scattered lakes, and moves from none at all to half of the way around.
pub fn random_world(seed: Int) -> Journey {
  var rng = random.new(seed)
  grid = Grid(2 * rng.between(2, 11))
  wetness = 0.4 * rng.float()
  land = lake_country(edit rng, grid, wetness)
  low = 60.0 * rng.float() - 50.0
  var journey = Journey {
    planet: Planet {
      tilt: 180.0 * rng.float(),
      day: 3.0 + 20.0 * rng.float(),
      year: 5.0 + 40.0 * rng.float(),
      eccentricity: 0.8 * rng.float(),
      perihelion: 360.0 * rng.float(),
    },
    radius: 24.0,
    land,
    band: Band(low, low + 10.0 + 50.0 * rng.float()),
    side: Side.all[rng.below(3)],
    speed: 3.3 * rng.float().powi(2),
    start: none,
    duration: 10.0,
    steps: 10,
  }

  if rng.chance(0.5) {
    sky = journey.sky(0)
    starts: List<Pixel> = Region.select(grid, pixel => journey.can_stand(sky, pixel)).pixels()
    journey.start = rng.choice(starts)
  }

  journey
}

// The same, with its distances and its times each shrunk by up to a billion.
pub fn shrunken_world(seed: Int) -> Journey {
  var rng = random.new(~seed), journey = random_world(seed)
  (space, time) = (1e-9.pow(rng.float()), 1e-9.pow(rng.float()))
  journey.radius *= space
  journey.speed *= space / time
  journey.duration *= time
  journey.planet.day *= time
  journey.planet.year *= time
  journey
}

// The number that comes just after these words.
pub fn number_after(text: Str, words: Str) -> F64 {
  rest = text.cut_text(words).1 else panic("the text has those words")
  rest.cut(' ').0.replace(",", "").to_float() else panic("a number follows")
}

// Up to five calls. Most are at places that one route could string together, so that they interact.
pub fn random_calls(seed: Int, journey: Journey) -> List<Call> {
  var rng = random.new(~seed), calls = List<Call>(), stays = List<Stay>()
  (count, steps) = (rng.between(1, 5), Int(journey.steps))
  for index in 0..count {
    step = rng.between(index * steps / count, (index + 1) * steps / count)
    reachable = search.places_by_way_of(journey, stays)
    is_on_the_way = step < reachable.size and rng.chance(0.85)
    places = if is_on_the_way { reachable[step].pixels() } else { every_pixel(journey.land.grid) }
    pixel = rng.choice(places) else panic("no step of the search is empty")
    if is_on_the_way { stays.push(Stay { pixel, first: step, last: step }) }
    is_dated = index > 0 and rng.chance(0.5)
    calls.push(Call {
      name: "Place {index + 1}",
      pixel,
      earliest: if is_dated { step } else if rng.chance(0.2) { rng.below(steps + 1) } else { 0 },
      latest: if is_dated or rng.chance(0.2) { step } else { steps },
      rest: if rng.chance(0.3) { rng.below(4) } else { 0 },
    })
  }

  calls
}

// A coarse belt, where the city keeps pace with the sun but can't get from dusk to dawn. Both pass
// each place, so the date of one call decides which others the city can make.
pub fn two_sided_world(seed: Int) -> Journey {
  var rng = random.new(seed), journey = upright_world("#", 1.0)
  journey.land = Land.from_drawing(Grid(12), ".\n.\n#\n#\n.\n.")
  journey.planet.day = 12.0
  journey.band = Band(-30.0 - 30.0 * rng.float(), 0.0)
  journey.side = :either
  journey.speed = 140.0 + 60.0 * rng.float()
  journey.duration = 20.0
  journey.steps = 20
  journey
}
