// Journeys that several modules' tests share.
import random
import ./grid { Grid, Pixel }
import ./journey { Journey }
import ./land { Land }
import ./light { Band, Side }
import ./planet { Planet }
import ./region { Region }

// An upright planet on a round orbit. The sun goes one pixel west in each step, which at the
// equator is 555.97 km in 10 hours. Dusk starts from 90°E to 100°E there.
pub fn upright_world(drawing: Str, speed: F64) -> Journey {
  Journey {
    planet: Planet { tilt: 0.0, day: 30.0, year: 300.0, eccentricity: 0.0, perihelion: 0.0 },
    radius: 6371.0,
    land: Land.from_drawing(Grid(72), drawing),
    band: Band(-10.0, 0.0),
    side: :dusk,
    speed,
    start: none,
    duration: 60.0,
    steps: 144,
  }
}

// A drawing with land only along the equator, two pixels wide on the map of `upright_world`.
pub fn belt(line: Str) -> Text {
  sea = "{".".repeat(line.size)}\n".repeat(17)
  "{sea}{line}\n{line}\n{sea}"
}

// A small, coarse world with scattered lakes, and moves from none at all to half of the way around.
pub fn random_world(seed: Int) -> Journey {
  var rng = random.new(seed)
  grid = Grid(2 * rng.between(2, 11))
  wetness = 0.4 * rng.float()
  is_wet = List.filled_by(grid.width * grid.height(), _ => rng.chance(wetness))
  low = 60.0 * rng.float() - 50.0
  var journey = Journey {
    planet: Planet {
      tilt: 180.0 * rng.float(),
      day: 3.0 + 20.0 * rng.float(),
      year: 5.0 + 40.0 * rng.float(),
      eccentricity: 0.8 * rng.float(),
      perihelion: 360.0 * rng.float(),
    },
    radius: 24.0,
    land: Land.select(grid, pixel => not is_wet[pixel.row * grid.width + pixel.column]),
    band: Band(low, low + 10.0 + 50.0 * rng.float()),
    side: Side.all[rng.below(3)],
    speed: 3.3 * rng.float().powi(2),
    start: none,
    duration: 10.0,
    steps: 10,
  }

  if rng.chance(0.5) {
    sky = journey.sky(0)
    starts: List<Pixel> = Region.select(grid, pixel => journey.can_stand(sky, pixel)).pixels()
    journey.start = rng.choice(starts)
  }

  journey
}

// The same, with its distances and its times each shrunk by up to a billion.
pub fn shrunken_world(seed: Int) -> Journey {
  var rng = random.new(~seed), journey = random_world(seed)
  (space, time) = (1e-9.pow(rng.float()), 1e-9.pow(rng.float()))
  journey.radius *= space
  journey.speed *= space / time
  journey.duration *= time
  journey.planet.day *= time
  journey.planet.year *= time
  journey
}

// The number that comes just after these words.
pub fn number_after(text: Str, words: Str) -> F64 {
  rest = text.cut_text(words).1 else panic("the text has those words")
  rest.cut(' ').0.replace(",", "").to_float() else panic("a number follows")
}
