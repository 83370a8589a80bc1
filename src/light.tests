import ./grid { Grid, direction, every_pixel, longitude_of }

const upright = Planet { tilt: 0.0, day: 1.0, year: 360.0, eccentricity: 0.0, perihelion: 0.0 }

fn place(latitude: F64, longitude: F64) -> Direction {
  direction(latitude.to_radians(), longitude.to_radians())
}

test "both ends of the band are twilight" {
  band = Band(-6.0, 0.0)
  expect band.light(each(band.low_sine, 0.0)) == :twilight
  expect band.light(1e-15) == :day
  expect band.light(band.low_sine - 1e-15) == :night
}

test "going east from noon, day turns to dusk and then to night" {
  sky = Sky(upright, 0.0)
  (longitude, light) = each((89.0, Light.day), (91.0, Light.twilight), (97.0, Light.night))
  expect sky.light(place(0.0, longitude), Band(-6.0, 0.0)) == light
  expect sky.is_on_side(place(0.0, longitude), each(:dusk, :either))
  expect sky.is_on_side(place(0.0, -longitude), each(:dawn, :either))
  expect not sky.is_on_side(place(0.0, longitude), :dawn)
  expect not sky.is_on_side(place(0.0, -longitude), :dusk)
}

test "at midsummer the pole has the sun at the height of the tilt" {
  sky = Sky(Planet { ..upright, tilt: 30.0 }, 90.0)
  expect sky.sun_height(place(90.0, 0.0)).is_near(30.0, 1e-9)
  expect sky.sun_height(place(50.0, 0.0)).is_near(70.0, 1e-9)
  expect sky.sun_height(place(50.0, 180.0)).is_near(-10.0, 1e-9)
}

test "dawn and dusk are told apart on a very long oval" {
  // Far from its sun the planet hardly moves along its orbit, so the spin alone moves the sun.
  planet = Planet { ..upright, day: 120.0, eccentricity: each(0.999_999_99, 1.0 - 1e-15) }
  sky = Sky(planet, each(65.0, 198.0, 1000.0))
  noon = longitude_of(sky.sun).to_degrees()
  expect sky.is_on_side(place(0.0, noon + 90.0), :dusk)
  expect sky.is_on_side(place(0.0, noon - 90.0), :dawn)
}

test "upright or upside down on a round orbit, it's dawn just west of noon, for any day" {
  grid = Grid(12)
  places = every_pixel(grid).map(pixel => grid.center(pixel))
  (tilt, year) = (each(0.0, 180.0), each(1e-100, 0.3, 360.0, 1e100))
  for power in -100..100 {
    for figure in [1.1, 2.0, 5.0] {
      planet = Planet {
        tilt,
        day: figure * 10.0.powi(power),
        year,
        eccentricity: 0.0,
        perihelion: 270.0,
      }

      for share in [0.0, 0.3, 0.7] {
        sky = Sky(planet, share * min(planet.day, year))
        for place in places {
          is_west = sky.sun.cross(place).z < 0.0
          expect sky.is_on_side(place, :dawn) == is_west and sky.is_on_side(place, :dusk) != is_west
        }
      }
    }
  }
}
