import ./grid { latitude_of, longitude_of }

const earth = Planet {
  tilt: 23.44,
  day: 1.0,
  year: 365.2422,
  eccentricity: 0.0167,
  perihelion: 282.9,
}

const mercury = Planet {
  tilt: 0.0,
  day: 175.94,
  year: 87.97,
  eccentricity: 0.2056,
  perihelion: 0.0,
}

fn sun_longitude(planet: Planet, time: F64) -> F64 { longitude_of(planet.sun(time)).to_degrees() }

test "time starts with the sun over 0°N 0°E, in spring" {
  planet = Planet {
    ..earth,
    eccentricity: each(0.0, 0.3, 0.95),
    perihelion: each(0.0, 77.0, 360.0),
  }

  expect planet.sun(0.0).x.is_near(1.0, 1e-9)
  expect planet.northern_season(0.0) == :spring
}

test "Earth's seasons have the lengths that an almanac gives" {
  (start, before, after) = each(
    (92.76, Season.spring, Season.summer),
    (186.41, Season.summer, Season.autumn),
    (276.25, Season.autumn, Season.winter),
  )
  expect earth.northern_season(start - 0.05) == before
  expect earth.northern_season(start + 0.05) == after
}

test "the sun reaches the tropics at the solstices" {
  expect (latitude_of(earth.sun(92.76)).to_degrees() - 23.44).abs() < 0.001
  expect (latitude_of(earth.sun(276.25)).to_degrees() + 23.44).abs() < 0.001
}

test "a sundial loses 30.6 minutes from 3 November to 11 February" {
  minutes = 4.0 * (sun_longitude(earth, 328.0) - sun_longitude(earth, 228.0))
  expect (minutes - 30.6).abs() < 0.2
}

test "Mercury's sun goes backward at perihelion" {
  expect sun_longitude(mercury, 1.0) > 0.0
  expect sun_longitude(mercury, 45.0) < sun_longitude(mercury, 44.0)
}

test "the sun goes west once a day, even on a planet that's upside down" {
  planet = Planet { ..earth, tilt: each(0.0, 180.0), day: 40.0, eccentricity: 0.0 }
  expect sun_longitude(planet, 10.0).is_near(-90.0, 1e-9)
}

test "Kepler's equation is solved for long ovals too" {
  eccentricity = each(0.0, 0.5, 0.999)
  for tenths in -70..70 {
    mean = F64(tenths) / 10.0
    anomaly = eccentric_anomaly(mean, eccentricity)
    expect (anomaly - eccentricity * anomaly.sin() - mean).abs() < 1e-12
  }
}

test "the sun never beats its top rate" {
  planet = Planet {
    ..earth,
    tilt: each(0.0, 60.0, 150.0),
    day: each(9.0, 5000.0),
    eccentricity: each(0.0, 0.7),
  }

  for day in 0..366 {
    moved = (planet.sun(F64(day) + 0.01) - planet.sun(F64(day))).length()
    expect moved <= 0.01 * planet.top_sun_rate() + 1e-12
  }
}

test "the sun's drift is how its place changes" {
  planet = Planet {
    ..earth,
    tilt: each(0.0, 60.0, 90.0, 150.0),
    day: each(9.0, 5000.0),
    eccentricity: each(0.0, 0.7),
  }

  for day in 0..366 {
    moved = planet.sun(F64(day) + 1e-4) - planet.sun(F64(day) - 1e-4)
    expect (moved.scale(1.0 / 2e-4) - planet.sun_drift(F64(day))).length() < 1e-8
  }
}
