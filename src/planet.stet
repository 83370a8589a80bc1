// Where the sun stands over the planet. Times are in Earth days. Time 0 is the northern spring
// equinox, and noon at longitude 0.
import math { pi, tau }
import vectors { vec3 }
import ./grid { Direction }

// A time or a distance. The bounds keep every product and quotient of them finite.
pub type Positive = F64 where 1e-100 <= it <= 1e100, "must be above 0 (from 1e-100 to 1e100)"

pub type Tilt = F64 where 0.0 <= it <= 180.0, "must be from 0 to 180"
pub type Eccentricity = F64 where 0.0 <= it < 1.0, "must be at least 0 and below 1"
pub type OrbitAngle = F64 where 0.0 <= it <= 360.0, "must be from 0 to 360"

pub data Planet {
  tilt: Tilt,     // in degrees
  day: Positive,  // from noon to noon, on average
  year: Positive,
  eccentricity: Eccentricity,
  perihelion: OrbitAngle,  // in degrees past the northern spring equinox
}

pub type Season = spring | summer | autumn | winter

// Solves Kepler's equation by bisection, which unlike Newton's method works for any oval.
fn eccentric_anomaly(mean_anomaly: F64, eccentricity: F64) -> F64 {
  var low = mean_anomaly - eccentricity, high = mean_anomaly + eccentricity
  for _ in 0..56 {
    middle = (low + high) / 2.0
    if middle - eccentricity * middle.sin() < mean_anomaly { low = middle } else { high = middle }
  }

  high
}

// Turns an eccentric anomaly into a true one. With the eccentricity negated, it turns it back.
fn stretch(anomaly: F64, eccentricity: F64) -> F64 {
  half = anomaly / 2.0
  2.0 * ((1.0 + eccentricity).sqrt() * half.sin()).atan2((1.0 - eccentricity).sqrt() * half.cos())
}

fn Planet.eccentric_anomaly_at(self, time: F64) -> F64 {
  at_equinox = stretch(-@perihelion.to_radians(), -@eccentricity)
  mean_anomaly = at_equinox - @eccentricity * at_equinox.sin() + tau * (time / @year).floor_mod(1.0)
  eccentric_anomaly(mean_anomaly, @eccentricity)
}

fn Planet.true_anomaly(self, time: F64) -> F64 {
  stretch(@eccentric_anomaly_at(time), @eccentricity)
}

// How far the planet has gone around its sun since the last spring equinox, in radians.
fn Planet.orbit_angle(self, time: F64) -> F64 {
  (@true_anomaly(time) - @true_anomaly(0.0)).floor_mod(tau)
}

// In radians for each Earth day. By Kepler's second law, it falls with the square of the distance.
fn Planet.orbit_rate(self, time: F64) -> F64 {
  distance = 1.0 - @eccentricity * @eccentric_anomaly_at(time).cos()
  tau / @year * ((1.0 - @eccentricity) * (1.0 + @eccentricity)).sqrt() / distance.powi(2)
}

pub fn Planet.northern_season(self, time: F64) -> Season {
  angle = @orbit_angle(time)
  if angle < 0.5 * pi { return :spring }
  if angle < pi { return :summer }
  if angle < 1.5 * pi { :autumn } else { :winter }
}

// The spin that would keep one face to the sun, in radians for each Earth day. It's one turn a
// year, which is backward if the planet is tipped over past 90°.
fn Planet.locked_rate(self) -> F64 {
  if @tilt <= 90.0 { tau / @year } else { -tau / @year }
}

// The spin against the stars, in the same units.
fn Planet.spin_rate(self) -> F64 { tau / @day + @locked_rate() }

// A day of about 1e16 years or more is rounded right out of that sum. It's too slow to move the
// sun, but it can still be all that tells dawn from dusk.
fn Planet.lost_spin_rate(self) -> F64 {
  if @spin_rate() == @locked_rate() { tau / @day } else { 0.0 }
}

// After more turns than this, a float's rounding would move the sun by a pixel of the finest map.
pub fn Planet.can_follow_sun(self, until: F64) -> Bool { until / @day + until / @year <= 1e10 }

// Takes a vector among the stars, and gives it as the spinning ground sees it.
fn Planet.seen_from_ground(self, time: F64, x: F64, y: F64, z: F64) -> Direction {
  spin = @spin_rate() * time
  vec3(x * spin.cos() + y * spin.sin(), y * spin.cos() - x * spin.sin(), z)
}

// The point that has the sun straight overhead.
pub fn Planet.sun(self, time: F64) -> Direction {
  orbit = @orbit_angle(time)
  tilt = @tilt.to_radians()
  @seen_from_ground(time, orbit.cos(), orbit.sin() * tilt.cos(), orbit.sin() * tilt.sin())
}

// That point's velocity. Comparing the sun at two close moments won't do on a long oval, where
// moments that are close enough for its near end round to the same float.
pub fn Planet.sun_drift(self, time: F64) -> Direction {
  (orbit, rate) = (@orbit_angle(time), @orbit_rate(time))
  tilt = @tilt.to_radians()
  x = orbit.sin() * (@spin_rate() * tilt.cos() - rate + @lost_spin_rate() * tilt.cos())
  y = orbit.cos() * (rate * tilt.cos() - @spin_rate() - @lost_spin_rate())

  // In floats, the sine of 180° isn't quite 0, and would outweigh a very long day.
  z = if @tilt == 180.0 { 0.0 } else { orbit.cos() * rate * tilt.sin() }
  @seen_from_ground(time, x, y, z)
}

// The sun never crosses the sky faster than this, in radians for each Earth day. Its motion is the
// orbit's rotation less the spin, which is largest at one end of the oval or the other.
pub fn Planet.top_sun_rate(self) -> F64 {
  tilt = @tilt.to_radians()
  var top = 0.0
  for offset in [@eccentricity, -@eccentricity] {
    orbit_rate = tau / @year * ((1.0 + offset) / (1.0 - offset).powi(3)).sqrt()
    top = max(top, (orbit_rate * tilt.cos() - @spin_rate()).hypot(orbit_rate * tilt.sin()))
  }

  top
}
