// Day, twilight and night. Heights of the sun are compared by their sines, which are in the same
// order as the angles and cost only a dot product for each pixel.
import ./grid { Direction }
import ./planet { Planet }

pub type Light = day | twilight | night

// Which half of the ring of twilight the city may use.
pub type Side = dusk | dawn | either

// The sun's height above the horizon, in degrees.
pub type Height = F64 where -90.0 <= it <= 90.0, "must be from -90 to 90"

// The heights of the sun that count as twilight. Both ends are included.
pub type Band { pub readonly low: Height, pub readonly high: Height, low_sine: F64, high_sine: F64 }
  where low_sine <= high_sine
  claim identical(@low_sine, @low.to_radians().sin())
  claim identical(@high_sine, @high.to_radians().sin())

pub fn Band.new(low: Height, high: Height) -> Band {
  require low < high

  claim result.low == low and result.high == high

  Band { low, high, low_sine: low.to_radians().sin(), high_sine: high.to_radians().sin() }
}

pub fn Band.width(self) -> F64 { @high - @low }

// A float holds a typed height only to within 1e-14°, so -0.7 to -0.2 comes to a little under 0.5.
// This is the most that the writer can have meant.
pub fn Band.width_past_rounding(self) -> F64 { @width() + 1e-13 }

pub type Sine = F64 where -1.0 <= it <= 1.0

pub fn Band.light(self, sine: Sine) -> Light {
  // The three classes leave no gap, and don't overlap.
  claim (result == :day) == (sine > @high_sine)
  claim (result == :twilight) == (@low_sine <= sine <= @high_sine)
  claim (result == :night) == (sine < @low_sine)

  if sine > @high_sine { :day } else if sine < @low_sine { :night } else { :twilight }
}

// A rising sun never makes a place darker, so the band has no holes in it.
pub proof fn higher_is_never_darker(band: Band, lower: Sine, higher: Sine) {
  require lower <= higher

  claim if band.light(lower) == :day { band.light(higher) == :day }
  claim if band.light(higher) == :night { band.light(lower) == :night }
}

// The sun at one moment, and the way that it's heading.
pub data Sky { sun: Direction, drift: Direction }

pub fn Sky.new(planet: Planet, time: F64) -> Sky {
  Sky { sun: planet.sun(time), drift: planet.sun_drift(time) }
}

// Rounding can take the product of two unit vectors just past 1.
fn Sky.sine(self, place: Direction) -> Sine { @sun.dot(place).clamp(-1.0, 1.0) }

// In degrees.
pub fn Sky.sun_height(self, place: Direction) -> F64 { @sine(place).asin().to_degrees() }

pub fn Sky.light(self, place: Direction, band: Band) -> Light {
  // A place's light goes by the heights that the writer chose.
  claim (result == :day) == (@sine(place) > band.high.to_radians().sin())
  claim (result == :night) == (@sine(place) < band.low.to_radians().sin())

  band.light(@sine(place))
}

pub fn Sky.is_on_side(self, place: Direction, side: Side) -> Bool {
  match side {
    :dusk => @drift.dot(place) <= 0.0
    :dawn => @drift.dot(place) > 0.0
    :either => true
  }
}
