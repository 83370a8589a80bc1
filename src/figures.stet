// How numbers, dates and places are written, in the summary and in both files.
import ./grid { Grid, Pixel }
import ./journey { Journey }
import ./typed { past_rounding }

// With as many of these decimal places as it needs.
pub fn number(value: F64, places: Int) -> Text {
  text = value.to_fixed(places).without_trailing_zeros()
  if text == "-0" { "0" } else { text }
}

// These decimal places, or more if a value of this size needs them to show two digits.
pub fn places_for(size: F64, places: Int) -> Int {
  (1.0 - size.log10().floor()).to_int_clamped(places, 100)
}

// For a time, a length or an area, which can be of any size.
pub fn measure(value: F64, places: Int) -> Text { number(value, places_for(value, places)) }

// Rounding mustn't take a move's speed above the city's.
pub fn move_speed(journey: Journey, km: F64, places: Int) -> Text {
  text = measure(km / journey.step_hours(), places)
  rounded = text.to_float() else panic("a measure is a number")
  if rounded > journey.speed { journey.speed.without_exponent() } else { text }
}

// It has enough decimal places to tell one step from the next.
pub fn day(journey: Journey, step: Int) -> Text {
  places = (-journey.time(1).log10()).ceil().to_int_clamped(2, 100)
  "day {number(journey.time(step), places)}"
}

pub fn date(journey: Journey, step: Int) -> Text {
  time = journey.time(step)
  year = number((past_rounding(time) / journey.planet.year).floor() + 1.0, 0)
  season = journey.planet.northern_season(past_rounding(time))
  "{day(journey, step)} (year {year}, northern {season.name})"
}

pub fn place(grid: Grid, pixel: Pixel) -> Text {
  north = grid.latitude(pixel.row).to_degrees()
  east = grid.longitude(pixel.column).to_degrees()
  latitude = "{number(north.abs(), 2)}°{if north < 0.0 { "S" } else { "N" }}"
  "{latitude} {number(east.abs(), 2)}°{if east < 0.0 { "W" } else { "E" }}"
}
