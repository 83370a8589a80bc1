// Which pixels are land: from the writer's drawing, or from seas that are invented for her.
import math { pi, tau }
import parallel
import random
import ./grid { Direction, Grid, Pixel, direction }
import ./waters { Waters }

pub type Land {
  pub readonly grid: Grid,
  is_dry: List<Bool>,
  waters: List<Waters>,                    // for each column
  pub readonly is_any_lost: Bool = false,  // Some drawn land shares a pixel with drawn sea.
}
  claim @is_dry.size == @grid.width * @grid.height() and @waters.size == @grid.width

pub fn Land.select(grid: Grid, is_land: pure fn(Pixel) -> Bool) -> Land {
  is_dry = parallel.filled_by(grid.width * grid.height(), at => {
    is_land(Pixel { row: u16(at / grid.width), column: u16(at % grid.width) })
  })

  waters = parallel.filled_by(grid.width, column => {
    Waters(grid, row => not is_dry[row * grid.width + column])
  })

  Land { grid, is_dry, waters }
}

pub fn Land.has(self, pixel: Pixel) -> Bool {
  @grid.has(pixel) and @is_dry[pixel.row * @grid.width + pixel.column]
}

// The pixel for a place that the writer typed, in degrees.
pub fn Land.pixel_at(self, north: F64, east: F64) -> Pixel {
  claim @grid.is_at(result, north, east)

  // A place on the edge of a pixel of land is never at sea.
  claim every pixel: Pixel {
    if @has(pixel) and @grid.is_at(pixel, north, east) { @has(result) }
  }

  pixels = @grid.pixels_at(north, east)
  pixels.first_where(pixel => @has(pixel)) else pixels[0]
}

// A negative number of columns goes west.
pub fn Land.waters_east_of(self, pixel: Pixel, columns: Int) -> read Waters {
  (at, width) = (pixel.column + columns, @grid.width)
  @waters[if at < 0 { at + width } else if at >= width { at - width } else { at }]
}

// Lines and columns are counted from 1.
pub type DrawingError = empty | ragged(line: Int) | unknown_mark(line: Int, column: Int)

pub fn DrawingError.message(self) -> Text {
  match self {
    :empty => "the drawing is empty"
    :ragged(line) => "line {line} isn't the same length as line 1"
    :unknown_mark(line, column) =>
      "line {line}, column {column}: use # for land, and . or ~ for sea"
  }
}

fn parse_drawing(drawing: Str) -> List<List<Bool>> {
  var rows = List<List<Bool>>()
  for index, line in drawing.trim_end().lines() {
    var row = List<Bool>()
    for mark in line.trim_end().chars {
      if mark is not '#' | '.' | '~' { fail DrawingError.unknown_mark(index + 1, row.size + 1) }
      row.push(mark == '#')
    }

    if index > 0 and row.size != rows[0].size { fail DrawingError.ragged(index + 1) }
    rows.push(row)
  }

  if rows.is_empty() { fail DrawingError.empty }
  rows
}

// The cells that overlap a pixel, when a line of cells is stretched over a line of pixels. With the
// two swapped, it gives the pixels that overlap a cell.
fn cells_under<T>(cells: [T], pixel: Int, pixel_count: Int) -> [T] {
  require 0 <= pixel < pixel_count

  cells[pixel * cells.size / pixel_count..((pixel + 1) * cells.size).ceil_div(pixel_count)]
}

// Stretches the drawing over the globe. A pixel with any sea in it is sea, so that a narrow strait
// isn't lost on a coarse map.
pub fn Land.from_drawing(grid: Grid, drawing: Str) -> Land {
  rows = parse_drawing(drawing)
  var land = Land.select(grid, pixel => {
    cells_under(rows, pixel.row, grid.height())
      .all(row => not cells_under(row, pixel.column, grid.width).has(false))
  })

  land.is_any_lost = land.has_sea_over_land_of(rows)
  land
}

fn Land.has_sea_over_land_of(self, drawing: [List<Bool>]) -> Bool {
  for row in 0..@grid.height() {
    pixels = @is_dry[row * @grid.width..(row + 1) * @grid.width]
    for line in cells_under(drawing, row, @grid.height()) {
      for cell, is_land in line {
        if is_land and cells_under(pixels, cell, line.size).has(false) { return true }
      }
    }
  }

  false
}

pub type Percent = F64 where 0.0 <= it <= 100.0, "must be from 0 to 100"

// Invented terrain is a sum of waves through the globe, so it has no seam and no pinch at a pole.
data Wave { heading: Direction, phase: F64, height: F64 }

fn invent_waves(seed: Int) -> List<Wave> {
  var rng = random.new(seed), waves = List<Wave>()
  for index in 0..120 {
    frequency = 2.0 * 1.032.powi(index)
    heading = direction((2.0 * rng.float() - 1.0).asin(), tau * rng.float()).scale(frequency)
    waves.push(Wave { heading, phase: tau * rng.float(), height: frequency.pow(-0.9) })
  }

  waves
}

fn elevation(waves: [Wave], place: Direction) -> F64 {
  waves.sum(wave => wave.height * (wave.heading.dot(place) + wave.phase).sin())
}

// This samples an even spiral and not the pixels, so a finer map has the same coasts.
fn sea_level(waves: [Wave], sea: Percent) -> F64 {
  if sea == 0.0 { return -F64.infinity() }
  if sea == 100.0 { return F64.infinity() }

  count = 10_000
  golden_angle = pi * (3.0 - 5.0.sqrt())
  samples = List.filled_by(count, index => {
    latitude = (F64(2 * index + 1) / F64(count) - 1.0).asin()
    elevation(waves, direction(latitude, F64(index) * golden_angle))
  })

  rank = (sea / 100.0 * F64(count - 1)).to_int() else panic("a percentage is finite")
  samples.sorted_by(sample => sample)[rank]
}

pub fn Land.invent(grid: Grid, seed: Int, sea: Percent) -> Land {
  waves = invent_waves(seed)
  level = sea_level(waves, sea)
  Land.select(grid, pixel => elevation(waves, grid.center(pixel)) > level)
}
