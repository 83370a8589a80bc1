// Sets of pixels. The search keeps one for every time step, so they're stored as runs along rows.
import parallel
import ./grid { Grid, Pixel }

// Both ends are included. A run doesn't go across the map's edge.
pub data Run { row: u16, first: u16, last: u16 } where first <= last

pub fn Run.has(self, pixel: Pixel) -> Bool { pixel.row == @row and @first <= pixel.column <= @last }

pub spec fn covers(runs: [Run], pixel: Pixel) -> Bool {
  any run in runs { run.has(pixel) }
}

pub type Region { pub readonly runs: List<Run> }

pub fn Region.has(self, pixel: Pixel) -> Bool { @runs.any(run => run.has(pixel)) }
pub fn Region.is_empty(self) -> Bool { @runs.is_empty() }

pub fn Region.empty() -> Region { Region { runs: [] } }

pub fn Region.of(pixel: Pixel) -> Region {
  claim every other: Pixel { covers(result.runs, other) == (other == pixel) }

  Region { runs: [Run { row: pixel.row, first: pixel.column, last: pixel.column }] }
}

// The pixels of one row that pass the test.
pub fn runs_in_row(grid: Grid, row: u16, passes: pure fn(Pixel) -> Bool) -> List<Run> {
  claim every pixel: Pixel {
    covers(result, pixel) == (pixel.row == row and pixel.column < grid.width and passes(pixel))
  }

  var runs = List<Run>(), first = 0
  for column in 0..grid.width {
    invariant 0 <= first <= column
    invariant every pixel: Pixel {
      covers(runs, pixel) == (pixel.row == row and pixel.column < first and passes(pixel))
    }

    invariant every pixel: Pixel {
      if pixel.row == row and first <= pixel.column < column { passes(pixel) }
    }

    if not passes(Pixel { row, column: u16(column) }) {
      if first < column {
        runs.push(Run { row, first: u16(first), last: u16(column - 1) })
      }

      first = column + 1
    }
  }

  if first < grid.width {
    runs.push(Run { row, first: u16(first), last: u16(grid.width - 1) })
  }

  runs
}

pub fn Region.by_rows(grid: Grid, runs_of: pure fn(u16) -> List<Run>) -> Region {
  claim every pixel: Pixel {
    if pixel.row < grid.height() and covers(runs_of(pixel.row), pixel) {
      covers(result.runs, pixel)
    }
  }

  claim every pixel: Pixel {
    if covers(result.runs, pixel) {
      any row in 0..grid.height() { covers(runs_of(u16(row)), pixel) }
    }
  }

  rows = parallel.filled_by(grid.height(), row => runs_of(u16(row)))
  Region { runs: join_rows(rows) }
}

fn join_rows(rows: [List<Run>]) -> List<Run> {
  claim every row in rows {
    every run in row { result.has(run) }
  }

  claim every run in result {
    any row in rows { row.has(run) }
  }

  var runs = List<Run>()
  for row in rows { runs.extend(row) }

  runs
}

pub fn Region.select(grid: Grid, passes: pure fn(Pixel) -> Bool) -> Region {
  claim every pixel: Pixel {
    covers(result.runs, pixel) == (grid.has(pixel) and passes(pixel))
  }

  Region.by_rows(grid, row => runs_in_row(grid, row, passes))
}

pub fn Region.add(edit self, other: Region) {
  claim every pixel: Pixel {
    covers(@runs, pixel) == (covers(old @runs, pixel) or covers(other.runs, pixel))
  }

  @runs.extend(other.runs)
}

pub fn Region.without(self, grid: Grid, other: Region) -> Region {
  claim every pixel: Pixel {
    if grid.has(pixel) and covers(@runs, pixel) and not covers(other.runs, pixel) {
      covers(result.runs, pixel)
    }
  }

  claim every pixel: Pixel {
    if covers(result.runs, pixel) { covers(@runs, pixel) }
  }

  Region.by_rows(grid, row => {
    kept = @rows_where(each_row => each_row == row)
    if kept.is_empty() { return [] }
    dropped = other.rows_where(each_row => each_row == row)
    runs_in_row(grid, row, pixel => kept.has(pixel) and not dropped.has(pixel))
  })
}

pub fn Region.rows_where(self, passes: fn(u16) -> Bool) -> Region {
  Region { runs: @runs.filter(run => passes(run.row)) }
}

pub fn Region.pixels(self) -> List<Pixel> {
  claim every pixel in result { covers(@runs, pixel) }
  claim result.is_empty() == @is_empty()

  var pixels = List<Pixel>()
  for run in @runs {
    for column in run.first..=run.last { pixels.push(Pixel { row: run.row, column }) }
  }

  pixels
}

// The part of the globe's surface that it covers, from 0 to 1.
pub fn Region.share_of_globe(self, grid: Grid) -> F64 {
  @runs.sum(run => F64(run.last - run.first + 1) * grid.pixel_share(run.row))
}
