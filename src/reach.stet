// Which pixels are one move apart. That depends only on their rows and on how many columns are
// between them, so it's worked out once.
import ./grid { Grid, Pixel }
import ./journey { Journey }
import ./region { Region, Run }

// For each row that's in reach, from `first_row` on, the most columns that a move from it can span.
data RowReach { first_row: Int, spans: List<Size> }

pub type Reach { rows: List<RowReach> }

pub fn Reach.new(journey: Journey) -> Reach {
  Reach { rows: List.filled_by(journey.land.grid.height(), row => RowReach(journey, row)) }
}

fn is_in_reach(journey: Journey, from_row: Int, to_row: Int, columns: Int) -> Bool {
  journey.land.grid.separation(from_row, to_row, columns) <= journey.step_separation()
}

fn RowReach.new(journey: Journey, to_row: Int) -> RowReach {
  grid = journey.land.grid
  var first_row = to_row, spans = List<Size>()
  while first_row > 0 and is_in_reach(journey, first_row - 1, to_row, 0) { first_row -= 1 }
  for row in first_row..grid.height() {
    if not is_in_reach(journey, row, to_row, 0) { break }
    var span = 0
    while span < grid.width / 2 and is_in_reach(journey, row, to_row, span + 1) { span += 1 }
    spans.push(span)
  }

  RowReach { first_row, spans }
}

// The most columns that a move between these rows can span, or none if they're too far apart.
pub fn Reach.span(self, from_row: u16, to_row: u16) -> Size? {
  reach = @rows[to_row]
  reach.spans.get(from_row - reach.first_row)
}

pub spec fn Reach.allows(self, grid: Grid, from: Pixel, to: Pixel) -> Bool {
  grid.has(from)
    and grid.has(to)
    and @span(from.row, to.row) is some(span)
    and grid.columns_east(from.column, to.column).abs() <= span
}

// A run that a move into some row could start from, and the most columns that the move can span.
pub data Source { run: Run, span: Size }

// The nearest rows come first.
pub fn Reach.sources(self, region: Region, to_row: u16) -> List<Source> {
  claim every run in region.runs {
    if @span(run.row, to_row) is some(span) { result.has(Source { run, span }) }
  }

  sources = region.runs.filter_map(run => @span(run.row, to_row).map(span => Source { run, span }))
  sources.sorted_by(source => (Int(source.run.row) - to_row).abs())
}

pub fn Source.spans(self, grid: Grid, from_column: u16, to_column: u16) -> Bool {
  grid.columns_east(from_column, to_column).abs() <= @span
}

// The run's pixel that's the fewest columns away, going either way around.
pub fn Source.nearest(self, grid: Grid, column: u16) -> Pixel {
  require @run.last < grid.width, column < grid.width

  // So if this pixel is out of reach, the search can skip the whole run.
  claim @run.has(result)
  claim every other: u16 {
    if @run.first <= other <= @run.last {
      grid.columns_east(result.column, column).abs() <= grid.columns_east(other, column).abs()
    }
  }

  Run { row, first, last } = @run
  if first <= column <= last { return Pixel { row, column } }
  is_first = grid.columns_east(first, column).abs() <= grid.columns_east(last, column).abs()
  Pixel { row, column: if is_first { first } else { last } }
}
