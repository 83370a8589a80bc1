// Which pixels are one move apart. That depends only on their rows and on how many columns are
// between them, so it's worked out once.
import parallel
import ./grid { Grid, Pixel, fewer_columns_is_no_farther }
import ./journey { Journey }
import ./region { Region, Run }

// For each row from `first_row` on, the most columns that a move from it can span.
data RowReach { first_row: Size, spans: List<Size?> }

pub type Reach { rows: List<RowReach> }

// The table allows every move that's within the city's speed, and no other.
pub spec fn Reach.is_exact_for(self, journey: Journey) -> Bool {
  every from: Pixel, to: Pixel {
    @allows(journey.land.grid, from, to) == journey.is_within_speed(from, to)
  }
}

pub fn Reach.new(journey: Journey) -> Reach {
  claim result.is_exact_for(journey)

  grid = journey.land.grid
  limit = journey.step_separation()
  Reach { rows: parallel.filled_by(grid.height(), row => RowReach(grid, limit, row)) }
}

spec fn is_widest(grid: Grid, limit: F64, from_row: Int, to_row: Int, span: Size?) -> Bool {
  every columns in 0..=grid.width / 2 {
    (grid.separation(from_row, to_row, columns) <= limit)
      == (span is some(most) and columns <= most)
  }
}

fn widest_span(grid: Grid, limit: F64, from_row: Int, to_row: Int) -> Size? {
  require 0 <= from_row < grid.height(), 0 <= to_row < grid.height()

  claim is_widest(grid, limit, from_row, to_row, result)

  var count = 0
  while count <= grid.width / 2 and grid.separation(from_row, to_row, count) <= limit { count += 1 }

  prove every columns in count..=grid.width / 2 {
    not (grid.separation(from_row, to_row, columns) <= limit)
  } by {
    fewer_columns_is_no_farther(grid, from_row, to_row, count, columns, limit)
  }

  Size.of(count - 1)
}

// This tries every row, so it doesn't rely on those in reach being next to each other.
fn RowReach.new(grid: Grid, limit: F64, to_row: Int) -> RowReach {
  require 0 <= to_row < grid.height()

  claim every row in 0..grid.height() { is_widest(grid, limit, row, to_row, result.span(row)) }

  spans = List.filled_by(grid.height(), row => widest_span(grid, limit, row, to_row))
  first_row = spans.find_where(span => span is not none)
    else return RowReach { first_row: 0, spans: [] }
  last_row = spans.find_last_where(span => span is not none) else first_row
  RowReach { first_row, spans: copy spans[first_row..last_row + 1] }
}

fn RowReach.span(self, from_row: Int) -> Size? { try @spans.get(from_row - @first_row) }

// The most columns that a move between these rows can span, or none if they're too far apart.
pub fn Reach.span(self, from_row: u16, to_row: u16) -> Size? { @rows[to_row].span(from_row) }

pub spec fn Reach.allows(self, grid: Grid, from: Pixel, to: Pixel) -> Bool {
  grid.has(from)
    and grid.has(to)
    and @span(from.row, to.row) is some(span)
    and grid.columns_east(from.column, to.column).abs() <= span
}

// A run that a move into some row could start from, and the most columns that the move can span.
pub data Source { run: Run, span: Size }

// The nearest rows come first.
pub fn Reach.sources(self, region: Region, to_row: u16) -> List<Source> {
  claim every run in region.runs {
    if @span(run.row, to_row) is some(span) { result.has(Source { run, span }) }
  }

  claim every source in result {
    region.runs.has(source.run) and @span(source.run.row, to_row) == source.span
  }

  sources = region.runs.filter_map(run => @span(run.row, to_row).map(span => Source { run, span }))
  sources.sorted_by(source => (Int(source.run.row) - to_row).abs())
}

pub fn Source.spans(self, grid: Grid, from_column: u16, to_column: u16) -> Bool {
  grid.columns_east(from_column, to_column).abs() <= @span
}

// The run's pixel that's the fewest columns away, going either way around.
pub fn Source.nearest(self, grid: Grid, column: u16) -> Pixel {
  require @run.last < grid.width, column < grid.width

  // So if this pixel is out of reach, the search can skip the whole run.
  claim @run.has(result)
  claim every other: u16 {
    if @run.first <= other <= @run.last {
      grid.columns_east(result.column, column).abs() <= grid.columns_east(other, column).abs()
    }
  }

  Run { row, first, last } = @run
  if first <= column <= last { return Pixel { row, column } }
  is_first = grid.columns_east(first, column).abs() <= grid.columns_east(last, column).abs()
  Pixel { row, column: if is_first { first } else { last } }
}
