// Rules out most of the moves to one pixel that touch sea, without following each of them.
//
// It follows all the arcs from that pixel at once, a column at a time, as fans of slopes. Each sea
// that a fan meets cuts its shadow out of the fan. That takes time for each column that's in sight,
// however many places there are to come from.
import ./crossing {
  Passage, Slope, Way, gets_through, is_dry_between, slope_through, steepest, tangent_after,
}
import ./grid { Grid, Pixel, Tangent, Turn }
import ./land { Land }
import ./waters { Sea, Waters }

// Both ends are included.
data Fan { low: Slope, high: Slope }

fn Fan.has(self, slope: Slope) -> Bool { @low <= slope <= @high }

spec fn is_in(fans: [Fan], slope: Slope) -> Bool {
  any fan in fans { fan.has(slope) }
}

// A shadow is aimed this far inside its sea, as a tangent, to leave room for rounding. A tangent
// changes at least as fast as its angle, so that's at most a tenth of the sea's margin, and the
// shadow still covers all of its pixels. It only affects the speed.
const inset = 1e-10

// The arcs that meet this sea as they pass through its column.
fn shadow_of(sea: Sea, passage: Passage) -> Fan? {
  claim every slope: Slope {
    if result is some(shadow) and shadow.has(slope) {
      sea.touches(passage.south(slope), passage.north(slope))
    }
  }

  Passage { start, entry, exit } = passage
  (south, north) = (sea.south + inset, sea.north - inset)
  lowest = min(slope_through(start, south, entry), slope_through(start, south, exit))
  highest = max(slope_through(start, north, entry), slope_through(start, north, exit))
  low = try Slope.of(max(lowest, -steepest))
  high = try Slope.of(min(highest, steepest))

  // Trying the two ends means that the proof needn't follow the rounding above.
  if not (sea.south <= passage.north(low) and passage.south(high) <= sea.north) { return none }
  prove every slope: Slope {
    if low <= slope <= high { sea.touches(passage.south(slope), passage.north(slope)) }
  } by {
    steeper_passes_farther_north(passage, low, slope)
    steeper_passes_farther_north(passage, slope, high)
  }

  Fan { low, high }
}

proof fn steeper_passes_farther_north(passage: Passage, less: Slope, more: Slope) {
  require less <= more

  claim passage.south(less) <= passage.south(more) and passage.north(less) <= passage.north(more)

  steeper_is_farther_north(passage.start, less, more, passage.entry)
  steeper_is_farther_north(passage.start, less, more, passage.exit)
}

proof fn steeper_is_farther_north(start: Tangent, less: Slope, more: Slope, turn: Turn) {
  require less <= more

  claim tangent_after(start, less, turn) <= tangent_after(start, more, turn)

  prove less * turn.sin <= more * turn.sin
}

// What's left of the fans after one more column.
fn fans_past(fans: [Fan], passage: Passage, waters: Waters) -> List<Fan> {
  claim every slope: Slope {
    if is_in(fans, slope) and passage.is_clear(waters, slope) { is_in(result, slope) }
  }

  var left = List<Fan>()
  for fan in fans { add_unshaded(edit left, fan, passage, waters) }

  left
}

// Adds the parts of this fan that are in no sea's shadow.
fn add_unshaded(edit fans: List<Fan>, fan: Fan, passage: Passage, waters: Waters) {
  claim every slope: Slope {
    if is_in(old fans, slope) or (fan.has(slope) and passage.is_clear(waters, slope)) {
      is_in(fans, slope)
    }
  }

  var rest = fan
  north = passage.north(fan.high)
  for index in waters.count_south_of(passage.south(fan.low))..waters.seas.size {
    invariant every slope: Slope {
      if fan.has(slope) and passage.is_clear(waters, slope) {
        is_in(fans, slope) or rest.has(slope)
      }
    }

    sea = waters.seas[index]
    if sea.south > north { break }
    shadow = shadow_of(sea, passage) else continue

    rest = cut_out(edit fans, rest, shadow) else return
  }

  fans.push(rest)
}

// Adds the part of this fan that's below the shadow, and returns the part that's above it.
fn cut_out(edit fans: List<Fan>, fan: Fan, shadow: Fan) -> Fan? {
  claim every slope: Slope {
    if is_in(old fans, slope) { is_in(fans, slope) }
  }

  claim every slope: Slope {
    if fan.has(slope) and not shadow.has(slope) {
      is_in(fans, slope) or (result is some(above) and above.has(slope))
    }
  }

  if fan.low < shadow.low {
    fans.push(Fan { low: fan.low, high: min(shadow.low, fan.high) })
  }

  if shadow.high >= fan.high { return none }
  Fan { low: max(fan.low, shadow.high), high: fan.high }
}

// The fans that get to each column in turn, up to `span` columns away or until none is left.
fn look(land: Land, origin: Pixel, way: Way, span: Size) -> List<List<Fan>> {
  require land.grid.has(origin)

  claim every slope: Slope, columns: Size {
    if columns <= span
        and 2 * columns < land.grid.width
        and gets_through(land, origin, way, slope, columns) {
      columns < result.size and is_in(result[columns], slope)
    }
  }

  grid = land.grid
  var seen: List<List<Fan>> = [[Fan { low: -steepest, high: steepest }]]
  for crossed in 0..min(span, grid.width / 2 - 1) {
    invariant seen.size == crossed + 1
    invariant every slope: Slope, columns: Size {
      if columns <= crossed and gets_through(land, origin, way, slope, columns) {
        is_in(seen[columns], slope)
      }
    }

    waters = land.waters_east_of(origin, way * crossed)
    fans = fans_past(seen[crossed], Passage(grid, origin, crossed), waters)
    prove every slope: Slope, columns: Size {
      if crossed < columns
          and 2 * columns < grid.width
          and gets_through(land, origin, way, slope, columns) {
        is_in(fans, slope)
      }
    } by {
      prove gets_through(land, origin, way, slope, crossed)
    }

    if fans.is_empty() { break }
    seen.push(fans)
  }

  seen
}

pub type Sight {
  east: List<List<Fan>>,
  west: List<List<Fan>>,
  pub readonly depth: Int,  // Nothing is in sight that's more columns away than this.
}

// Each dry move to this pixel that spans at most this many columns is in sight.
pub spec fn Sight.misses_nothing(self, land: Land, to: Pixel, span: Size) -> Bool {
  every from: Pixel {
    if land.grid.has(from)
        and land.grid.columns_east(from.column, to.column).abs() <= span
        and is_dry_between(land, from, to) {
      land.grid.columns_east(from.column, to.column).abs() <= @depth and @has(land.grid, from, to)
    }
  }
}

pub fn Sight.new(land: Land, to: Pixel, span: Size) -> Sight {
  require land.grid.has(to)

  claim result.misses_nothing(land, to, span)

  (east, west) = (look(land, to, 1, span), look(land, to, -1, span))
  depth = if crossing.is_dry_to_either_pole(land, to) {
    land.grid.width / 2
  } else {
    max(east.size, west.size) - 1
  }

  Sight { east, west, depth }
}

// It's true of some moves that touch sea, such as those that meet it only in the last half column.
pub fn Sight.has(self, grid: Grid, from: Pixel, to: Pixel) -> Bool {
  slope = crossing.slope_back(grid, from, to) else return true
  east = grid.columns_east(to.column, from.column)
  seen = if east > 0 { @east[..] } else { @west[..] }
  east.abs() < seen.size and seen[east.abs()].any(fan => fan.has(slope))
}
