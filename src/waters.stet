// The seas in one column of the map. A latitude is given by its tangent, as a move's arc gives it.
import math { pi }
import ./grid { Grid }

// An arc that comes this close to a pixel, in radians, touches it. So rounding can't let the city
// slip between two seas that meet at a corner.
const margin = 1e-9

// An unbroken stretch of sea, with the margin at both ends.
pub data Sea { south: F64, north: F64 } where south <= north

pub spec fn Sea.touches(self, south: F64, north: F64) -> Bool {
  @south <= north and south <= @north
}

pub type Waters { pub readonly seas: List<Sea> }
  claim go_north(@seas)

spec fn go_north(seas: [Sea]) -> Bool {
  every later in 0..seas.size {
    every earlier in 0..later { seas[earlier].north <= seas[later].south }
  }
}

// The tangent of a latitude that's just off the top edge of this row.
fn shore(grid: Grid, row: Int, offset: F64) -> F64 {
  if row == 0 { return F64.infinity() }
  if row == grid.height() { return -F64.infinity() }
  (pi / 2.0 - F64(row) * grid.pixel_angle() + offset).tan()
}

pub fn Waters.new(grid: Grid, is_sea: fn(Int) -> Bool) -> Waters {
  var seas = List<Sea>()
  var below = grid.height()  // the last row of land so far, or the one past the south pole
  for row in reverse 0..grid.height() {
    if not is_sea(row) {
      below = row
    } else if row == 0 or not is_sea(row - 1) {
      sea = Sea { south: shore(grid, below, -margin), north: shore(grid, row, margin) }
      if seas.last() is some(last) and last.north > sea.south {
        panic("a tangent should rise with its latitude")
      }

      seas.push(sea)
    }
  }

  Waters { seas }
}

// How many of the seas are wholly south of here.
pub fn Waters.count_south_of(self, south: F64) -> Size {
  @seas.partition_point(sea => sea.north < south)
}

pub spec fn Waters.are_clear_of(self, south: F64, north: F64) -> Bool {
  every sea in @seas { not sea.touches(south, north) }
}

pub fn Waters.is_dry(self, south: F64, north: F64) -> Bool {
  claim if result { @are_clear_of(south, north) }

  next = @seas.get(@count_south_of(south)) else return true
  north < next.south
}
