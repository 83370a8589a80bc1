// The edges of a region, so that it can be drawn as one shape and not as thousands of squares.
import ./grid { Grid }
import ./region { Region }

// The top left corner of the pixel in column x and row y.
pub data Corner { x: Int, y: Int }

// For each corner, the corners that an edge leads to. Edges go clockwise around the region.
fn edges(grid: Grid, region: Region) -> Map<Corner, List<Corner>> {
  // A border of empty pixels closes the outlines at the map's edges.
  stride = grid.width + 2
  var is_inside = List.filled(stride * (grid.height() + 2), false)
  pixels = region.pixels()
  for pixel in pixels {
    is_inside[(pixel.row + 1) * stride + pixel.column + 1] = true
  }

  var next = Map<Corner, List<Corner>>()
  for pixel in pixels {
    (x, y) = (Int(pixel.column), Int(pixel.row))
    at = (y + 1) * stride + x + 1
    corners = [
      Corner { x, y },
      Corner { x: x + 1, y },
      Corner { x: x + 1, y: y + 1 },
      Corner { x, y: y + 1 },
    ]
    for side, neighbor in [at - stride, at + 1, at + stride, at - 1] {
      if not is_inside[neighbor] {
        next.get_or_insert(corners[side], []).push(corners[(side + 1) % 4])
      }
    }
  }

  next
}

// Closed loops, in steps of one pixel. Filling them by the even-odd rule gives just the region.
pub fn loops(grid: Grid, region: Region) -> List<List<Corner>> {
  var next = edges(grid, region), found = List<List<Corner>>()
  for start in next.keys() {
    // As many edges leave a corner as enter it, so a walk can only get stuck where it began.
    var corners = List<Corner>(), at = start
    loop {
      edit ends = next.get(at) else panic("an edge leaves each corner that one enters")
      at = ends.pop() else break
      corners.push(at)
    }

    if not corners.is_empty() { found.push(corners) }
  }

  found
}
