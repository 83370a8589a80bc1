test "the loops enclose just the region" (bits: u32) {
  grid = Grid(8)
  region = Region.select(grid, pixel => ((bits >> (pixel.row * 8 + pixel.column)) & 1) == 1)
  var upright_edges = List<Corner>()
  for corners in loops(grid, region) {
    for at, from in corners {
      to = corners[(at + 1) % corners.size]
      expect (to.x - from.x).abs() + (to.y - from.y).abs() == 1
      if from.x == to.x {
        upright_edges.push(Corner { x: from.x, y: min(from.y, to.y) })
      }
    }
  }

  enclosed = Region.select(grid, pixel => {
    upright_edges.count(top => top.y == pixel.row and top.x <= pixel.column) % 2 == 1
  })

  expect enclosed.pixels() == region.pixels()
}
