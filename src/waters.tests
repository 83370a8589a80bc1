test "a stretch of a column is dry just if none of its rows is sea" (bits: u8) {
  grid = Grid(16)
  waters = Waters(grid, row => ((bits >> row) & 1) == 1)
  for top in 0..8 {
    var is_dry = true
    for bottom in top..8 {
      is_dry = is_dry and ((bits >> bottom) & 1) == 0
      expect waters.is_dry(grid.tangent(bottom), grid.tangent(top)) == is_dry
    }
  }
}

test "on the widest map, a sea takes in its own shores, and leaves the next row's center dry" {
  (grid, parity) = (Grid(65_534), each(0, 1))
  waters = Waters(grid, row => row % 2 == parity)
  for row in 0..grid.height() {
    edge = (grid.latitude(row) + grid.pixel_angle() / 2.0).tan()
    expect row == 0 or not waters.is_dry(edge, edge)
    expect waters.is_dry(grid.tangent(row), grid.tangent(row)) == (row % 2 != parity)
  }
}
