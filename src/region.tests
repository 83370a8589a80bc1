fn region_of(grid: Grid, bits: u32) -> Region {
  Region.select(grid, pixel => ((bits >> (pixel.row * 8 + pixel.column)) & 1) == 1)
}

test "a region has just the pixels that were selected, once each" (bits: u32) {
  grid = Grid(8)
  region = region_of(grid, bits)
  var expected = List<Pixel>()
  for at in 0..32 {
    pixel = Pixel { row: u16(at / 8), column: u16(at % 8) }
    expect region.has(pixel) == (((bits >> at) & 1) == 1)
    if region.has(pixel) { expected.push(pixel) }
  }

  expect region.pixels() == expected
  expect region.is_empty() == (bits == 0)
}

test "a quarter of the globe is north of 30°N" {
  grid = Grid(36)
  expect Region.select(grid, pixel => pixel.row < 6).share_of_globe(grid).is_near(0.25, 1e-12)
}

test "regions add and subtract pixel by pixel" (a: u32, b: u32, c: u32) {
  grid = Grid(8)
  var dropped = region_of(grid, b)
  dropped.add(region_of(grid, c))
  expect region_of(grid, a).without(grid, dropped) == region_of(grid, a & ~(b | c))
}
