fn every_pixel(grid: Grid) -> List<Pixel> {
  List.filled_by(grid.width * grid.height(), at => {
    Pixel { row: u16(at / grid.width), column: u16(at % grid.width) }
  })
}

test "a pixel's center lies in that pixel" {
  grid = Grid(each(4, 10, 36))
  for pixel in every_pixel(grid) {
    center = grid.center(pixel)
    expect grid.pixel_at(latitude_of(center), longitude_of(center)) == pixel
  }
}

test "the poles and both sides of the edge are on the map" {
  grid = Grid(36)
  expect grid.pixel_at(pi / 2.0, -pi) == Pixel { row: 0, column: 0 }
  expect grid.pixel_at(-pi / 2.0, pi) == Pixel { row: 17, column: 0 }
  expect grid.pixel_at(0.01, pi - 0.01) == Pixel { row: 8, column: 35 }
}

test "distances agree with the angle between two vectors" {
  grid = Grid(18)
  for from in every_pixel(grid) {
    for to in every_pixel(grid) {
      (a, b) = (grid.center(from), grid.center(to))
      expect grid.angle_between(from, to).is_near(a.cross(b).length().atan2(a.dot(b)), 1e-7)
    }
  }
}

test "pixels are neighbors across the edge and over a pole" {
  grid = Grid(18)
  across = grid.angle_between(Pixel { row: 4, column: 0 }, Pixel { row: 4, column: 17 })
  over = grid.angle_between(Pixel { row: 0, column: 2 }, Pixel { row: 0, column: 11 })
  expect across.to_degrees().is_near(20.0, 1e-9) and over.to_degrees().is_near(20.0, 1e-9)
}

test "the table of haversines has their true values, even on the widest map" {
  grid = Grid(each(4, 6, 720, 65_534))
  for columns, kept in grid.haversines {
    expect kept == haversine(F64(columns) * grid.pixel_angle())
  }
}
