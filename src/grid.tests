// Row by row, from the northwest corner.
pub fn every_pixel(grid: Grid) -> List<Pixel> {
  List.filled_by(grid.width * grid.height(), at => {
    Pixel { row: u16(at / grid.width), column: u16(at % grid.width) }
  })
}

test "a pixel's center lies in that pixel" {
  grid = Grid(each(4, 10, 36))
  for pixel in every_pixel(grid) {
    center = grid.center(pixel)
    expect grid.pixels_at(latitude_of(center).to_degrees(), longitude_of(center).to_degrees())
      == [pixel]
  }
}

test "the poles and both sides of the edge are on the map" {
  grid = Grid(36)
  expect grid.pixels_at(90.0, -180.0) == [Pixel { row: 0, column: 0 }, Pixel { row: 0, column: 35 }]
  expect grid.pixels_at(-90.0, 180.0)
    == [Pixel { row: 17, column: 0 }, Pixel { row: 17, column: 35 }]
  expect grid.pixels_at(0.5, 179.5) == [Pixel { row: 8, column: 35 }]
}

test "a corner that's typed in hundredths of a degree is in four pixels" {
  (grid, hundredths) = (Grid(36_000), 179 * each(-50..=50))
  degrees = "{hundredths}e-2".to_float() else panic("it's a number")
  pixels = grid.pixels_at(degrees, degrees)
  expect pixels.size == 4
  expect pixels[0] == Pixel { row: u16(9000 - hundredths), column: u16(18_000 + hundredths) }
}

test "distances agree with the angle between two vectors" {
  grid = Grid(18)
  for from in every_pixel(grid) {
    for to in every_pixel(grid) {
      (a, b) = (grid.center(from), grid.center(to))
      expect grid.angle_between(from, to).is_near(a.cross(b).length().atan2(a.dot(b)), 1e-7)
    }
  }
}

test "pixels are neighbors across the edge and over a pole" {
  grid = Grid(18)
  across = grid.angle_between(Pixel { row: 4, column: 0 }, Pixel { row: 4, column: 17 })
  over = grid.angle_between(Pixel { row: 0, column: 2 }, Pixel { row: 0, column: 11 })
  expect across.to_degrees().is_near(20.0, 1e-9) and over.to_degrees().is_near(20.0, 1e-9)
}

test "the table of haversines has their true values, even on the widest map" {
  grid = Grid(each(4, 6, 720, 65_534))
  for columns, kept in grid.haversines {
    expect kept == haversine(F64(columns) * grid.pixel_angle())
  }
}
