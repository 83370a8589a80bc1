test "each pole is seen from above, so east goes opposite ways around them" {
  expect coordinates(View.north.project(0.0, 0.0)) == "180 360"
  expect coordinates(View.south.project(0.0, 0.0)) == "180 0"
  expect coordinates(each(View.north, View.south).project(0.0, pi / 2.0)) == "360 180"
  expect coordinates(View.flat.project(pi / 4.0, pi / 2.0)) == "540 90"
}

test "a block of pixels is drawn by its corners, in the views that show it" {
  grid = Grid(8)
  region = Region.select(grid, pixel => pixel.row == 1 and 4 <= pixel.column < 6)
  expect View.flat.area_path(grid, region) == "M540 90 540 180 360 180 360 90Z"
  expect View.north.area_path(grid, region)
    == "M243.64 243.64 270 180 360 180 307.28 307.28 180 360 180 270Z"
  expect View.south.area_path(grid, region) == ""
}

test "a move across the edge isn't drawn across the map" {
  stops = [Pixel { row: 89, column: 0 }, Pixel { row: 89, column: 359 }]
  expect View.flat.route_path(Grid(360), stops) == "M1 179L-1 179M721 179L719 179"
  expect View.flat.route_path(Grid(360), stops.reversed()) == "M719 179L721 179M-1 179L1 179"
  expect View.north.route_path(Grid(360), stops).count("M") == 1
  expect View.south.route_path(Grid(360), stops) == ""
}

test "a move to the opposite meridian is drawn over the pole" {
  stops = [Pixel { row: 3, column: 0 }, Pixel { row: each(3, 14), column: 18 }]
  expect View.north.route_path(Grid(36), stops).contains("L180 180L")
}

test "the flat map has a meridian and a parallel every 30°" {
  lines = View.flat.graticule_path().split('M').list()[1..]
  expect lines.size == 17
  for index in 0..12 { expect lines[index] == "{60 * index} 360 {60 * index} 0" }
  for index in 0..5 {
    y = 300 - 60 * index
    expect lines[12 + index].starts_with("0 {y} ") and lines[12 + index].ends_with(" 720 {y}")
  }
}

test "a row that lies across the equator is drawn in both polar views" {
  grid = Grid(30)
  equator = Region.select(grid, pixel => pixel.row == 7)
  expect each(View.north, View.south).area_path(grid, equator) != ""
}

test "at any width, a polar view shows just the rows that reach into its half" {
  grid = Grid(2 * (each(2, 300, 32_668) + each(0..100)))
  for row in 0..grid.height() {
    place = grid.center(Pixel { row: u16(row), column: 0 })
    expect View.north.shows(place) == (2 * row < grid.height())
    expect View.south.shows(place) == (2 * (row + 1) > grid.height())
  }
}
