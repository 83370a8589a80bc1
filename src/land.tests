import ./grid { every_pixel }
import ./region { Region }

fn Land.drawn(self) -> Text {
  var text = ""
  for at, is_dry in @is_dry {
    if at > 0 and at % @grid.width == 0 { text.add("\n") }
    text.add(if is_dry { "#" } else { "." })
  }

  text
}

fn Land.percent(self) -> F64 {
  100.0 * Region.select(@grid, pixel => @has(pixel)).share_of_globe(@grid)
}

test "a small drawing is stretched over the map" {
  land = Land.from_drawing(Grid(8), each("#.\n~#", "#. \r\n.#\r\n\r\n"))
  expect land.drawn() == "####....\n####....\n....####\n....####"
}

test "a strait that's narrower than a pixel is kept" {
  expect Land.from_drawing(Grid(4), "####.#######").drawn() == "#.##\n#.##"
  expect Land.from_drawing(Grid(4), "###\n#.#\n###").drawn() == "#..#\n#..#"
}

test "a mistake in a drawing is named" {
  expect Land.from_drawing(Grid(4), each("", "\n \n")) fails :empty
  expect Land.from_drawing(Grid(4), each("##\n#", "\n##", "#\n\n#")) fails :ragged(2)
  expect Land.from_drawing(Grid(4), "###\n#.é") fails :unknown_mark(2, 3)
}

test "invented seas cover the share that was asked for" {
  sea = each(10.0, 71.0)
  expect (Land.invent(Grid(120), each(1, -7), sea).percent() + sea - 100.0).abs() < 1.0
}

test "a planet can be all land or all sea" {
  expect not Land.invent(Grid(36), 1, 0.0).is_dry.has(false)
  expect not Land.invent(Grid(36), 1, 100.0).is_dry.has(true)
}

test "invented seas lose no drawn land" { expect not Land.invent(Grid(36), 1, 40.0).is_any_lost }

test "the seed decides the seas" {
  expect Land.invent(Grid(36), 1, 40.0).drawn() == Land.invent(Grid(36), 1, 40.0).drawn()
  expect Land.invent(Grid(36), 1, 40.0).drawn() != Land.invent(Grid(36), 2, 40.0).drawn()
}

test "a pixel is sea just if some drawn sea overlaps it, at any two sizes" (seed: Int) {
  var rng = random.new(seed)
  grid = Grid(2 * rng.between(2, 12))
  (lines, marks) = (rng.between(1, 30), rng.between(1, 30))
  (sea_line, sea_mark) = (rng.below(lines), rng.below(marks))
  drawing = List.filled_by(lines, line => {
    if line != sea_line { return "#".repeat(marks) }
    "{"#".repeat(sea_mark)}~{"#".repeat(marks - sea_mark - 1)}"
  })

  land = Land.from_drawing(grid, drawing.join("\n"))
  for pixel in every_pixel(grid) {
    is_wet = overlaps(pixel.row, grid.height(), sea_line, lines)
      and overlaps(pixel.column, grid.width, sea_mark, marks)
    expect land.has(pixel) == not is_wet
  }
}

// When one line is cut into pixels and also into cells, whether these two share more than a point.
fn overlaps(pixel: Int, pixels: Int, cell: Int, cells: Int) -> Bool {
  max(pixel * cells, cell * pixels) < min((pixel + 1) * cells, (cell + 1) * pixels)
}
