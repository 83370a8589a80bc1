import ./region { Region }

fn Land.drawn(self) -> Text {
  var text = ""
  for at, is_dry in @is_dry {
    if at > 0 and at % @grid.width == 0 { text.add("\n") }
    text.add(if is_dry { "#" } else { "." })
  }

  text
}

fn Land.percent(self) -> F64 {
  100.0 * Region.select(@grid, pixel => @has(pixel)).share_of_globe(@grid)
}

test "a small drawing is stretched over the map" {
  land = Land.from_drawing(Grid(8), each("#.\n~#", "#. \r\n.#\r\n\r\n"))
  expect land.drawn() == "####....\n####....\n....####\n....####"
}

test "a strait that's narrower than a pixel is kept" {
  expect Land.from_drawing(Grid(4), "####.#######").drawn() == "#.##\n#.##"
  expect Land.from_drawing(Grid(4), "###\n#.#\n###").drawn() == "#..#\n#..#"
}

test "a mistake in a drawing is named" {
  expect Land.from_drawing(Grid(4), each("", "\n \n")) fails :empty
  expect Land.from_drawing(Grid(4), each("##\n#", "\n##", "#\n\n#")) fails :ragged(2)
  expect Land.from_drawing(Grid(4), "###\n#.é") fails :unknown_mark(2, 3)
}

test "invented seas cover the share that was asked for" {
  sea = each(10.0, 71.0)
  expect (Land.invent(Grid(120), each(1, -7), sea).percent() + sea - 100.0).abs() < 1.0
}

test "a planet can be all land or all sea" {
  expect not Land.invent(Grid(36), 1, 0.0).is_dry.has(false)
  expect not Land.invent(Grid(36), 1, 100.0).is_dry.has(true)
}

test "the seed decides the seas" {
  expect Land.invent(Grid(36), 1, 40.0).drawn() == Land.invent(Grid(36), 1, 40.0).drawn()
  expect Land.invent(Grid(36), 1, 40.0).drawn() != Land.invent(Grid(36), 2, 40.0).drawn()
}
