fn in_columns(text: Str, columns: Int) -> Block { Block(text, column_width * F64(columns)) }

test "text is broken at a space, or else inside a word" {
  expect in_columns("Salt Gate", 9).lines == ["Salt Gate"]
  expect in_columns("Old Salt Gate", 8).lines == ["Old Salt ", "Gate"]
  expect in_columns("A Saltgate", 5).lines == ["A ", "Saltg", "ate"]
  expect in_columns("塩の門", 5).lines == ["塩の", "門"]
}

test "any text is kept whole, and within its width" (text: Text, extra: u8) {
  columns = 8 + Int(extra) % 20
  block = in_columns(text, columns)
  expect block.lines.join("") == text
  expect block.width() <= column_width * F64(columns)
}
