test "a taller line has more staves" {
  staves =
    [12, 33, 34, 50, 66].map(height => engrave(Line { height }, "", 144.0, 1).staff_tops.size)
  expect staves == [1, 1, 2, 3, 4]
}

test "the staves and the words stay inside the line's own height and width" (
  line: Line,
  text: Text,
) {
  engraving = engrave(line, text, 116.0, 7)
  expect engraving.top() >= headroom
  expect engraving.bottom() - 4.0 * engraving.space + engraving.words_drop <= F64(line.height)
  for word in engraving.words {
    expect word.x + F64(width_of(word.text)) * engraving.font_size / 100.0 <= 116.0
  }
}
