import ./examples { book_of, tall }

fn advice_for(height: LineHeight, lines: Size) -> Advice? {
  advise(Edition(book_of([List.filled(lines, tall(height))])), 0)
}

test "the advice is the least trim that helps" {
  // The heading, two lines and a gap fit in 216 mm once the lines are 96.
  expect advice_for(99, 4) == Advice { trim: 3, problems_left: 0 }
  expect advice_for(104, 4) == Advice { trim: 8, problems_left: 0 }
}

test "there's no advice if nothing is wrong, or if no small trim helps" {
  expect advice_for(96, 4) is none
  expect advice_for(105, 4) is none
}

test "a line isn't trimmed below the least height" {
  var song = copy book_of([[tall(14), tall(30)]]).songs[0]
  trim_lines(edit song, 3)
  expect song.blocks == [tall(14), tall(27)]
}
