import ./book { Line }
import ./examples { music, note, verse }

test "the heading is added to the first block, and text is as tall as its rows" {
  two_rows = Block { ..verse(false), text: "Mu isamaa,\nmu õnn ja rõõm" }
  song = Song { id: 0, title: "", blocks: [music(Line { height: 31 }), two_rows, note()] }
  expect heights_in(song, :b5) == [51, 14, 9]
}

test "text wraps sooner on narrower paper" {
  long = Block { ..note(), text: "aaaa ".repeat(16) }
  expect height_of(long, :a4) == 9
  expect height_of(long, :a5) == 14
}
