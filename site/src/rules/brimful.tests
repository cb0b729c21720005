import ./book { Line }
import ./examples { book_of, music, score, tall, ticked }

test "a song that follows a one-page song is turned in its repeat" {
  repeated = [tall(90), tall(90), music(Line { height: 90, closes_repeat: true })]
  expect tally(Edition(book_of([[tall(90)], repeated])))
    == Tally { pages: 4, turns: 1, awkward_turns: 1, turn_backs: 1 }
  expect tally(Edition(book_of([repeated]))) == Tally { pages: 3 }
}

test "filled pages can make a jump turn where the builder doesn't" {
  expect tally(Edition(book_of([score("- - |: 1.+:| - -", height: 90)])))
    == Tally { pages: 4, turns: 1, jumps: 1 }
}

test "filled pages take no notice of a tick for a new page" (saved: book.Book) {
  var unticked = copy saved
  for edit song in unticked.songs {
    for at in 0..song.blocks.size { song.blocks[at].starts_page = false }
  }

  expect tally(Edition(saved)) == tally(Edition(unticked))
}

expect tally(Edition(book_of([List.filled(4, ticked(tall(30)))]))) == Tally { pages: 2 }
