import ./examples { book_of, tall }

// The first song is on pages 2 to 5, with ids 0 to 4, and the second is on page 6, with id 5.
fn two_songs() -> Book {
  book_of([List.filled(4, tall(150)), [tall(150)]]).with_distinct_ids()
}

test "turning past the end stops at the last pages, and chooses their song" {
  edition = Edition(two_songs())
  var sight = Sight()
  sight.open_at(edition, 9)
  expect (sight.spread(edition), sight.song_at(edition), sight.turning) == (3, 1, :onward)
  sight.open_at(edition, 0)
  expect (sight.spread(edition), sight.song_at(edition), sight.turning) == (0, 1, :back)
}

test "the pages follow the block that's changed, or else the chosen one" {
  edition = Edition(two_songs())
  var sight = Sight()
  sight.choose_block(edition, 0, 4)
  sight.follow(edition, 1)
  expect sight.spread(edition) == 1
  sight.follow(edition)
  expect sight.spread(edition) == 2
}
