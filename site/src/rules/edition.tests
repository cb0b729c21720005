import ./examples { book_of, marked, tall }

test "a page's number finds its song, and a blank page isn't where a song starts" {
  edition = Edition(book_of([[tall(150)], [marked(tall(150)), tall(150)]]))
  chapters = List.filled_by(8, number => edition.sheet(number)?.chapter)
  expect chapters == [none, none, 0, 1, 1, 1, none, none]
  expect edition.chapters.map(chapter => chapter.title_page()) == [2, 4]
  expect (edition.last_page(), edition.last_spread()) == (5, 2)
}

test "a turn is found only after a right page whose own song goes on" {
  edition = Edition(book_of([List.filled(4, tall(150)), List.filled(3, tall(150))]))
  expect List.filled_by(10, number => edition.turn_after(number)?.to_page)
    == [none, none, none, 4, none, none, none, 8, none, none]
}

test "a book with no songs is just its title page" {
  edition = Edition(book_of([]))
  expect (edition.last_page(), edition.last_spread()) == (1, 0)
}
