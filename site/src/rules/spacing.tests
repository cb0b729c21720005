import ./examples { book_of, note, six_rows, tall, verse }
import ./galley { Cost, Millimeters, Sequel, Slug }
import ./layout { lay_out }

// The tops of the first `count` blocks, on a page with 100 mm of room.
fn tops(heights: List<Millimeters>, count: Size) -> List<Int> {
  slugs = heights.map(height => Slug { height, forbidden_turns: 0, turn_price: 0 })
  galley = Galley { slugs, room: 100, least_gap: 4, page_price: 0, sequel: Sequel {} }
  tops_on(galley, Page { number: 2, from: 0, to: count, cost: Cost {} })
}

test "a page is filled by stretching or squeezing its gaps" {
  expect tops([20, 30, 22, 50], 3) == [0, 34, 78]
  expect tops([30, 30, 32, 50], 3) == [0, 34, 68]
}

test "gaps stretch only so far, and not at all on a song's last page" {
  expect tops([20, 20, 90], 2) == [0, 38]
  expect tops([20, 20], 2) == [0, 30]
  expect tops([20], 0).is_empty()
}

test "lyrics and notes are framed at their own heights, below the heading" {
  setting = lay_out(book_of([[six_rows(note()), tall(40), six_rows(verse(true))]]))[0]
  expect frames_on(setting, setting.pages[0]).map(it => (it.at, it.top, it.height))
    == [(0, 36, 34), (1, 80, 40), (2, 130, 38)]
}
