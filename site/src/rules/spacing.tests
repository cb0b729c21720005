import ./galley { Cost, Millimeters, Sequel, Slug }

// The tops of the first `count` blocks, on a page with 100 mm of room.
fn tops(heights: List<Millimeters>, count: Size) -> List<Int> {
  slugs = heights.map(height => Slug { height, is_turn_forbidden: false, turn_price: 0 })
  galley = Galley { slugs, room: 100, least_gap: 4, page_price: 0, sequel: Sequel {} }
  tops_on(galley, Page {
    number: 2,
    from: 0,
    to: count,
    cost: Cost { forbidden_turns: 0, price: 0 },
  })
}

test "a page is filled by stretching or squeezing its gaps" {
  expect tops([20, 30, 22, 50], 3) == [0, 34, 78]
  expect tops([30, 30, 32, 50], 3) == [0, 34, 68]
}

test "gaps stretch only so far, and not at all on a song's last page" {
  expect tops([20, 20, 90], 2) == [0, 38]
  expect tops([20, 20], 2) == [0, 30]
  expect tops([20], 0).is_empty()
}
