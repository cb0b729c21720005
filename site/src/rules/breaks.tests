import ./galley { Sequel, Slug }

fn slug(height: Size, turn_price: Size = 1000, forbidden_turns: Size = 0) -> Slug {
  Slug { height, turn_price, forbidden_turns }
}

// Each page's number and its blocks, on pages that hold two blocks of 45.
fn cut(slugs: List<Slug>, first: Size = 2, sequel: Sequel = Sequel {}) -> List<Text> {
  galley = Galley { slugs, room: 100, least_gap: 4, page_price: 100, sequel }
  Breaks(galley).pages(first).map(page => "{page.number}: {page.from}-{page.to}")
}

test "a page is left short to put the turn at a cheap point" {
  slugs = [slug(45), slug(45), slug(45), slug(45, turn_price: 0), slug(45)]
  expect cut(slugs) == ["2: 0-2", "3: 2-3", "4: 3-5"]
}

test "a page is crowded to save a turn, but never past the least gap" {
  expect cut(List.filled(4, slug(48))) == ["2: 0-2", "3: 2-4"]
  expect cut([slug(48), slug(49)]) == ["2: 0-1", "3: 1-2"]
}

test "a blank page moves a song onto facing pages" {
  expect cut(List.filled(4, slug(45)), first: 3) == ["3: 0-0", "4: 0-2", "5: 2-4"]
}

test "a song spreads out if the next one would rather start on the left" {
  expect cut([slug(45), slug(45)]) == ["2: 0-2"]
  expect cut([slug(45), slug(45)], sequel: Sequel { from_right: 900 }) == ["2: 0-1", "3: 1-2"]
}

test "no price is too high for avoiding a forbidden turn" {
  forbidden = slug(45, turn_price: 0, forbidden_turns: 1)
  expect cut([slug(45), slug(45, turn_price: 1 << 40), forbidden, forbidden, forbidden])
    == ["2: 0-1", "3: 1-1", "4: 1-3", "5: 3-5"]
}

test "a block that's taller than a page has one to itself" {
  expect cut([slug(10), slug(150), slug(10)]) == ["2: 0-1", "3: 1-2", "4: 2-3"]
}
