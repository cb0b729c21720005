import ./examples { book_of, six_rows, sung, tall, ticked, verse }

fn advice_for(height: LineHeight, lines: Size) -> Advice? {
  advise(Edition(book_of([List.filled(lines, tall(height))])), 0)
}

test "the advice is the least trim that helps" {
  // The heading, two lines and a gap fit in 216 mm once the lines are 96.
  expect advice_for(99, 4) == Advice { trim: 3, problems_left: 0 }
  expect advice_for(104, 4) == Advice { trim: 8, problems_left: 0 }
}

test "there's no advice if nothing is wrong, or if no small trim helps" {
  expect advice_for(96, 4) is none
  expect advice_for(105, 4) is none
}

test "a trim is advised for a noisy turn before a verse" {
  // The verse of 38 mm goes under Line 2 once that's 174, which mends the turn and the turn back.
  edition = Edition(book_of([[sung(190, :pp), sung(177, :pp), six_rows(verse(true))]]))
  expect edition.chapters[0].report.problems() == 2
  expect advise(edition, 0) == Advice { trim: 3, problems_left: 0 }
}

test "the advice reckons with a tick for a new page, and leaves it on" {
  // Without the tick, the heading and Lines 1 and 2 would share a page, and nothing would be wrong.
  var drawn = book_of([[tall(30), ticked(tall(110)), tall(110)]])
  expect advise(Edition(drawn), 0) == Advice { trim: 4, problems_left: 0 }
  trim_lines(edit drawn.songs[0], 4)
  expect drawn.songs[0].blocks == [tall(26), ticked(tall(106)), tall(106)]

  // Three pages need a turn, however short their lines are.
  expect advise(Edition(book_of([List.filled(3, ticked(tall(99)))])), 0) is none
}

test "a line isn't trimmed below the least height" {
  var song = copy book_of([[tall(14), tall(30)]]).songs[0]
  trim_lines(edit song, 3)
  expect song.blocks == [tall(14), tall(27)]
}

type Height = Int where 90 <= it <= 110
type Lines = Int where 1 <= it <= 5

test "taking advice does what it says, and adds no problem elsewhere" (
  songs: [(Height, Lines); 3],
  priority: book.Priority,
) {
  var drawn = book_of(songs.map(((height, lines)) => List.filled(lines, tall(height))))
  drawn.format.priority = priority
  before = Edition(drawn)
  advice = advise(before, 0) else return
  trim_lines(edit drawn.songs[0], advice.trim)
  after = Edition(drawn)
  expect after.chapters[0].report.problems() == advice.problems_left
  expect advice.problems_left < before.chapters[0].report.problems()
  expect after.chapters[1..].sum(it => it.report.problems())
    <= before.chapters[1..].sum(it => it.report.problems())
}

test "there's no advice that would only move the trouble to the next song" {
  // The first song would lose its turn and its third page. The second would then start on page 4,
  // and a thrifty book would put the third on page 5, with a turn between its two lines.
  var drawn = book_of([List.filled(4, tall(99)), [tall(150)], [tall(150), tall(150)]])
  expect advise(Edition(drawn), 0) is not none
  drawn.format.priority = :thrifty
  expect advise(Edition(drawn), 0) is none
}

test "there's advice for a song whose trouble comes of starting on a right page" {
  // Its two lines are on pages 3 and 4, and would share page 3 if they were 96.
  var drawn = book_of([[tall(150)], [tall(99), tall(99)]])
  drawn.format.priority = :thrifty
  expect advise(Edition(drawn), 1) == Advice { trim: 3, problems_left: 0 }
}

test "no trim does better than the advice, for any song of a book" (
  songs: [(Height, Lines); 3],
  priority: book.Priority,
) {
  var drawn = book_of(songs.map(((height, lines)) => List.filled(lines, tall(height))))
  drawn.format.priority = priority
  before = Edition(drawn).chapters.map(it => it.report.problems())
  for at in 0..3 {
    var helpful = List<Advice>()
    for trim in 1..=8 {
      var tried = copy drawn
      tried.songs[at].blocks = List.filled(songs[at].1, tall(songs[at].0 - trim))
      after = Edition(tried).chapters.map(it => it.report.problems())
      if after[at] < before[at] and after.sum() - after[at] <= before.sum() - before[at] {
        helpful.push(Advice { trim, problems_left: after[at] })
      }
    }

    expect advise(Edition(drawn), at) == helpful.min_by(it => (it.problems_left, it.trim))
  }
}
