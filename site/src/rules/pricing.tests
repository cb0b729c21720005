import ./book { Book, Priority }
import ./drafts { Drafts, and_seeded, book_from }
import ./edition { Edition }
import ./examples { book_of, closing, resting, score, segno, sung, then }
import ./findings { turn_back_rows }
import ./pagings { leaf_prices_in, price_of_rustle }
import ./readings { flags, pages_in, turn_backs }

test "a page is spent on making the one turn back a quiet one, unless pages are dear" {
  var drawn = book_of([List.filled(5, resting(90))])
  drawn.songs[0].blocks[2] = segno(closing(resting(90)))
  drawn.songs[0].blocks[4] = then(:dal_segno, sung(90, :pp))
  balanced = Edition(drawn)
  expect pages_in(balanced.chapters[0])[2..] == [4, 4, 5]
  expect turn_backs(balanced) == ["Repeat: Line 3 to Line 1, p. 4 to 2"]
  expect turn_back_rows(balanced).map(it => (it.rustle, it.verdict)) == [(0, :rest)]

  drawn.format.priority = :thrifty
  thrifty = Edition(drawn)
  expect pages_in(thrifty.chapters[0]) == [2, 2, 3, 3, 4]
  expect turn_backs(thrifty) == ["Dal segno: Line 5 to Line 3, p. 4 to 3"]
  expect turn_back_rows(thrifty).map(it => (it.rustle, it.verdict)) == [(100, :awkward)]
}

fn pages_for(words: Str, priority: Priority) -> List<Int> {
  edition = Edition(Book { ..book_of([score(words, height: 90)]), format: Format { priority } })
  expect flags(edition) == []
  pages_in(edition.chapters[0])
}

test "a page is spent to keep a second ending in view, and at any price if its line is marked" {
  expect pages_for("- - |: :| - -", :balanced) == [2, 2, 3, 3, 4, 4]
  expect pages_for("- - |: 1.+:| - -", :balanced)[2..] == [4, 4, 5, 5]
  expect pages_for("- - |: 1.+:| - -", :thrifty) == [2, 2, 3, 3, 4, 4]
  expect pages_for("- - |:+marked 1.+:| - -", :thrifty) == pages_for("- - |: 1.+:| - -", :balanced)
}

test "the builder pays for each leaf that a singer turns on a detour, and for its rustle" (
  drawn: Drafts,
  seed: u16,
  format: Format,
) {
  songs = and_seeded([drawn], seed)
  for at, chapter in Edition(book_from(songs, format)).chapters {
    paid = chapter.report.turns.sum(turn => chapter.setting.galley.slugs[turn.before].turn_price)
    forward = chapter.report.turns.sum(turn => price_of_rustle(turn.point.rustle()))
    expect paid == forward + leaf_prices_in(songs[at], pages_in(chapter))
  }
}
