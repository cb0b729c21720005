import ./book { Format }
import ./drafts { Drafts, and_seeded, book_from }
import ./edition { Edition }
import ./examples { closing, marked, opening, resting, score }
import ./findings { misfit_rows }
import ./pagings { reasons_against }
import ./readings { edition_of, flags, pages_in, turn_backs, turns, warnings }

test "a marked repeat and the line after it are one passage" {
  edition = edition_of([opening(resting(190)), marked(closing(resting(190))), resting(190)])
  expect pages_in(edition.chapters[0]) == [2, 3, 4]
  expect turns(edition) == ["p. 3, Line 2: Forbidden, 0%"]
  expect turn_backs(edition) == []
  expect flags(edition) == ["No turn is allowed from Line 1 to Line 3"]
}

test "a marked jump holds its passage together, but only if it's sung" {
  edition = edition_of(score("ToCoda+marked D.C. coda", height: 190))
  expect pages_in(edition.chapters[0]) == [2, 3, 4]
  expect flags(edition) == ["No turn is allowed from Line 1 to Line 3"]
  expect turns(edition) == ["p. 3, Line 2: In a rest, 0%"]
  expect flags(edition_of(score("ToCoda+marked - coda", height: 190))) == []
}

test "a tick in a marked repeat is never blamed, whether or not the repeat fits" {
  var (fitting, too_long) =
    (score("- - - :|+marked", height: 90), score("- - - :|+marked", height: 110))
  for at in 0..2 {
    (fitting[at].starts_page, too_long[at].starts_page) = (true, true)
  }

  expect flags(edition_of(fitting)) == []
  expect warnings(edition_of(fitting)) == ["Line 2's new page gives way to a no-turn mark."]
  expect misfit_rows(edition_of(too_long)).map(it => "{it.why.cut('.').0}") == [
    "No turn is allowed from Line 1 to Line 4, but those 472 mm won't go on two pages of 216 mm without cutting a line",
  ]
  expect warnings(edition_of(too_long)) == []
}

test "each reason for a flag is true, and none is left out" (
  drawn: [Drafts; 3],
  seed: u16,
  format: Format,
) {
  songs = and_seeded(drawn, seed)
  var reasons = List<Text>()
  for at, song in songs {
    reasons.append(reasons_against(song, format).map(why => "Song {at + 1}: {why}"))
  }

  rows = misfit_rows(Edition(book_from(songs, format)))
  expect rows.map(it => "{it.song}: {it.why.cut('.').0}") == reasons
}
