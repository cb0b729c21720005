import ./book { Block, Format, Priority, Tempo }
import ./drafts { Drafts, and_seeded, book_from, in_half_pages, ticked_and_not }
import ./examples { closing, marked, note, resting, score, six_rows, sung, verse }
import ./readings { edition_of, flags, pages_in, turn_backs, turns }
import ./singer {
  Met, forbidden_points_in, heard_before, jumps_ahead_in, tick_warnings_for, turns_back_in,
  warnings_for,
}

// A line of 190 mm has a page to itself, so whatever follows these two is overleaf, on page 4.
fn overleaf(last_line: Block, following: List<Block>) -> Edition {
  edition_of([sung(190, :pp), last_line] + following.map(six_rows))
}

test "a turn into a verse is judged by how the last line ends" {
  expect turns(overleaf(sung(190, :pp), [verse(true)])) == ["p. 3, Line 2: Awkward, 100%"]
  expect turns(overleaf(sung(190, :pp, rest: 1), [verse(true)])) == ["p. 3, Line 2: Awkward, 50%"]
  expect turns(overleaf(sung(190, :pp, rest: 2), [verse(true)])) == ["p. 3, Line 2: In a rest, 0%"]
  expect turns(overleaf(sung(190, :ff), [verse(true)])) == ["p. 3, Line 2: Covered by sound, 5%"]
}

test "nobody is singing if only a note, or lyrics that aren't sung to the music, are left" {
  for unsung in [verse(false), note()] {
    edition = overleaf(sung(190, :pp), [unsung])
    expect turns(edition) == ["p. 3, Line 2: Nobody is singing, 0%"]
    expect edition.chapters[0].report.problems() == 0
  }
}

test "a note before a verse doesn't make a pause" {
  edition = overleaf(sung(190, :pp), [note(), verse(true)])
  expect turns(edition) == ["p. 3, Line 2: Awkward, 100%"]
  expect turn_backs(edition) == ["Lyrics: Lyrics 1 to Line 1, p. 4 to 2"]
}

test "a turn between two verses is judged by the nearest line above them" {
  edition = edition_of([sung(190, :pp), sung(170, :p)] + List.filled(2, six_rows(verse(true))))
  expect turns(edition) == ["p. 3, Lyrics 1: Awkward, 85%"]
  expect turn_backs(edition) == ["Lyrics: Lyrics 2 to Line 1, p. 4 to 2"]
}

test "a mark on lyrics forbids no turn back" {
  edition =
    edition_of(List.filled(2, resting(190)) + [marked(verse(true)), verse(true)].map(six_rows))
  expect turn_backs(edition)
    == ["Lyrics: Lyrics 1 to Line 1, p. 4 to 2", "Lyrics: Lyrics 2 to Line 1, p. 4 to 2"]
  expect flags(edition) == []
}

test "a turn back is judged by the line that it leaves, or by the nearest one above its lyrics" {
  lines = [resting(190), resting(190), closing(sung(190, :f)), resting(190), sung(190, :p, rest: 1)]
  rows = turn_back_rows(edition_of(lines + [note(), verse(true)]))
  expect rows.map(it => (it.leaves, it.rustle, it.verdict))
    == [(1, 15, :covered), (2, 42, :awkward)]
}

fn jumps_for(words: Str) -> List<Text> {
  rows = jump_rows(edition_of(score(words, height: 190)))
  rows.map(it => "{it.route}, p. {it.from_page} to {it.to_page}")
}

test "a jump is listed once however often it's sung, and one sign can make two" {
  expect jumps_for("- 1.+:| D.C.") == ["Second ending: Line 1 to Line 3, p. 2 to 4"]
  expect jumps_for("ToCoda D.C. coda+D.C. coda").map(it => it.cut(',').0)
    == ["To Coda: Line 1 to Line 3", "To Coda: Line 1 to Line 4"]
}

test "a repeat and a turn among lines that are never sung still count" {
  edition = edition_of(score("Fine D.C. |: - :|+marked", height: 190))
  expect turns(edition).size == 2 and flags(edition) == ["No turn is allowed from Line 3 to Line 5"]
  expect turn_backs(edition) == ["Repeat: Line 5 to Line 3, p. 6 to 4, forbidden"]
}

test "the rows call just the noisy and forbidden turns trouble, and just the pauses silent" (
  drafts: [Drafts; 2],
  tempo: Tempo,
  priority: Priority,
) {
  songs = drafts.map(in_half_pages) + drafts
  var drawn = book_from(songs, Format { priority })
  for edit song in drawn.songs { song.tempo = tempo }
  edition = Edition(drawn)

  var troubles = List<(Int, Int)>(), pauses = List<Int>()
  for at, chapter in edition.chapters {
    for page in chapter.setting.pages {
      if page.number % 2 == 1 or page.from == 0 { continue }
      heard = heard_before(songs[at], page.from, tempo)
      if forbidden_points_in(songs[at])[page.from - 1] or (heard else 0) > 20 {
        troubles.push((page.number - 1, heard else 0))
      } else if heard is none {
        pauses.push(page.number - 1)
      }
    }
  }

  rows = turn_rows(edition)
  expect rows.filter(it => it.verdict.is_trouble).map(it => (it.from_page, it.rustle)) == troubles
  expect rows.filter(it => it.verdict == :pause).map(it => it.from_page) == pauses
}

fn as_met(row: DetourRow) -> (Text, Met) {
  (
    row.song,
    Met {
      route: row.route,
      from: row.from_page,
      to: row.to_page,
      verdict: row.verdict.label,
      rustle: row.rustle,
    },
  )
}

test "the turns back are those that a singer meets, in that order" (
  drawn: [Drafts; 3],
  format: Format,
) {
  songs = ticked_and_not(drawn)
  edition = Edition(book_from(songs, format))
  var met = List<(Text, Met)>()
  for at, chapter in edition.chapters {
    for back in turns_back_in(songs[at], pages_in(chapter)) { met.push(("Song {at + 1}", back)) }
  }

  expect turn_back_rows(edition).map(as_met) == met
}

test "the jumps are those that a singer turns ahead for, once each" (
  drawn: [Drafts; 2],
  seed: u16,
  format: Format,
) {
  songs = and_seeded(drawn, seed)
  edition = Edition(book_from(songs, format))
  var met = List<(Text, Met)>()
  for at, chapter in edition.chapters {
    for jump in jumps_ahead_in(songs[at], pages_in(chapter)) { met.push(("Song {at + 1}", jump)) }
  }

  expect jump_rows(edition).map(as_met) == met
}

test "a ticked block starts its page or has one warning, which opens it" (
  drawn: [Drafts; 2],
  seed: u16,
  format: Format,
) {
  songs = and_seeded(drawn, seed)
  edition = Edition(book_from(songs, format))
  var warnings = List<Text>()
  for at, chapter in edition.chapters {
    texts = warnings_for(songs[at]) + tick_warnings_for(songs[at], pages_in(chapter))
    warnings.append(texts.map(text => "Song {at + 1}: {text}"))
  }

  rows = warning_rows(edition)
  expect rows.map(it => "{it.song}: {it.text}") == warnings
  for row in rows.filter(it => it.text.contains("gives way")) {
    blocks = edition.book.songs[row.place.song_id / 100].blocks
    expect row.text.starts_with("{block_name(blocks, row.place.block_id % 100 - 1)}'s")
  }
}
