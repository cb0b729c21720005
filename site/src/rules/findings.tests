import ./book { Block, Blocks, Book, Dynamic, Format, Priority, Tempo }
import ./drafts { Drafts, book_from, drafts_from, in_half_pages, with_ticks, without_ticks }
import ./examples {
  book_of, closing, marked, note, opening, resting, score, segno, six_rows, sung, then, ticked,
  verse,
}
import ./pagings { leaf_prices_in, pagings_of, price_of_rustle, reasons_against }
import ./singer {
  Met, forbidden_points_in, forbidden_turns_in, heard_before, jumps_ahead_in, tick_warnings_for,
  ticks_giving_way_in, turns_back_in, warnings_for,
}

fn edition_of(blocks: Blocks, tempo: Tempo = 60) -> Edition {
  var drawn = book_of([blocks])
  drawn.songs[0].tempo = tempo
  Edition(drawn)
}

// A line of 190 mm has a page to itself, so whatever follows these two is overleaf, on page 4.
fn overleaf(last_line: Block, following: List<Block>) -> Edition {
  edition_of([sung(190, :pp), last_line] + following.map(six_rows))
}

fn turns(edition: Edition) -> List<Text> {
  turn_rows(edition).map(it => "p. {it.from_page}, {it.after}: {it.verdict.label}, {it.rustle}%")
}

fn turn_backs(edition: Edition) -> List<Text> {
  turn_back_rows(edition).map(it => {
    verdict = if it.verdict == :forbidden { ", forbidden" } else { "" }
    "{it.route}, p. {it.from_page} to {it.to_page}{verdict}"
  })
}

test "a turn into a verse is judged by how the last line ends" {
  expect turns(overleaf(sung(190, :pp), [verse(true)])) == ["p. 3, Line 2: Awkward, 100%"]
  expect turns(overleaf(sung(190, :pp, rest: 1), [verse(true)])) == ["p. 3, Line 2: Awkward, 50%"]
  expect turns(overleaf(sung(190, :pp, rest: 2), [verse(true)])) == ["p. 3, Line 2: In a rest, 0%"]
  expect turns(overleaf(sung(190, :ff), [verse(true)])) == ["p. 3, Line 2: Covered by sound, 5%"]
}

test "nobody is singing if only a note, or lyrics that aren't sung to the music, are left" {
  for unsung in [verse(false), note()] {
    edition = overleaf(sung(190, :pp), [unsung])
    expect turns(edition) == ["p. 3, Line 2: Nobody is singing, 0%"]
    expect edition.chapters[0].report.problems() == 0
  }
}

test "a note before a verse doesn't make a pause" {
  edition = overleaf(sung(190, :pp), [note(), verse(true)])
  expect turns(edition) == ["p. 3, Line 2: Awkward, 100%"]
  expect turn_backs(edition) == ["Lyrics: Lyrics 1 to Line 1, p. 4 to 2"]
}

test "a turn between two verses is judged by the nearest line above them" {
  edition = edition_of([sung(190, :pp), sung(170, :p)] + List.filled(2, six_rows(verse(true))))
  expect turns(edition) == ["p. 3, Lyrics 1: Awkward, 85%"]
  expect turn_backs(edition) == ["Lyrics: Lyrics 2 to Line 1, p. 4 to 2"]
}

test "the builder turns at a rest among the lines, and not softly into the verses" {
  var blocks = List.filled(8, sung(46, :pp)) + List.filled(2, six_rows(verse(true)))
  blocks[4] = sung(46, :pp, rest: 4)
  edition = edition_of(blocks, tempo: 80)
  expect turns(edition) == ["p. 3, Line 5: In a rest, 0%"]
  expect turn_backs(edition)
    == ["Lyrics: Lyrics 1 to Line 1, p. 4 to 2", "Lyrics: Lyrics 2 to Line 1, p. 5 to 2"]
}

test "a mark isn't dodged by turning after the translation that's under its line" {
  edition = edition_of([sung(150, :pp), marked(sung(150, :f)), verse(false), sung(150, :pp)])
  expect turns(edition) == ["p. 3, Line 1: Awkward, 100%"]
  expect misfit_rows(edition).is_empty()

  both_marked =
    edition_of([marked(sung(150, :pp)), marked(sung(150, :f)), verse(false), sung(150, :pp)])
  expect flags(both_marked) == ["No turn is allowed from Line 1 to Line 3"]
}

// The page that each block is on.
fn pages_in(chapter: Chapter) -> List<Int> {
  chapter.setting.pages.flat_map(page => List.filled(page.to - page.from, Int(page.number)))
}

// Three pages hold these six lines, but only with a turn inside the repeat of Lines 3 to 5.
fn thrifty_repeat(is_marked: Bool) -> Edition {
  var drawn = book_of([List.filled(6, resting(90))])
  drawn.format.priority = :thrifty
  drawn.songs[0].blocks[2] = opening(resting(90))
  drawn.songs[0].blocks[4] = Block { ..closing(sung(90, :pp)), forbids_turn: is_marked }
  Edition(drawn)
}

test "a page isn't saved by turning back from a marked line" {
  edition = thrifty_repeat(true)
  expect turn_backs(edition) == []
  expect pages_in(edition.chapters[0])[0] == 2
    and pages_in(edition.chapters[0])[2..] == [4, 4, 5, 5]
  expect edition.chapters[0].report.problems() == 0
}

test "with the mark lifted, the page is saved, and the turn back doesn't flag the song" {
  edition = thrifty_repeat(false)
  expect turn_backs(edition) == ["Repeat: Line 5 to Line 3, p. 4 to 3"]
  expect edition.last_page() == 4 and edition.chapters[0].report.problems() == 1
}

fn flags(edition: Edition) -> List<Text> { misfit_rows(edition).map(it => it.why.cut(',').0) }

test "a song that has to turn back at one mark still keeps its other" {
  edition = edition_of([
    opening(sung(90, :pp)),
    sung(90, :pp),
    sung(90, :f),
    marked(resting(90)),
    marked(closing(sung(90, :pp))),
  ])

  expect turns(edition) == ["p. 3, Line 3: Covered by sound, 15%"]
  expect turn_backs(edition) == ["Repeat: Line 5 to Line 1, p. 4 to 2, forbidden"]
  expect flags(edition) == ["No turn is allowed from Line 1 to Line 5"]
}

test "a marked repeat and the line after it are one passage" {
  edition = edition_of([opening(resting(190)), marked(closing(resting(190))), resting(190)])
  expect pages_in(edition.chapters[0]) == [2, 3, 4]
  expect turns(edition) == ["p. 3, Line 2: Forbidden, 0%"]
  expect turn_backs(edition) == []
  expect flags(edition) == ["No turn is allowed from Line 1 to Line 3"]
}

test "a mark on lyrics forbids no turn back" {
  edition =
    edition_of(List.filled(2, resting(190)) + [marked(verse(true)), verse(true)].map(six_rows))
  expect turn_backs(edition)
    == ["Lyrics: Lyrics 1 to Line 1, p. 4 to 2", "Lyrics: Lyrics 2 to Line 1, p. 4 to 2"]
  expect flags(edition) == []
}

test "a turn back is judged by the line that it leaves, or by the nearest one above its lyrics" {
  lines = [resting(190), resting(190), closing(sung(190, :f)), resting(190), sung(190, :p, rest: 1)]
  rows = turn_back_rows(edition_of(lines + [note(), verse(true)]))
  expect rows.map(it => (it.leaves, it.rustle, it.verdict))
    == [(1, 15, :covered), (2, 42, :awkward)]
}

test "a page is spent on making the one turn back a quiet one, unless pages are dear" {
  var drawn = book_of([List.filled(5, resting(90))])
  drawn.songs[0].blocks[2] = segno(closing(resting(90)))
  drawn.songs[0].blocks[4] = then(:dal_segno, sung(90, :pp))
  balanced = Edition(drawn)
  expect pages_in(balanced.chapters[0])[2..] == [4, 4, 5]
  expect turn_backs(balanced) == ["Repeat: Line 3 to Line 1, p. 4 to 2"]
  expect turn_back_rows(balanced).map(it => (it.rustle, it.verdict)) == [(0, :rest)]

  drawn.format.priority = :thrifty
  thrifty = Edition(drawn)
  expect pages_in(thrifty.chapters[0]) == [2, 2, 3, 3, 4]
  expect turn_backs(thrifty) == ["Dal segno: Line 5 to Line 3, p. 4 to 3"]
  expect turn_back_rows(thrifty).map(it => (it.rustle, it.verdict)) == [(100, :awkward)]
}

fn pages_for(words: Str, priority: Priority) -> List<Int> {
  edition = Edition(Book { ..book_of([score(words, height: 90)]), format: Format { priority } })
  expect flags(edition) == []
  pages_in(edition.chapters[0])
}

test "a page is spent to keep a second ending in view, and at any price if its line is marked" {
  expect pages_for("- - |: :| - -", :balanced) == [2, 2, 3, 3, 4, 4]
  expect pages_for("- - |: 1.+:| - -", :balanced)[2..] == [4, 4, 5, 5]
  expect pages_for("- - |: 1.+:| - -", :thrifty) == [2, 2, 3, 3, 4, 4]
  expect pages_for("- - |:+marked 1.+:| - -", :thrifty) == pages_for("- - |: 1.+:| - -", :balanced)
}

test "a marked jump holds its passage together, but only if it's sung" {
  edition = edition_of(score("ToCoda+marked D.C. coda", height: 190))
  expect pages_in(edition.chapters[0]) == [2, 3, 4]
  expect flags(edition) == ["No turn is allowed from Line 1 to Line 3"]
  expect turns(edition) == ["p. 3, Line 2: In a rest, 0%"]
  expect flags(edition_of(score("ToCoda+marked - coda", height: 190))) == []
}

fn jumps_for(words: Str) -> List<Text> {
  rows = jump_rows(edition_of(score(words, height: 190)))
  rows.map(it => "{it.route}, p. {it.from_page} to {it.to_page}")
}

test "a jump is listed once however often it's sung, and one sign can make two" {
  expect jumps_for("- 1.+:| D.C.") == ["Second ending: Line 1 to Line 3, p. 2 to 4"]
  expect jumps_for("ToCoda D.C. coda+D.C. coda").map(it => it.cut(',').0)
    == ["To Coda: Line 1 to Line 3", "To Coda: Line 1 to Line 4"]
}

test "a repeat and a turn among lines that are never sung still count" {
  edition = edition_of(score("Fine D.C. |: - :|+marked", height: 190))
  expect turns(edition).size == 2 and flags(edition) == ["No turn is allowed from Line 3 to Line 5"]
  expect turn_backs(edition) == ["Repeat: Line 5 to Line 3, p. 6 to 4, forbidden"]
}

fn warnings(edition: Edition) -> List<Text> { warning_rows(edition).map(it => it.text) }

test "of two ticks that would force a turn at a mark, one gives way" {
  edition = edition_of([marked(resting(30)), ticked(marked(resting(30))), ticked(resting(30))])
  expect pages_in(edition.chapters[0]) == [2, 2, 3]
  expect turns(edition) == [] and flags(edition) == []
  expect warnings(edition) == ["Line 2's new page gives way to a no-turn mark."]
}

test "a tick in a marked repeat is never blamed, whether or not the repeat fits" {
  var (fitting, too_long) =
    (score("- - - :|+marked", height: 90), score("- - - :|+marked", height: 110))
  for at in 0..2 {
    (fitting[at].starts_page, too_long[at].starts_page) = (true, true)
  }

  expect flags(edition_of(fitting)) == []
  expect warnings(edition_of(fitting)) == ["Line 2's new page gives way to a no-turn mark."]
  expect misfit_rows(edition_of(too_long)).map(it => "{it.why.cut('.').0}") == [
    "No turn is allowed from Line 1 to Line 4, but those 472 mm won't go on two pages of 216 mm without cutting a line",
  ]
  expect warnings(edition_of(too_long)) == []
}

test "the rows call just the noisy and forbidden turns trouble, and just the pauses silent" (
  drafts: [Drafts; 2],
  tempo: Tempo,
  priority: Priority,
) {
  songs = drafts.map(in_half_pages) + drafts
  var drawn = book_from(songs, Format { priority })
  for edit song in drawn.songs { song.tempo = tempo }
  edition = Edition(drawn)

  var troubles = List<(Int, Int)>(), pauses = List<Int>()
  for at, chapter in edition.chapters {
    for page in chapter.setting.pages {
      if page.number % 2 == 1 or page.from == 0 { continue }
      heard = heard_before(songs[at], page.from, tempo)
      if forbidden_points_in(songs[at])[page.from - 1] or (heard else 0) > 20 {
        troubles.push((page.number - 1, heard else 0))
      } else if heard is none {
        pauses.push(page.number - 1)
      }
    }
  }

  rows = turn_rows(edition)
  expect rows.filter(it => it.verdict.is_trouble).map(it => (it.from_page, it.rustle)) == troubles
  expect rows.filter(it => it.verdict == :pause).map(it => it.from_page) == pauses
}

fn as_met(row: DetourRow) -> (Text, Met) {
  (
    row.song,
    Met {
      route: row.route,
      from: row.from_page,
      to: row.to_page,
      verdict: row.verdict.label,
      rustle: row.rustle,
    },
  )
}

// Half of a generated song's blocks start a new page, which leaves the builder little to choose.
fn ticked_and_not(songs: [Drafts]) -> List<Drafts> { songs.map(without_ticks) + songs }

test "the turns back are those that a singer meets, in that order" (
  drawn: [Drafts; 3],
  format: Format,
) {
  songs = ticked_and_not(drawn)
  edition = Edition(book_from(songs, format))
  var met = List<(Text, Met)>()
  for at, chapter in edition.chapters {
    for back in turns_back_in(songs[at], pages_in(chapter)) { met.push(("Song {at + 1}", back)) }
  }

  expect turn_back_rows(edition).map(as_met) == met
}

// Generated songs seldom have a jump, and about a third of the seeded ones do.
fn and_seeded(songs: [Drafts], seed: Int) -> List<Drafts> {
  ticked_and_not(songs + [with_ticks(drafts_from(seed), seed + 1)])
}

test "the jumps are those that a singer turns ahead for, once each" (
  drawn: [Drafts; 2],
  seed: u16,
  format: Format,
) {
  songs = and_seeded(drawn, seed)
  edition = Edition(book_from(songs, format))
  var met = List<(Text, Met)>()
  for at, chapter in edition.chapters {
    for jump in jumps_ahead_in(songs[at], pages_in(chapter)) { met.push(("Song {at + 1}", jump)) }
  }

  expect jump_rows(edition).map(as_met) == met
}

test "each reason for a flag is true, and none is left out" (
  drawn: [Drafts; 3],
  seed: u16,
  format: Format,
) {
  songs = and_seeded(drawn, seed)
  var reasons = List<Text>()
  for at, song in songs {
    reasons.append(reasons_against(song, format).map(why => "Song {at + 1}: {why}"))
  }

  rows = misfit_rows(Edition(book_from(songs, format)))
  expect rows.map(it => "{it.song}: {it.why.cut('.').0}") == reasons
}

test "no paging has fewer forbidden turns, of any kind, and any that's left flags its song" (
  drawn: [Drafts; 2],
  seed: u16,
  format: Format,
) {
  songs = and_seeded(drawn, seed)
  for at, chapter in Edition(book_from(songs, format)).chapters {
    made = forbidden_turns_in(songs[at], pages_in(chapter))
    if made == 0 { continue }
    expect chapter.setting.is_impossible()
    expect pagings_of(songs[at], format).map(it => forbidden_turns_in(songs[at], it)).min() == made
  }
}

test "ticks cause no forbidden turn and no flag, and no paging keeps more of them at that" (
  drawn: Drafts,
  seed: u16,
  format: Format,
) {
  songs = [drawn, with_ticks(drafts_from(seed), seed + 1)]
  unticked = Edition(book_from(songs.map(without_ticks), format))
  for at, chapter in Edition(book_from(songs, format)).chapters {
    (song, pages, plain) = (songs[at], pages_in(chapter), unticked.chapters[at])
    made = forbidden_turns_in(song, pages)
    expect made == forbidden_turns_in(song, pages_in(plain))
    expect chapter.report.misfits == plain.report.misfits

    giving_way = ticks_giving_way_in(song, pages).size
    if giving_way == 0 { continue }
    better = pagings_of(song, format).filter(it => ticks_giving_way_in(song, it).size < giving_way)
    expect better.all(it => forbidden_turns_in(song, it) > made)
  }
}

test "a ticked block starts its page or has one warning, which opens it" (
  drawn: [Drafts; 2],
  seed: u16,
  format: Format,
) {
  songs = and_seeded(drawn, seed)
  edition = Edition(book_from(songs, format))
  var warnings = List<Text>()
  for at, chapter in edition.chapters {
    texts = warnings_for(songs[at]) + tick_warnings_for(songs[at], pages_in(chapter))
    warnings.append(texts.map(text => "Song {at + 1}: {text}"))
  }

  rows = warning_rows(edition)
  expect rows.map(it => "{it.song}: {it.text}") == warnings
  for row in rows.filter(it => it.text.contains("gives way")) {
    blocks = edition.book.songs[row.place.song_id / 100].blocks
    expect row.text.starts_with("{block_name(blocks, row.place.block_id % 100 - 1)}'s")
  }
}

test "the builder pays for each leaf that a singer turns on a detour, and for its rustle" (
  drawn: Drafts,
  seed: u16,
  format: Format,
) {
  songs = and_seeded([drawn], seed)
  for at, chapter in Edition(book_from(songs, format)).chapters {
    paid = chapter.report.turns.sum(turn => chapter.setting.galley.slugs[turn.before].turn_price)
    forward = chapter.report.turns.sum(turn => price_of_rustle(turn.point.rustle()))
    expect paid == forward + leaf_prices_in(songs[at], pages_in(chapter))
  }
}
