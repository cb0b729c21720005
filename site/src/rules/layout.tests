import ./book { Block, Blocks, Line }
import ./drafts { Drafts, and_seeded, book_from, drafts_from, with_ticks, without_ticks }
import ./edition { Edition }
import ./examples {
  book_of, closing, marked, music, note, opening, resting, six_rows, sung, tall, ticked, verse,
}
import ./findings { misfit_rows }
import ./measure
import ./pagings { pagings_of }
import ./readings { edition_of, flags, pages_in, turn_backs, turns, warnings }
import ./singer { forbidden_turns_in, ticks_giving_way_in }

fn pages_of(songs: [Blocks]) -> List<Text> {
  pages = lay_out(book_of(songs)).flat_map(setting => setting.pages)
  pages.map(page => "{page.number}: {page.from}-{page.to}")
}

// Six lines need three pages. The turn can come before line 3, 4 or 5 without needing a fourth.
fn six_lines_with(at: Size, line: Line) -> List<Block> {
  var blocks = List.filled(6, tall(65))
  blocks[at] = music(Line { ..line, height: 65 })
  blocks
}

fn turn_in(blocks: Blocks) -> Size { lay_out(book_of([blocks]))[0].pages[2].from }

test "the turn goes to a rest, or else to loud singing" {
  for at in 2..5 {
    expect turn_in(six_lines_with(at, Line { closing_rest: 2 })) == at + 1
    expect turn_in(six_lines_with(at, Line { dynamic: :f })) == at + 1
  }

  var both = six_lines_with(4, Line { dynamic: :f })
  both[3] = music(Line { height: 65, closing_rest: 2 })
  expect turn_in(both) == 4
}

test "the turn goes where it leaves a repeat in view" {
  var blocks = six_lines_with(3, Line { opens_repeat: true })
  blocks[5] = music(Line { height: 65, closes_repeat: true })
  expect turn_in(blocks) == 3
}

test "a mark keeps the turn from even the best rest" {
  var blocks = six_lines_with(3, Line { closing_rest: 8 })
  blocks[3].forbids_turn = true
  expect turn_in(blocks) != 4
}

test "a short song gives way, so that the next can have facing pages" {
  expect pages_of([[tall(90), tall(90)], List.filled(4, tall(90))])
    == ["2: 0-1", "3: 1-2", "4: 0-2", "5: 2-4"]
  expect pages_of([[tall(90)], [tall(90)]]) == ["2: 0-1", "3: 0-1"]
  expect pages_of([]).is_empty()
}

test "a short song isn't spread very thin just to save a blank page" {
  expect pages_of([[tall(30), tall(30)], List.filled(4, tall(90))])[..2] == ["2: 0-2", "3: 0-0"]
}

test "a song is flagged when a marked passage is longer than two pages" {
  expect not lay_out(book_of([List.filled(4, marked(tall(90)))]))[0].is_impossible()
  expect lay_out(book_of([List.filled(5, marked(tall(90)))]))[0].is_impossible()
}

test "a song is flagged when a block is taller than a page" {
  expect not lay_out(book_of([[tall(196)]]))[0].is_impossible()
  expect lay_out(book_of([[tall(197)]]))[0].is_impossible()
}

test "a ticked block starts a page, and a tick on a song's first changes nothing" {
  expect pages_of([[tall(30), tall(30), ticked(note()), tall(30)]]) == ["2: 0-2", "3: 2-4"]
  expect pages_of([[tall(30)], [ticked(tall(30)), tall(30)]]) == ["2: 0-1", "3: 0-2"]
}

test "a tick just after a mark is given the facing page, whatever that costs" {
  var drawn = book_of([[tall(30)], [marked(tall(30)), ticked(tall(30))]])
  drawn.format.priority = :thrifty
  setting = lay_out(drawn)[1]
  expect (setting.page_of(0), setting.page_of(1)) == (4, 5) and not setting.is_impossible()
}

test "the builder turns at a rest among the lines, and not softly into the verses" {
  var blocks = List.filled(8, sung(46, :pp)) + List.filled(2, six_rows(verse(true)))
  blocks[4] = sung(46, :pp, rest: 4)
  edition = edition_of(blocks, tempo: 80)
  expect turns(edition) == ["p. 3, Line 5: In a rest, 0%"]
  expect turn_backs(edition)
    == ["Lyrics: Lyrics 1 to Line 1, p. 4 to 2", "Lyrics: Lyrics 2 to Line 1, p. 5 to 2"]
}

test "a mark isn't dodged by turning after the translation that's under its line" {
  edition = edition_of([sung(150, :pp), marked(sung(150, :f)), verse(false), sung(150, :pp)])
  expect turns(edition) == ["p. 3, Line 1: Awkward, 100%"]
  expect misfit_rows(edition).is_empty()

  both_marked =
    edition_of([marked(sung(150, :pp)), marked(sung(150, :f)), verse(false), sung(150, :pp)])
  expect flags(both_marked) == ["No turn is allowed from Line 1 to Line 3"]
}

// Three pages hold these six lines, but only with a turn inside the repeat of Lines 3 to 5.
fn thrifty_repeat(is_marked: Bool) -> Edition {
  var drawn = book_of([List.filled(6, resting(90))])
  drawn.format.priority = :thrifty
  drawn.songs[0].blocks[2] = opening(resting(90))
  drawn.songs[0].blocks[4] = Block { ..closing(sung(90, :pp)), forbids_turn: is_marked }
  Edition(drawn)
}

test "a page isn't saved by turning back from a marked line" {
  edition = thrifty_repeat(true)
  expect turn_backs(edition) == []
  expect pages_in(edition.chapters[0])[0] == 2
    and pages_in(edition.chapters[0])[2..] == [4, 4, 5, 5]
  expect edition.chapters[0].report.problems() == 0
}

test "with the mark lifted, the page is saved, and the turn back doesn't flag the song" {
  edition = thrifty_repeat(false)
  expect turn_backs(edition) == ["Repeat: Line 5 to Line 3, p. 4 to 3"]
  expect edition.last_page() == 4 and edition.chapters[0].report.problems() == 1
}

test "a song that has to turn back at one mark still keeps its other" {
  edition = edition_of([
    opening(sung(90, :pp)),
    sung(90, :pp),
    sung(90, :f),
    marked(resting(90)),
    marked(closing(sung(90, :pp))),
  ])

  expect turns(edition) == ["p. 3, Line 3: Covered by sound, 15%"]
  expect turn_backs(edition) == ["Repeat: Line 5 to Line 1, p. 4 to 2, forbidden"]
  expect flags(edition) == ["No turn is allowed from Line 1 to Line 5"]
}

test "of two ticks that would force a turn at a mark, one gives way" {
  edition = edition_of([marked(resting(30)), ticked(marked(resting(30))), ticked(resting(30))])
  expect pages_in(edition.chapters[0]) == [2, 2, 3]
  expect turns(edition) == [] and flags(edition) == []
  expect warnings(edition) == ["Line 2's new page gives way to a no-turn mark."]
}

test "no paging has fewer forbidden turns, of any kind, and any that's left flags its song" (
  drawn: [Drafts; 2],
  seed: u16,
  format: Format,
) {
  songs = and_seeded(drawn, seed)
  for at, chapter in Edition(book_from(songs, format)).chapters {
    made = forbidden_turns_in(songs[at], pages_in(chapter))
    if made == 0 { continue }
    expect chapter.setting.is_impossible()
    expect pagings_of(songs[at], format).map(it => forbidden_turns_in(songs[at], it)).min() == made
  }
}

test "ticks cause no forbidden turn and no flag, and no paging keeps more of them at that" (
  drawn: Drafts,
  seed: u16,
  format: Format,
) {
  songs = [drawn, with_ticks(drafts_from(seed), seed + 1)]
  unticked = Edition(book_from(songs.map(without_ticks), format))
  for at, chapter in Edition(book_from(songs, format)).chapters {
    (song, pages, plain) = (songs[at], pages_in(chapter), unticked.chapters[at])
    made = forbidden_turns_in(song, pages)
    expect made == forbidden_turns_in(song, pages_in(plain))
    expect chapter.report.misfits == plain.report.misfits

    giving_way = ticks_giving_way_in(song, pages).size
    if giving_way == 0 { continue }
    better = pagings_of(song, format).filter(it => ticks_giving_way_in(song, it).size < giving_way)
    expect better.all(it => forbidden_turns_in(song, it) > made)
  }
}

// A Draft (drafts.tests) has one of four heights, in a song of nine blocks. These have any height
// to the millimeter, so they reach pages that only just fit or only just don't. They also make
// songs of any length, and ones short enough that every layout of a whole book can be tried.
data PlainLine { height: Height, is_marked: Bool }
type Height = Int where 50 <= it <= 130

fn fits_a_page(heights: [Size]) -> Bool { heights.sum() + 4 * (heights.size - 1) <= 216 }

// Another way to say that a song can be set: each passage of marked lines fits on two facing pages.
fn every_run_fits(lines: [PlainLine]) -> Bool {
  var run = List<Size>()
  for at, line in lines {
    run.push(if at == 0 { line.height + measure.heading_height } else { line.height })
    if line.is_marked and at + 1 < lines.size { continue }
    folds = List.filled_by(run.size + 1, fold => fold)
    if not folds.any(fold => fits_a_page(run[..fold]) and fits_a_page(run[fold..])) { return false }
    run.clear()
  }

  true
}

test "a song is flagged just when a run won't fit, whatever comes before it" (
  lines: List<PlainLine>,
  opener: Height,
) {
  if lines.is_empty() { return }
  blocks = lines.map(line => Block { ..tall(line.height), forbids_turn: line.is_marked })
  settings = lay_out(book_of([[tall(opener), tall(opener)], blocks, [note()]]))
  expect settings[1].is_impossible() == not every_run_fits(lines)
}

// Tries every way to go on from one block of one song, and returns the least that it all costs.
// `ticks` has, for each song, which of its blocks ask for the top of a page.
fn cheapest(galleys: [Galley], ticks: [List<Bool>], from: Size, number: Size) -> (Int, Int, Int) {
  song = galleys.first() else return (0, 0, 0)
  if from == song.slugs.size { return cheapest(galleys[1..], ticks[1..], 0, number) }
  side = galley.side_of(number)
  var costs = List<(Int, Int, Int)>(), giving_way = 0
  for to in from..=song.slugs.size {
    if not song.can_hold(side, from, to) { continue }
    (page, rest) = (song.cost(side, from, to), cheapest(galleys, ticks, to, number + 1))
    costs.push((page.forbidden_turns + rest.0, giving_way + rest.1, page.price + rest.2))
    if from < to < song.slugs.size and ticks[0][to] { giving_way += 1 }
  }

  costs.min() else panic("any page can hold one block")
}

test "looking ahead finds the cheapest book, and not just the cheapest songs" (
  lines: [PlainLine; 7],
  some_ticks: [Bool; 7],
  priority: book.Priority,
) {
  blocks = lines.map(line => Block { ..tall(line.height), forbids_turn: line.is_marked })
  var drawn = book_of([blocks[..2], blocks[2..5], blocks[5..]])
  drawn.format.priority = priority

  // These are priced before anything is ticked, since a tick changes no price.
  galleys = drawn.songs.map(song => galley_of(song, drawn.format, Sequel {}))
  for chosen in [[false; 7], some_ticks] {
    ticks: List<List<Bool>> = [chosen[..2], chosen[2..5], chosen[5..]]
    for at, song in ticks {
      for place, is_ticked in song { drawn.songs[at].blocks[place].starts_page = is_ticked }
    }

    var paid = (0, 0, 0)
    for at, setting in lay_out(drawn) {
      for page in setting.pages {
        cost = galleys[at].cost(galley.side_of(page.number), page.from, page.to)
        paid = (paid.0 + cost.forbidden_turns, paid.1, paid.2 + cost.price)
        for below in page.from + 1..page.to {
          if ticks[at][below] { paid.1 += 1 }
        }
      }
    }

    expect paid == cheapest(galleys, ticks, 0, first_music_page)
  }
}
