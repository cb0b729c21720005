import ./book { Block, Blocks, Line }
import ./examples { book_of, marked, music, note, tall, ticked }
import ./measure

fn pages_of(songs: [Blocks]) -> List<Text> {
  pages = lay_out(book_of(songs)).flat_map(setting => setting.pages)
  pages.map(page => "{page.number}: {page.from}-{page.to}")
}

// Six lines need three pages. The turn can come before line 3, 4 or 5 without needing a fourth.
fn six_lines_with(at: Size, line: Line) -> List<Block> {
  var blocks = List.filled(6, tall(65))
  blocks[at] = music(Line { ..line, height: 65 })
  blocks
}

fn turn_in(blocks: Blocks) -> Size { lay_out(book_of([blocks]))[0].pages[2].from }

test "the turn goes to a rest, or else to loud singing" {
  for at in 2..5 {
    expect turn_in(six_lines_with(at, Line { closing_rest: 2 })) == at + 1
    expect turn_in(six_lines_with(at, Line { dynamic: :f })) == at + 1
  }

  var both = six_lines_with(4, Line { dynamic: :f })
  both[3] = music(Line { height: 65, closing_rest: 2 })
  expect turn_in(both) == 4
}

test "the turn goes where it leaves a repeat in view" {
  var blocks = six_lines_with(3, Line { opens_repeat: true })
  blocks[5] = music(Line { height: 65, closes_repeat: true })
  expect turn_in(blocks) == 3
}

test "a mark keeps the turn from even the best rest" {
  var blocks = six_lines_with(3, Line { closing_rest: 8 })
  blocks[3].forbids_turn = true
  expect turn_in(blocks) != 4
}

test "a short song gives way, so that the next can have facing pages" {
  expect pages_of([[tall(90), tall(90)], List.filled(4, tall(90))])
    == ["2: 0-1", "3: 1-2", "4: 0-2", "5: 2-4"]
  expect pages_of([[tall(90)], [tall(90)]]) == ["2: 0-1", "3: 0-1"]
  expect pages_of([]).is_empty()
}

test "a short song isn't spread very thin just to save a blank page" {
  expect pages_of([[tall(30), tall(30)], List.filled(4, tall(90))])[..2] == ["2: 0-2", "3: 0-0"]
}

test "a song is flagged when a marked passage is longer than two pages" {
  expect not lay_out(book_of([List.filled(4, marked(tall(90)))]))[0].is_impossible()
  expect lay_out(book_of([List.filled(5, marked(tall(90)))]))[0].is_impossible()
}

test "a song is flagged when a block is taller than a page" {
  expect not lay_out(book_of([[tall(196)]]))[0].is_impossible()
  expect lay_out(book_of([[tall(197)]]))[0].is_impossible()
}

test "a ticked block starts a page, and a tick on a song's first changes nothing" {
  expect pages_of([[tall(30), tall(30), ticked(note()), tall(30)]]) == ["2: 0-2", "3: 2-4"]
  expect pages_of([[tall(30)], [ticked(tall(30)), tall(30)]]) == ["2: 0-1", "3: 0-2"]
}

test "a tick just after a mark is given the facing page, whatever that costs" {
  var drawn = book_of([[tall(30)], [marked(tall(30)), ticked(tall(30))]])
  drawn.format.priority = :thrifty
  setting = lay_out(drawn)[1]
  expect (setting.page_of(0), setting.page_of(1)) == (4, 5) and not setting.is_impossible()
}

// A Draft (drafts.tests) has one of four heights, in a song of nine blocks. These have any height
// to the millimeter, so they reach pages that only just fit or only just don't. They also make
// songs of any length, and ones short enough that every layout of a whole book can be tried.
data PlainLine { height: Height, is_marked: Bool }
type Height = Int where 50 <= it <= 130

fn fits_a_page(heights: [Size]) -> Bool { heights.sum() + 4 * (heights.size - 1) <= 216 }

// Another way to say that a song can be set: each passage of marked lines fits on two facing pages.
fn every_run_fits(lines: [PlainLine]) -> Bool {
  var run = List<Size>()
  for at, line in lines {
    run.push(if at == 0 { line.height + measure.heading_height } else { line.height })
    if line.is_marked and at + 1 < lines.size { continue }
    folds = List.filled_by(run.size + 1, fold => fold)
    if not folds.any(fold => fits_a_page(run[..fold]) and fits_a_page(run[fold..])) { return false }
    run.clear()
  }

  true
}

test "a song is flagged just when a run won't fit, whatever comes before it" (
  lines: List<PlainLine>,
  opener: Height,
) {
  if lines.is_empty() { return }
  blocks = lines.map(line => Block { ..tall(line.height), forbids_turn: line.is_marked })
  settings = lay_out(book_of([[tall(opener), tall(opener)], blocks, [note()]]))
  expect settings[1].is_impossible() == not every_run_fits(lines)
}

// Tries every way to go on from one block of one song, and returns the least that it all costs.
// `ticks` has, for each song, which of its blocks ask for the top of a page.
fn cheapest(galleys: [Galley], ticks: [List<Bool>], from: Size, number: Size) -> (Int, Int, Int) {
  song = galleys.first() else return (0, 0, 0)
  if from == song.slugs.size { return cheapest(galleys[1..], ticks[1..], 0, number) }
  side = galley.side_of(number)
  var costs = List<(Int, Int, Int)>(), giving_way = 0
  for to in from..=song.slugs.size {
    if not song.can_hold(side, from, to) { continue }
    (page, rest) = (song.cost(side, from, to), cheapest(galleys, ticks, to, number + 1))
    costs.push((page.forbidden_turns + rest.0, giving_way + rest.1, page.price + rest.2))
    if from < to < song.slugs.size and ticks[0][to] { giving_way += 1 }
  }

  costs.min() else panic("any page can hold one block")
}

test "looking ahead finds the cheapest book, and not just the cheapest songs" (
  lines: [PlainLine; 7],
  some_ticks: [Bool; 7],
  priority: book.Priority,
) {
  blocks = lines.map(line => Block { ..tall(line.height), forbids_turn: line.is_marked })
  var drawn = book_of([blocks[..2], blocks[2..5], blocks[5..]])
  drawn.format.priority = priority

  // These are priced before anything is ticked, since a tick changes no price.
  galleys = drawn.songs.map(song => galley_of(song, drawn.format, Sequel {}))
  for chosen in [[false; 7], some_ticks] {
    ticks: List<List<Bool>> = [chosen[..2], chosen[2..5], chosen[5..]]
    for at, song in ticks {
      for place, is_ticked in song { drawn.songs[at].blocks[place].starts_page = is_ticked }
    }

    var paid = (0, 0, 0)
    for at, setting in lay_out(drawn) {
      for page in setting.pages {
        cost = galleys[at].cost(galley.side_of(page.number), page.from, page.to)
        paid = (paid.0 + cost.forbidden_turns, paid.1, paid.2 + cost.price)
        for below in page.from + 1..page.to {
          if ticks[at][below] { paid.1 += 1 }
        }
      }
    }

    expect paid == cheapest(galleys, ticks, 0, first_music_page)
  }
}
