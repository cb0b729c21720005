import ./book { Block, Blocks, Line }
import ./examples { book_of, music, note, tall, tied }
import ./measure

fn pages_of(songs: [Blocks]) -> List<Text> {
  pages = lay_out(book_of(songs)).flat_map(setting => setting.pages)
  pages.map(page => "{page.number}: {page.from}-{page.to}")
}

// Six lines need three pages. The turn can come before line 3, 4 or 5 without needing a fourth.
fn six_lines_with(at: Size, line: Line) -> List<Block> {
  var blocks = List.filled(6, tall(65))
  blocks[at] = music(Line { ..line, height: 65 })
  blocks
}

fn turn_in(blocks: Blocks) -> Size { lay_out(book_of([blocks]))[0].pages[2].from }

test "the turn goes to a rest, or else to loud singing" {
  for at in 2..5 {
    expect turn_in(six_lines_with(at, Line { closing_rest: 2 })) == at + 1
    expect turn_in(six_lines_with(at, Line { dynamic: :f })) == at + 1
  }

  var both = six_lines_with(4, Line { dynamic: :f })
  both[3] = music(Line { height: 65, closing_rest: 2 })
  expect turn_in(both) == 4
}

test "the turn goes where it leaves a repeat in view" {
  var blocks = six_lines_with(3, Line { opens_repeat: true })
  blocks[5] = music(Line { height: 65, closes_repeat: true })
  expect turn_in(blocks) == 3
}

test "a mark keeps the turn from even the best rest" {
  var blocks = six_lines_with(3, Line { closing_rest: 8 })
  blocks[3].forbids_turn = true
  expect turn_in(blocks) != 4
}

test "a short song gives way, so that the next can have facing pages" {
  expect pages_of([[tall(90), tall(90)], List.filled(4, tall(90))])
    == ["2: 0-1", "3: 1-2", "4: 0-2", "5: 2-4"]
  expect pages_of([[tall(90)], [tall(90)]]) == ["2: 0-1", "3: 0-1"]
  expect pages_of([]).is_empty()
}

test "a short song isn't spread very thin just to save a blank page" {
  expect pages_of([[tall(30), tall(30)], List.filled(4, tall(90))])[..2] == ["2: 0-2", "3: 0-0"]
}

test "a song is flagged when a marked passage is longer than two pages" {
  expect not lay_out(book_of([List.filled(4, tied(tall(90)))]))[0].is_impossible()
  expect lay_out(book_of([List.filled(5, tied(tall(90)))]))[0].is_impossible()
}

test "a song is flagged when a block is taller than a page" {
  expect not lay_out(book_of([[tall(196)]]))[0].is_impossible()
  expect lay_out(book_of([[tall(197)]]))[0].is_impossible()
}

data Drawn { height: Height, is_tied: Bool }
type Height = Int where 50 <= it <= 130

fn fits_a_page(heights: [Size]) -> Bool { heights.sum() + 4 * (heights.size - 1) <= 216 }

// Another way to say that a song can be set: each run of tied lines fits on two facing pages.
fn every_run_fits(lines: [Drawn]) -> Bool {
  var run = List<Size>()
  for at, line in lines {
    run.push(if at == 0 { line.height + measure.heading_height } else { line.height })
    if line.is_tied and at + 1 < lines.size { continue }
    folds = List.filled_by(run.size + 1, fold => fold)
    if not folds.any(fold => fits_a_page(run[..fold]) and fits_a_page(run[fold..])) { return false }
    run.clear()
  }

  true
}

test "a song is flagged just when a run won't fit, whatever comes before it" (
  lines: List<Drawn>,
  opener: Height,
) {
  if lines.is_empty() { return }
  blocks = lines.map(line => Block { ..tall(line.height), forbids_turn: line.is_tied })
  settings = lay_out(book_of([[tall(opener), tall(opener)], blocks, [note()]]))
  expect settings[1].is_impossible() == not every_run_fits(lines)
}
