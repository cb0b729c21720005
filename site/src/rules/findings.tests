import ./book { Block, Blocks, Tempo }
import ./examples { book_of, note, six_rows, sung, verse }

fn edition_of(blocks: Blocks, tempo: Tempo = 60) -> Edition {
  var drawn = book_of([blocks])
  drawn.songs[0].tempo = tempo
  Edition(drawn)
}

// A line of 190 mm has a page to itself, so whatever follows these two is overleaf, on page 4.
fn overleaf(last_line: Block, following: List<Block>) -> Edition {
  edition_of([sung(190, :pp), last_line] + following.map(six_rows))
}

fn turns(edition: Edition) -> List<Text> {
  turn_rows(edition).map(it => "p. {it.from_page}, {it.after}: {it.verdict.label}, {it.rustle}%")
}

fn turn_backs(edition: Edition) -> List<Text> {
  turn_back_rows(edition).map(it => "{it.repeat}, p. {it.from_page} to {it.to_page}")
}

test "a turn into a verse is judged by how the last line ends" {
  expect turns(overleaf(sung(190, :pp), [verse(true)])) == ["p. 3, Line 2: Awkward, 100%"]
  expect turns(overleaf(sung(190, :pp, rest: 1), [verse(true)])) == ["p. 3, Line 2: Awkward, 50%"]
  expect turns(overleaf(sung(190, :pp, rest: 2), [verse(true)])) == ["p. 3, Line 2: In a rest, 0%"]
  expect turns(overleaf(sung(190, :ff), [verse(true)])) == ["p. 3, Line 2: Covered by sound, 5%"]
}

test "nobody is singing if only a note, or lyrics that aren't sung to the music, are left" {
  for unsung in [verse(false), note()] {
    edition = overleaf(sung(190, :pp), [unsung])
    expect turns(edition) == ["p. 3, Line 2: Nobody is singing, 0%"]
    expect edition.chapters[0].report.problems() == 0
  }
}

test "a note before a verse doesn't make a pause" {
  edition = overleaf(sung(190, :pp), [note(), verse(true)])
  expect turns(edition) == ["p. 3, Line 2: Awkward, 100%"]
  expect turn_backs(edition) == ["Lyrics: Lyrics 1 to Line 1, p. 4 to 2"]
}

test "a turn between two verses is judged by the nearest line above them" {
  edition = edition_of([sung(190, :pp), sung(170, :p)] + List.filled(2, six_rows(verse(true))))
  expect turns(edition) == ["p. 3, Lyrics 1: Awkward, 85%"]
  expect turn_backs(edition) == ["Lyrics: Lyrics 2 to Line 1, p. 4 to 2"]
}

test "the builder turns at a rest among the lines, and not softly into the verses" {
  var blocks = List.filled(8, sung(46, :pp)) + List.filled(2, six_rows(verse(true)))
  blocks[4] = sung(46, :pp, rest: 4)
  edition = edition_of(blocks, tempo: 80)
  expect turns(edition) == ["p. 3, Line 5: In a rest, 0%"]
  expect turn_backs(edition)
    == ["Lyrics: Lyrics 1 to Line 1, p. 4 to 2", "Lyrics: Lyrics 2 to Line 1, p. 5 to 2"]
}
