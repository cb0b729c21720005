import ./book { Blocks, Line }
import ./examples { book_of, marked, music, tall, verse }
import ./layout { lay_out }

// A line of 150 fills a page, so block n of a song made of those is on page n + 2.
fn full(line: Line = Line {}) -> book.Block { music(Line { ..line, height: 150 }) }

fn report(blocks: Blocks) -> Report { report_on(lay_out(book_of([blocks]))[0]) }

test "each turn is listed, but a move to the facing page isn't one" {
  found = report([full(), full(Line { closing_rest: 2 }), full(), full(), full()])
  expect found.turns.map(turn => (turn.to_page, turn.before, turn.point.verdict()))
    == [(4, 2, :rest), (6, 4, :awkward)]
  expect found.awkward_turns() == 1
}

test "a repeat is listed with its pages only if it can't be seen at once" {
  opens = full(Line { opens_repeat: true })
  closes = full(Line { closes_repeat: true })
  expect report([opens, closes]).detours.is_empty()

  found = report([opens, full(), closes, full(), full(Line { leap: :da_capo })]).detours
  expect found.map(it => (it.from_page, it.to_page, it.leaves())) == [(4, 2, 1), (6, 2, 2)]
}

test "a verse that's overleaf from its music is listed" {
  found = report([tall(196), full(), full(), verse(true), verse(false)]).detours
  expect found.map(it => (it.detour.reason, it.from_page, it.to_page)) == [(:verse, 4, 2)]
}

test "a passage that's too long is named once, with its height" {
  blocks = [full()] + List.filled(4, marked(full())) + [full(), full()]
  expect report(blocks).misfits == [:too_long(1, 6, 766)]
  expect report([tall(200)]).misfits == [:too_tall(0, 220)]
}

test "each reason for a flag is given, and a marked passage that fits isn't one" {
  long_verse = book.Block { ..verse(false), text: List.filled(36, "la").join("\n") }
  too_long = [marked(full()), marked(full()), full()]
  expect report(too_long + [marked(full()), full(), long_verse] + too_long).misfits
    == [:too_tall(5, 218), :too_long(0, 3, 478), :too_long(6, 9, 458)]
}

test "a song has a misfit just when it's flagged" (blocks: Blocks, format: book.Format) {
  setting = lay_out(book.Book { ..book_of([blocks]), format })[0]
  expect report_on(setting).misfits.is_empty() == not setting.is_impossible()
}
