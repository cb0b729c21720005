import test_tabs { BrowserTab, css, wait }
import ../helpers { figures, with_book }
import ../rules/book { Book, Line }
import ../rules/examples { book_of, coda, music, score, sung, then, verse }

with test_tabs

// Rows are only drawn as they come near the window.
fn scroll_to_the_end(tab: BrowserTab) {
  for _ in 0..2 {
    tab.scroll_by(css(".work:has(.findings)"), 0, 100_000)
    wait(1s)
  }
}

// This finds words that end in "…" or spill out of their cell, and a box that scrolls sideways.
fn is_cut_off(tab: BrowserTab) -> Bool {
  tab.overflows_horizontally(css("html, .work, .turns, .turn-backs, .jumps, .findings td"))
    or has_clipped_verdict(tab)
}

// A verdict that only runs into its cell's padding ends in "…" too, but isn't an overflow. The
// words under it are in a block that's as wide as the room that it has.
fn has_clipped_verdict(tab: BrowserTab) -> Bool {
  boxes = tab.bounding_boxes(css(".findings td :is(b, b + small)"))
  boxes.chunks(2).any(pair => pair[0].width > pair[1].width)
}

test "the last of many awkward turns is shown whole" {
  tab = with_book(book_of([List.filled(120, sung(190, :pp))]))
  tab.resize(each(390, 1024, 1440), 900)
  expect figures(tab) == ["121", "59", "59", "0", "0"]
  scroll_to_the_end(tab)
  expect tab.texts(css(".turns tr:has(.link) td")).last() == "100%"
  expect tab.is_visible(css(".turns td", text: "119 → 120"))
  expect not is_cut_off(tab)
}

// The second song has a page for each line. Its one awkward turn is past page 1000, and its repeats
// go back some 500 leaves from there. Its title has no place to break, and is in an alert too, as
// its first line is too tall. The third song has that title too, and a jump.
fn book_of_widest_rows() -> Book {
  da_capo = music(Line { height: 200, dynamic: :mp, closing_rest: 1, leap: :da_capo })
  long_song = List.filled(1001, sung(200, :pp, rest: 32)) + [da_capo, verse(true), verse(true)]
  jumping = [then(:to_coda, sung(190, :f, rest: 1))] + score("- D.C. coda", height: 190)
  var drawn = book_of([[sung(190, :pp), sung(190, :pp)], long_song, jumping])
  drawn.songs[1].title = "Kuulilennuteetunneliluuk".repeat(4)
  drawn.songs[2].title = drawn.songs[1].title
  drawn
}

test "all three lists show all of every row, in a window of any width" {
  set_time_limit(480s)
  tab = with_book(book_of_widest_rows())
  var too_narrow = List<Int>()
  for width in 390..=1700 by 10 {
    tab.resize(width, 900)
    if is_cut_off(tab) { too_narrow.push(width) }
  }

  expect tab.texts(css(".turns tr:has(.link) td:not(:first-child)"))
    == ["1005 → 1006", "Awkward fairly soft, then 1 beat of rest (1.0 s)", "32%"]
  awkward = "Awkward fairly soft, then 1 beat of rest (1.0 s) | 32%"
  turn_backs = tab.texts(css(".turn-backs tr:has(.link) td:not(:first-child)"))
  expect turn_backs.chunks(5).map(row => row.join(" | ")) == [
    "1005 | 4 | 500 | {awkward}",
    "1005 | 4 | 500 | {awkward}",
    "1006 | 4 | 501 | {awkward}",
    "1010 | 1008 | 1 | In a rest very soft, then 4 beats of rest (4.0 s) | 0%",
  ]
  expect tab.texts(css(".jumps tr:has(.link) td:not(:first-child)"))
    == ["1008", "1011", "1", "Covered by sound loud, then 1 beat of rest (1.0 s)", "7%"]
  expect tab.count(css(".misfit")) == 1
  expect too_narrow == []
}

// A test's browser has no scroll bars, and a real one takes up to 17 pixels from the pane.
test "all three lists are tables in a window of 1440 pixels" {
  tab = with_book(book_of([
    score("ToCoda -", height: 190)
      + [then(:da_capo, sung(190, :pp)), sung(190, :pp), coda(sung(190, :pp))],
  ]))
  tab.resize(each(1440, 1440 - 17), 900)
  scroll_to_the_end(tab)
  for list in ["turns", "turn-backs", "jumps"] {
    cells = tab.bounding_boxes(css(".{list} tr:has(.link) td"))
    expect cells.size >= 4 and cells.all(cell => cell.y == cells[0].y)
  }
}
