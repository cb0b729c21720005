import test_tabs { BrowserTab, css, wait }
import ../helpers { with_book }
import ../rules/book { Book, Line }
import ../rules/examples { book_of, music, sung, verse }

with test_tabs

// Rows are only drawn as they come near the window.
fn scroll_to_the_end(tab: BrowserTab) {
  for _ in 0..2 {
    tab.scroll_by(css(".work:has(.findings)"), 0, 100_000)
    wait(1s)
  }
}

// This finds words that end in "…" or spill out of their cell, and a box that scrolls sideways.
fn is_cut_off(tab: BrowserTab) -> Bool {
  tab.overflows_horizontally(css("html, .work, .turns, .turn-backs, .findings td"))
}

test "the last of many awkward turns is shown whole" {
  tab = with_book(book_of([List.filled(120, sung(190, :pp))]))
  tab.resize(each(390, 1024, 1440), 900)
  expect tab.texts(css(".stats dd:first-of-type")) == ["121", "59", "59", "0", "0"]
  scroll_to_the_end(tab)
  expect tab.texts(css(".turns tr:has(.link) td")).last() == "100%"
  expect tab.is_visible(css(".turns td", text: "119 → 120"))
  expect not is_cut_off(tab)
}

// The second song has a page for each line. Its one awkward turn is past page 1000, and its repeats
// go back some 500 leaves from there. Its title has no place to break, and is in an alert too, as
// its first line is too tall.
fn book_of_widest_rows() -> Book {
  da_capo = music(Line { height: 200, dynamic: :mp, closing_rest: 1, leap: :da_capo })
  long_song = List.filled(1001, sung(200, :pp, rest: 32)) + [da_capo, verse(true), verse(true)]
  var drawn = book_of([[sung(190, :pp), sung(190, :pp)], long_song])
  drawn.songs[1].title = "Kuulilennuteetunneliluuk".repeat(4)
  drawn
}

test "both lists show all of every row, in a window of any width" {
  set_time_limit(120s)
  tab = with_book(book_of_widest_rows())
  var too_narrow = List<Int>()
  for width in 390..=1700 by 10 {
    tab.resize(width, 900)
    if is_cut_off(tab) { too_narrow.push(width) }
  }

  expect tab.texts(css(".turns tr:has(.link) td:not(:first-child)"))
    == ["1005 → 1006", "Awkward fairly soft, then 1 beat of rest (1.0 s)", "32%"]
  rows = [["1005", "4", "500"], ["1005", "4", "500"], ["1006", "4", "501"]]
  expect tab.texts(css(".turn-backs tr:has(.link) td:not(:first-child)")) == rows.flat_map(
    pages => pages.map(it => "{it}") + ["Awkward fairly soft, then 1 beat of rest (1.0 s)", "32%"]
  )
  expect tab.count(css(".misfit")) == 1
  expect too_narrow == []
}
