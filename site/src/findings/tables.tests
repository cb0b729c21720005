import test_tabs { BrowserTab, css, wait }
import ../helpers { with_book }
import ../rules/examples { book_of, sung }

with test_tabs

// Rows are only drawn as they come near the window.
fn scroll_to_the_end(tab: BrowserTab) {
  for _ in 0..2 {
    tab.scroll_by(css(".work:has(.findings)"), 0, 100_000)
    wait(1s)
  }
}

// This finds words that end in "…" or spill out of their cell, and a box that scrolls sideways.
fn is_cut_off(tab: BrowserTab) -> Bool {
  tab.overflows_horizontally(css("html, .work, .turns, .turn-backs, .findings td"))
}

test "the last of many awkward turns is shown whole" {
  tab = with_book(book_of([List.filled(120, sung(190, :pp))]))
  tab.resize(each(390, 1024, 1440), 900)
  expect tab.texts(css(".stats dd:first-of-type")) == ["121", "59", "59", "0"]
  scroll_to_the_end(tab)
  expect tab.texts(css(".turns tr:has(.link) td")).last() == "100%"
  expect tab.is_visible(css(".turns td", text: "119 → 120"))
  expect not is_cut_off(tab)
}
