import test_tabs { css, open_tab, role, wait }
import ./helpers { enter, figures, set_height, with_book, with_new_book }
import ./rules/book { Book }
import ./rules/examples { book_of, sung }

with test_tabs

test "README.md's example runs as shown" {
  tab = with_new_book()
  for line in 1..=4 { set_height(tab, line, 110) }
  expect tab.texts(css(".song .pages, .song .badge")) == ["pp. 2–5", "1 to check"]
  expect tab.texts(css(".page-start")) == ["Page 2", "Page 3", "Turn to page 4 · Awkward", "Page 5"]
  expect tab.texts(css(".turns tr:has(.link) td"))
    == ["Untitled song after Line 2", "3 → 4", "Awkward fairly loud, with no rest", "45%"]

  tab.click("Edit Line 2")
  enter(tab, "Closing rest (beats)", "3")
  expect tab.texts(css(".song .pages, .song .badge")) == ["pp. 2–5"]
  expect tab.texts(css(".page-start"))
    == ["Page 2", "Page 3", "Turn to page 4 · In a rest", "Page 5"]
}

test "the help opens by its key, and closes" {
  tab = open_tab("/")
  tab.press("?")
  expect tab.count(role(:dialog)) == 1
  tab.click("Close")
  expect tab.count(role(:dialog)) == 0
}

test "each area fits a phone" {
  tab = open_tab("/")
  tab.resize(360, 740)
  tab.click(css("[data-block='Line 2'] .outline"))
  expect tab.value("Closing rest (beats)") == "1"
  for area in ["Lines", "Songs", "Proof"] {
    tab.click(css("[role=tab]", text: area))
    expect not tab.overflows_horizontally(css("html"))
      and not tab.overflows_horizontally(css(".work"))
  }
}

test "clicking and typing at random never breaks the page" {
  set_time_limit(120s)
  open_tab("/").run_random_steps(120)
}

// Sixty songs of 28 soft lines. Four lines fit a page, so each song takes seven and has three
// turns.
fn festival_book() -> Book {
  var drawn = book_of(List.filled(60, List.filled(28, sung(46, :p))))
  drawn.title = "Festival"
  for at in 0..60 { drawn.songs[at].title = "Song {at + 1}" }
  drawn
}

test "a whole festival's book is laid out, and its last awkward turn can be reached" {
  set_time_limit(120s)
  tab = with_book(festival_book())
  expect figures(tab) == ["421", "180", "180", "0", "0"]
  expect tab.texts(css(".song .pages")).last() == "pp. 415–421"
  tab.scroll_by(css(".work:has(.findings)"), 0, 100_000)
  wait(1s)
  expect tab.texts(css(".turns tbody tr:has(.link) td:first-child")).last()
    == "Song 60 after Line 20"
}
