// What a tick for a new page does to the printed pages, and how it's shown.
import test_tabs { BrowserTab, css }
import ../helpers { drag_block, listed_under, save_and_reopen, with_book }
import ../rules/book { Block }
import ../rules/examples { book_of, note, resting, score, sung, ticked, verse }

with test_tabs

fn tick_new_page(tab: BrowserTab, block: Str) {
  tab.click("Edit {block}")
  tab.click("Starts a new page")
}

// The numbers of the lines on each printed page, from page 2 on.
fn printed_lines(tab: BrowserTab) -> List<Text> {
  tab.set_printing(true)
  pages = List.filled_by(
    tab.count(css(".printout .paper")) - 1,
    at => tab.texts(css(".printout [data-page='{at + 2}'] .line-number")).join(" "),
  )

  tab.set_printing(false)
  pages
}

test "a ticked line starts a page, and says so in the list, on the proof and in print" {
  tab = with_book(book_of([score("- - - -")]))
  expect printed_lines(tab) == ["1 2 3 4"]
  tick_new_page(tab, "Line 3")
  expect printed_lines(tab) == ["1 2", "3 4"] and tab.count(css(".song .badge")) == 0
  expect tab.texts(css(".facts")).map(it => it.ends_with("new page")) == [false, false, true, false]
  expect tab.texts(css(".stats div:first-child > *"))
    == ["Pages", "3", "2 if pages were just filled"]
  for (is_printing, sheets) in [(true, ".printout .paper"), (false, ".paper")] {
    tab.set_printing(is_printing)
    expect tab.count(css("{sheets} .new-page")) == 1
    expect tab.is_visible(css("{sheets} [data-block='Line 3'] .new-page"))
  }

  tab.click("Undo")
  expect printed_lines(tab) == ["1 2 3 4"]
  expect not tab.is_checked("Starts a new page") and tab.count(css(".new-page")) == 0
}

test "a tick's turn is listed like any other, and the tick outlasts a reload and a file" {
  tab = with_book(book_of([score("- - - - - -", height: 60)]))
  expect printed_lines(tab) == ["1 2 3", "4 5 6"]
  tick_new_page(tab, "Line 2")
  if each(false, true) { tab.reload() }
  if each(false, true) { save_and_reopen(tab) }

  expect printed_lines(tab) == ["1", "2 3 4", "5 6"]
  tab.click("Show the quiet turns too")
  expect tab.texts(css(".turns tr:has(.link) :is(td:nth-child(2), b)")) == ["3 → 4", "In a rest"]
}

test "a page is left blank to keep a tick's turn quiet, unless pages are dear" {
  tab = with_book(book_of([[resting(30), sung(30, :pp), resting(30)]]))
  for line in ["Line 2", "Line 3"] { tick_new_page(tab, line) }
  expect printed_lines(tab) == ["1", "", "2", "3"] and tab.count(css(".song .badge")) == 0
  tab.type("Favor", "thrifty")
  expect printed_lines(tab) == ["1", "2", "3"] and tab.texts(css(".song .badge")) == ["1 to check"]
  expect tab.texts(css(".turns tr:has(.link) td"))
    == ["Untitled song after Line 2", "3 → 4", "Awkward very soft, with no rest", "100%"]
}

test "a repeat across two ticks is listed with its pages, on the screen and in print" {
  tab = with_book(book_of([score("- - - :|")]))
  for line in ["Line 2", "Line 4"] { tick_new_page(tab, line) }
  choir = "very soft, then 4 beats of rest (4.0 s)"
  expect printed_lines(tab) == ["1", "2 3", "4"]
  expect tab.texts(css(".turn-backs tr:has(.link) td"))
    == ["Untitled song Repeat: Line 4 to Line 1", "4", "2", "1", "In a rest {choir}", "0%"]
  tab.set_printing(true)
  expect listed_under(tab, "Repeats that turn back") == [
    "Page 4 back to 2, 1 leaf: Untitled song. Repeat: Line 4 to Line 1. In a rest, 0%: {choir}.",
  ]
}

test "ticked lyrics face their music, and the contents follow the song that they move" {
  lyrics = Block { ..verse(true), text: "Mu isamaa" }
  tab = with_book(book_of([[resting(30), resting(30), lyrics], [resting(30)]]))
  expect tab.texts(css(".song .pages")) == ["p. 2", "p. 3"]
  tick_new_page(tab, "Lyrics 1")
  expect tab.texts(css("[data-page='3'] .block")) == ["Mu isamaa"]
  expect tab.count(css("[data-block='Lyrics 1'] .new-page")) == 1
  expect tab.is_visible("None. Every repeat stays in view.")
  tab.set_printing(true)
  expect tab.texts(css(".printout .entry .number")) == ["2", "4"]
}

test "a tick goes with its line, is hidden at the top of the song, and isn't given to a new line" {
  tab = with_book(book_of([[resting(30), resting(30), ticked(resting(30)), resting(30)]]))
  drag_block(tab, 3, 1)
  tab.click("Edit Line 1")
  expect printed_lines(tab) == ["1 2 3 4"]
  expect not tab.is_visible("Starts a new page") and tab.count(css(".new-page")) == 0
  tab.click("Edit Line 1")

  drag_block(tab, 1, 3)
  tab.click("Edit Line 3")
  expect printed_lines(tab) == ["1 2", "3 4"] and tab.is_checked("Starts a new page")
  tab.click("Add a line")
  expect tab.texts(css(".chosen .words")) == ["Line 4"] and not tab.is_checked("Starts a new page")
  expect printed_lines(tab) == ["1 2", "3 4 5"]
}

test "a note is ticked, and its tick is hidden while deleting leaves it first" {
  tab = with_book(book_of([[resting(30), note(), resting(30)]]))
  tick_new_page(tab, "Note 1")
  expect printed_lines(tab) == ["1", "2"] and tab.count(css(".new-page")) == 2
  tab.click("Edit Line 1")
  tab.click("Delete Line 1")
  expect printed_lines(tab) == ["1"] and tab.count(css(".new-page")) == 0
}

// The song's badge, and each flag and warning, in the editor, under the proof and in print.
fn to_check(tab: BrowserTab) -> List<Text> {
  shown = tab.texts(css(".song .badge, .remark[data-kind], .findings .alert"))
  tab.set_printing(true)
  printed = listed_under(tab, "Impossible to fit") + listed_under(tab, "Warnings")
  tab.set_printing(false)
  shown + printed.filter(item => item != "None.")
}

fn just_giving_way(block: Str) -> List<Text> {
  warning = "{block}'s new page gives way to a no-turn mark."
  ["1 to check", warning, "Untitled song: {warning}", "Untitled song. {warning}"]
}

test "a tick gives way to the marks with a warning, and works again once one is lifted" {
  tab = with_book(book_of([score("marked marked marked -", height: 90)]))
  tick_new_page(tab, "Line 2")
  expect printed_lines(tab) == ["1 2", "3 4"] and to_check(tab) == just_giving_way("Line 2")
  expect tab.is_checked("Starts a new page") and tab.count(css(".chosen .facts .new-page")) == 1
  for is_printing in [true, false] {
    tab.set_printing(is_printing)
    expect tab.count(css(".paper :is(.new-page, .flag)")) == 0
  }

  tab.click("No turn after Line 3")
  expect printed_lines(tab) == ["1", "2 3", "4"] and to_check(tab) == []
  expect tab.count(css("[data-block='Line 2'] .new-page")) == 1
}

test "one of two ticks gives way to keep a marked repeat in view, whatever Favor says" {
  tab = with_book(book_of([score("- - - :|+marked")]))
  tab.type("Favor", each("balanced", "thrifty", "quiet"))
  for line in ["Line 2", "Line 3"] { tick_new_page(tab, line) }
  expect printed_lines(tab) == ["1 2", "3 4"] and to_check(tab) == just_giving_way("Line 2")
  expect tab.is_visible("None. Every repeat stays in view.")
  tab.click("Starts a new page")
  expect printed_lines(tab) == ["1", "2 3 4"] and to_check(tab) == []
}

test "ticks add no forbidden turn to a flagged song, and just one of them gives way" {
  tab = with_book(book_of([score("marked marked marked marked -", height: 90)]))
  for line in 2..=5 { tick_new_page(tab, "Line {line}") }
  expect tab.texts(css(".song .pages, .song .badge")) == ["pp. 2–5", "Impossible to fit"]
  expect tab.texts(css(".misfit")) == [
    "Untitled song is impossible to fit. No turn is allowed from Line 1 to Line 5, but those 486 mm won't go on two pages of 216 mm without cutting a line. Lift a mark, or make them shorter.",
  ]
  expect tab.texts(css(".turns tr:has(.link) :is(td:nth-child(2), b)")) == ["3 → 4", "Forbidden"]

  // Lines 3 and 4 cost the same.
  (pages, warnings) = (printed_lines(tab), tab.texts(css(".remark[data-kind]")))
  line = if pages == ["1", "2 3", "4", "5"] { 3 } else { 4 }
  expect line == 3 or pages == ["1", "2", "3 4", "5"]
  expect warnings == ["Line {line}'s new page gives way to a no-turn mark."]
}
