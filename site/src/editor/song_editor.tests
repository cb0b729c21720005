import test_tabs { BrowserTab, css, open_tab, wait }
import ../helpers {
  choose_song, enter, listed_under, save_and_reopen, set_height, with_book, with_new_song,
}
import ../rules/book { Block, Line }
import ../rules/examples {
  book_of, closing, music, new_page, note, plain, resting, score, sung, tall, tied, verse,
}

with test_tabs

test "the turn moves to a rest as soon as one is entered" {
  tab = with_new_song()
  for line in 1..=4 { set_height(tab, line, 110) }
  expect tab.texts(css(".page-start"))
    == ["Page 20", "Page 21", "Turn to page 22 · Awkward", "Page 23"]
  tab.click("Edit Line 2")
  enter(tab, "Closing rest (beats)", "3")
  expect tab.texts(css(".page-start[data-verdict]")) == ["Turn to page 22 · In a rest"]
  expect tab.texts(css("[data-block='Line 2'] .closing-rest text")) == ["3 beats"]

  // Three beats at 240 take only 0.75 s, and then loud singing is what hides the turn.
  enter(tab, "Beats a minute", "240")
  expect tab.texts(css(".corner")) == ["Awkward"]
  tab.type("Ends", "ff")
  expect tab.texts(css(".corner")) == ["Covered by sound"]
}

test "forbidding the point of a turn moves the turn" {
  tab = open_tab("/")
  expect tab.texts(css("[data-page='3'] .line-number")).last() == "8"
  tab.click("No turn after Line 8")
  expect tab.attribute("No turn after Line 8", "aria-pressed") == "true"
  expect tab.texts(css("[data-page='3'] .line-number")).last() != "8"

  // This song's last line closes a repeat, and the other's doesn't.
  expect tab.is_visible("No turn after Line 16")
  choose_song(tab, "Mu isamaa on minu arm")
  expect not tab.is_visible("No turn after Line 21") and tab.is_visible("No turn after Line 20")
}

test "a mark on a last block shows and counts only if that's a line which sends the choir back" {
  (last, counts) = each(
    (closing(plain()), true),
    (music(Line { leap: :da_capo }), true),
    (music(Line { leap: :dal_segno }), true),
    (music(Line { opens_repeat: true, has_segno: true }), false),
    (music(Line { leap: :to_coda }), false),
    (music(Line { leap: :fine }), false),
    (verse(true), false),
    (note(), false),
  )

  tab = with_book(book_of([List.filled(3, tall(150)) + [tied(last)]]))
  tab.click("Turn the page")
  for sign in [".forbid[aria-pressed=true]", ".no-turn", ".misfit"] {
    expect tab.count(css(sign)) == if counts { 1 } else { 0 }
  }
}

test "a height that's out of range or blank changes nothing" {
  tab = with_new_song()
  tab.click("Edit Line 1")
  for wrong in ["250", "0", "", "40.5"] {
    enter(tab, "Height (mm)", wrong)
    expect tab.texts(css(".chosen .facts span")) == ["40 mm"]
  }
}

test "a height that's still being typed goes to its own line when another is opened" {
  tab = with_new_song()
  tab.click("Edit Line 1")
  tab.type("Height (mm)", "55")
  tab.click("Edit Line 2")
  expect tab.texts(css(".facts span")) == ["55 mm", "40 mm", "40 mm", "40 mm"]
  expect tab.value("Height (mm)") == "40"
}

test "a new block goes after the chosen one, and a line takes the height above it" {
  tab = with_new_song()
  set_height(tab, 2, 25)
  tab.click("Add a note")
  expect tab.is_focused("Text")
  tab.type("Text", "Breathe.\nWatch.")
  tab.click("Add a line")
  tab.type("Words", "la la")
  expect tab.texts(css(".block-row .words"))
    == ["Line 1", "Line 2", "Note 1 Breathe. Watch.", "Line 3 la la", "Line 4", "Line 5"]
  expect tab.texts(css(".facts span")) == ["40 mm", "25 mm", "14 mm", "25 mm", "40 mm", "40 mm"]
  expect tab.texts(css("[data-block='Note 1'] text")) == ["Breathe.", "Watch."]
}

test "a song keeps its last block" {
  tab = with_new_song()
  for _ in 0..3 {
    tab.click("Edit Line 1")
    tab.click("Delete Line 1")
  }

  tab.click("Edit Line 1")
  expect tab.is_disabled("Delete Line 1") and tab.count(css(".block-row")) == 1
}

test "a line is moved with the keys, and the proof follows" {
  tab = open_tab("/")
  tab.focus(css(".blocks li:nth-child(2) > button"))
  for key in ["space", "down", "space"] { tab.press(key) }
  expect tab.texts(css(".block-row .words"))[1..3]
    == ["Line 1 ja lendab mesipuu poole;", "Line 2 Ta lendab lillest lillesse"]
  expect tab.texts(css("[data-block='Line 1'] .closing-rest text")) == ["1 beat"]
}

test "the proof shows the line that was just marked, even while another is open" {
  tab = open_tab("/")
  tab.click("Edit Line 2")
  tab.click("No turn after Line 10")
  expect tab.count(css("[data-block='Line 10'] .no-turn")) == 1
}

test "another song's list starts at its top" {
  tab = open_tab("/")
  tab.click("Edit Line 16")
  choose_song(tab, "Mu isamaa on minu arm")
  expect tab.bounding_box("Song title").y > 0.0
}

test "a first ending, a coda, To Coda and Fine are entered, and shown in the list" {
  tab = with_new_song()
  tab.click("Edit Line 1")
  tab.type("Then", "to_coda")
  tab.click("Edit Line 2")
  tab.click("Starts a first ending")
  tab.click("Edit Line 3")
  tab.type("Then", "fine")
  tab.click("Edit Line 4")
  tab.click("Starts the coda")
  expect tab.texts(css(".facts"))
    == ["To Coda", "first ending", "Fine", "coda"].map(sign => "40 mm mf {sign}")
}

test "the singing order follows each edit, and a song with no lines has none" {
  tab = with_new_song()
  expect tab.texts(css(".order")) == ["Sung: 1–4"]
  tab.click("Edit Line 3")
  tab.click("Closes a repeat")
  expect tab.texts(css(".order")) == ["Sung: 1–3, 1–4"]
  tab.click("Starts a first ending")
  expect tab.texts(css(".order")) == ["Sung: 1–3, 1–2, 4"]
  tab.click("Add a note")
  expect tab.texts(css(".order")) == ["Sung: 1–3, 1–2, 4"]
  for _ in 0..4 {
    tab.click("Edit Line 1")
    tab.click("Delete Line 1")
  }

  expect tab.count(css(".order")) == 0
}

test "a line opens clear of the warnings and the order, however many and long they are" {
  tab = with_book(book_of([score("Fine+:| ".repeat(40))]))
  tab.resize(1440, 800)
  tab.click("Pages 4–5")
  tab.click(css("[data-block='Line 15'] .outline"))
  row = tab.bounding_box(css(".block-row.chosen"))
  expect tab.count(css(".slip")) == 40
  expect row.y > 0.0 and row.y + row.height <= tab.bounding_box(css(".song-editor footer")).y
}

fn tick_new_page(tab: BrowserTab, block: Str) {
  tab.click("Edit {block}")
  tab.click("Starts a new page")
}

// The numbers of the lines on each printed page, from page 2 on.
fn printed_lines(tab: BrowserTab) -> List<Text> {
  tab.set_printing(true)
  pages = List.filled_by(
    tab.count(css(".printout .paper")) - 1,
    at => tab.texts(css(".printout [data-page='{at + 2}'] .line-number")).join(" "),
  )

  tab.set_printing(false)
  pages
}

test "a ticked line starts a page, and says so in the list, on the proof and in print" {
  tab = with_book(book_of([score("- - - -")]))
  expect printed_lines(tab) == ["1 2 3 4"]
  tick_new_page(tab, "Line 3")
  expect printed_lines(tab) == ["1 2", "3 4"] and tab.count(css(".song .badge")) == 0
  expect tab.texts(css(".facts")).map(it => it.ends_with("new page")) == [false, false, true, false]
  expect tab.texts(css(".stats div:first-child > *"))
    == ["Pages", "3", "2 if pages were just filled"]
  for (is_printing, sheets) in [(true, ".printout .paper"), (false, ".paper")] {
    tab.set_printing(is_printing)
    expect tab.count(css("{sheets} .new-page")) == 1
    expect tab.is_visible(css("{sheets} [data-block='Line 3'] .new-page"))
  }

  tab.click("Undo")
  expect printed_lines(tab) == ["1 2 3 4"]
  expect not tab.is_checked("Starts a new page") and tab.count(css(".new-page")) == 0
}

test "a tick's turn is listed like any other, and the tick outlasts a reload and a file" {
  tab = with_book(book_of([score("- - - - - -", height: 60)]))
  expect printed_lines(tab) == ["1 2 3", "4 5 6"]
  tick_new_page(tab, "Line 2")
  if each(false, true) { tab.reload() }
  if each(false, true) { save_and_reopen(tab) }

  expect printed_lines(tab) == ["1", "2 3 4", "5 6"]
  tab.click("Show the quiet turns too")
  expect tab.texts(css(".turns tr:has(.link) :is(td:nth-child(2), b)")) == ["3 → 4", "In a rest"]
}

test "a page is left blank to keep a tick's turn quiet, unless pages are dear" {
  tab = with_book(book_of([[resting(30), sung(30, :pp), resting(30)]]))
  for line in ["Line 2", "Line 3"] { tick_new_page(tab, line) }
  expect printed_lines(tab) == ["1", "", "2", "3"] and tab.count(css(".song .badge")) == 0
  tab.type("Favor", "thrifty")
  expect printed_lines(tab) == ["1", "2", "3"] and tab.texts(css(".song .badge")) == ["1 to check"]
  expect tab.texts(css(".turns tr:has(.link) td"))
    == ["Untitled song after Line 2", "3 → 4", "Awkward very soft, with no rest", "100%"]
}

test "a repeat across two ticks is listed with its pages, on the screen and in print" {
  tab = with_book(book_of([score("- - - :|")]))
  for line in ["Line 2", "Line 4"] { tick_new_page(tab, line) }
  choir = "very soft, then 4 beats of rest (4.0 s)"
  expect printed_lines(tab) == ["1", "2 3", "4"]
  expect tab.texts(css(".turn-backs tr:has(.link) td"))
    == ["Untitled song Repeat: Line 4 to Line 1", "4", "2", "1", "In a rest {choir}", "0%"]
  tab.set_printing(true)
  expect listed_under(tab, "Repeats that turn back") == [
    "Page 4 back to 2, 1 leaf: Untitled song. Repeat: Line 4 to Line 1. In a rest, 0%: {choir}.",
  ]
}

test "ticked lyrics face their music, and the contents follow the song that they move" {
  lyrics = Block { ..verse(true), text: "Mu isamaa" }
  tab = with_book(book_of([[resting(30), resting(30), lyrics], [resting(30)]]))
  expect tab.texts(css(".song .pages")) == ["p. 2", "p. 3"]
  tick_new_page(tab, "Lyrics 1")
  expect tab.texts(css("[data-page='3'] .block")) == ["Mu isamaa"]
  expect tab.count(css("[data-block='Lyrics 1'] .new-page")) == 1
  expect tab.is_visible("None. Every repeat stays in view.")
  tab.set_printing(true)
  expect tab.texts(css(".printout .entry .number")) == ["2", "4"]
}

// Drags the block at one place in the list to another. Both count from 1.
fn drag_block(tab: BrowserTab, from: Int, to: Int) {
  tab.drag(css(".blocks li:nth-child({from}) > button"), css(".blocks li:nth-child({to}) > button"))
  wait(1s)
}

test "a tick goes with its line, is hidden at the top of the song, and isn't given to a new line" {
  tab = with_book(book_of([[resting(30), resting(30), new_page(resting(30)), resting(30)]]))
  drag_block(tab, 3, 1)
  tab.click("Edit Line 1")
  expect printed_lines(tab) == ["1 2 3 4"]
  expect not tab.is_visible("Starts a new page") and tab.count(css(".new-page")) == 0
  tab.click("Edit Line 1")

  drag_block(tab, 1, 3)
  tab.click("Edit Line 3")
  expect printed_lines(tab) == ["1 2", "3 4"] and tab.is_checked("Starts a new page")
  tab.click("Add a line")
  expect tab.texts(css(".chosen .words")) == ["Line 4"] and not tab.is_checked("Starts a new page")
  expect printed_lines(tab) == ["1 2", "3 4 5"]
}

test "a note is ticked, and its tick is hidden while deleting leaves it first" {
  tab = with_book(book_of([[resting(30), note(), resting(30)]]))
  tick_new_page(tab, "Note 1")
  expect printed_lines(tab) == ["1", "2"] and tab.count(css(".new-page")) == 2
  tab.click("Edit Line 1")
  tab.click("Delete Line 1")
  expect printed_lines(tab) == ["1"] and tab.count(css(".new-page")) == 0
}

// The song's badge, and each flag and warning, in the editor, under the proof and in print.
fn to_check(tab: BrowserTab) -> List<Text> {
  shown = tab.texts(css(".song .badge, .slip, .findings .alert"))
  tab.set_printing(true)
  printed = listed_under(tab, "Impossible to fit") + listed_under(tab, "Warnings")
  tab.set_printing(false)
  shown + printed.filter(item => item != "None.")
}

fn just_giving_way(block: Str) -> List<Text> {
  warning = "{block}'s new page gives way to a no-turn mark."
  ["1 to check", warning, "Untitled song: {warning}", "Untitled song. {warning}"]
}

test "a tick gives way to the marks with a warning, and works again once one is lifted" {
  tab = with_book(book_of([score("marked marked marked -", height: 90)]))
  tick_new_page(tab, "Line 2")
  expect printed_lines(tab) == ["1 2", "3 4"] and to_check(tab) == just_giving_way("Line 2")
  expect tab.is_checked("Starts a new page") and tab.count(css(".chosen .facts .new-page")) == 1
  for is_printing in [true, false] {
    tab.set_printing(is_printing)
    expect tab.count(css(".paper :is(.new-page, .flag)")) == 0
  }

  tab.click("No turn after Line 3")
  expect printed_lines(tab) == ["1", "2 3", "4"] and to_check(tab) == []
  expect tab.count(css("[data-block='Line 2'] .new-page")) == 1
}

test "one of two ticks gives way to keep a marked repeat in view, whatever Favor says" {
  tab = with_book(book_of([score("- - - :|+marked")]))
  tab.type("Favor", each("balanced", "thrifty", "quiet"))
  for line in ["Line 2", "Line 3"] { tick_new_page(tab, line) }
  expect printed_lines(tab) == ["1 2", "3 4"] and to_check(tab) == just_giving_way("Line 2")
  expect tab.is_visible("None. Every repeat stays in view.")
  tab.click("Starts a new page")
  expect printed_lines(tab) == ["1", "2 3 4"] and to_check(tab) == []
}

test "ticks add no forbidden turn to a flagged song, and just one of them gives way" {
  tab = with_book(book_of([score("marked marked marked marked -", height: 90)]))
  for line in 2..=5 { tick_new_page(tab, "Line {line}") }
  expect tab.texts(css(".song .pages, .song .badge")) == ["pp. 2–5", "Impossible to fit"]
  expect tab.texts(css(".misfit")) == [
    "Untitled song is impossible to fit. No turn is allowed from Line 1 to Line 5, but those 486 mm won't go on two pages of 216 mm without cutting a line. Lift a mark, or make them shorter.",
  ]
  expect tab.texts(css(".turns tr:has(.link) :is(td:nth-child(2), b)")) == ["3 → 4", "Forbidden"]

  // Lines 3 and 4 cost the same.
  (pages, warnings) = (printed_lines(tab), tab.texts(css(".slip")))
  line = if pages == ["1", "2 3", "4", "5"] { 3 } else { 4 }
  expect line == 3 or pages == ["1", "2", "3 4", "5"]
  expect warnings == ["Line {line}'s new page gives way to a no-turn mark."]
}
