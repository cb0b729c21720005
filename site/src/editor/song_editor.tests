import test_tabs { css, open_tab }
import ../helpers { choose_song, enter, set_height, with_book, with_new_song }
import ../rules/book { Line }
import ../rules/examples { book_of, closing, marked, music, note, plain, score, tall, verse }

with test_tabs

test "the turn moves to a rest as soon as one is entered" {
  tab = with_new_song()
  for line in 1..=4 { set_height(tab, line, 110) }
  expect tab.texts(css(".page-start"))
    == ["Page 20", "Page 21", "Turn to page 22 · Awkward", "Page 23"]
  tab.click("Edit Line 2")
  enter(tab, "Closing rest (beats)", "3")
  expect tab.texts(css(".page-start[data-verdict]")) == ["Turn to page 22 · In a rest"]
  expect tab.texts(css("[data-block='Line 2'] .closing-rest text")) == ["3 beats"]

  // Three beats at 240 take only 0.75 s, and then loud singing is what hides the turn.
  enter(tab, "Beats a minute", "240")
  expect tab.texts(css(".corner")) == ["Awkward"]
  tab.type("Ends", "ff")
  expect tab.texts(css(".corner")) == ["Covered by sound"]
}

test "forbidding the point of a turn moves the turn" {
  tab = open_tab("/")
  expect tab.texts(css("[data-page='3'] .line-number")).last() == "8"
  tab.click("No turn after Line 8")
  expect tab.attribute("No turn after Line 8", "aria-pressed") == "true"
  expect tab.texts(css("[data-page='3'] .line-number")).last() != "8"

  // This song's last line closes a repeat, and the other's doesn't.
  expect tab.is_visible("No turn after Line 16")
  choose_song(tab, "Mu isamaa on minu arm")
  expect not tab.is_visible("No turn after Line 21") and tab.is_visible("No turn after Line 20")
}

test "a mark on a last block shows and counts only if that's a line which sends the choir back" {
  (last, counts) = each(
    (closing(plain()), true),
    (music(Line { leap: :da_capo }), true),
    (music(Line { leap: :dal_segno }), true),
    (music(Line { opens_repeat: true, has_segno: true }), false),
    (music(Line { leap: :to_coda }), false),
    (music(Line { leap: :fine }), false),
    (verse(true), false),
    (note(), false),
  )

  tab = with_book(book_of([List.filled(3, tall(150)) + [marked(last)]]))
  tab.click("Turn the page")
  for sign in [".forbid[aria-pressed=true]", ".no-turn", ".misfit"] {
    expect tab.count(css(sign)) == if counts { 1 } else { 0 }
  }
}

test "a height that's out of range or blank changes nothing" {
  tab = with_new_song()
  tab.click("Edit Line 1")
  for wrong in ["250", "0", "", "40.5"] {
    enter(tab, "Height (mm)", wrong)
    expect tab.texts(css(".chosen .facts span")) == ["40 mm"]
  }
}

test "a height that's still being typed goes to its own line when another is opened" {
  tab = with_new_song()
  tab.click("Edit Line 1")
  tab.type("Height (mm)", "55")
  tab.click("Edit Line 2")
  expect tab.texts(css(".facts span")) == ["55 mm", "40 mm", "40 mm", "40 mm"]
  expect tab.value("Height (mm)") == "40"
}

test "a new block goes after the chosen one, and a line takes the height above it" {
  tab = with_new_song()
  set_height(tab, 2, 25)
  tab.click("Add a note")
  expect tab.is_focused("Text")
  tab.type("Text", "Breathe.\nWatch.")
  tab.click("Add a line")
  tab.type("Words", "la la")
  expect tab.texts(css(".block-row .words"))
    == ["Line 1", "Line 2", "Note 1 Breathe. Watch.", "Line 3 la la", "Line 4", "Line 5"]
  expect tab.texts(css(".facts span")) == ["40 mm", "25 mm", "14 mm", "25 mm", "40 mm", "40 mm"]
  expect tab.texts(css("[data-block='Note 1'] text")) == ["Breathe.", "Watch."]
}

test "a song keeps its last block" {
  tab = with_new_song()
  for _ in 0..3 {
    tab.click("Edit Line 1")
    tab.click("Delete Line 1")
  }

  tab.click("Edit Line 1")
  expect tab.is_disabled("Delete Line 1") and tab.count(css(".block-row")) == 1
}

test "a line is moved with the keys, and the proof follows" {
  tab = open_tab("/")
  tab.focus(css(".blocks li:nth-child(2) > button"))
  for key in ["space", "down", "space"] { tab.press(key) }
  expect tab.texts(css(".block-row .words"))[1..3]
    == ["Line 1 ja lendab mesipuu poole;", "Line 2 Ta lendab lillest lillesse"]
  expect tab.texts(css("[data-block='Line 1'] .closing-rest text")) == ["1 beat"]
}

test "the proof shows the line that was just marked, even while another is open" {
  tab = open_tab("/")
  tab.click("Edit Line 2")
  tab.click("No turn after Line 10")
  expect tab.count(css("[data-block='Line 10'] .no-turn")) == 1
}

test "another song's list starts at its top" {
  tab = open_tab("/")
  tab.click("Edit Line 16")
  choose_song(tab, "Mu isamaa on minu arm")
  expect tab.bounding_box("Song title").y > 0.0
}

test "a first ending, a coda, To Coda and Fine are entered, and shown in the list" {
  tab = with_new_song()
  tab.click("Edit Line 1")
  tab.type("Then", "to_coda")
  tab.click("Edit Line 2")
  tab.click("Starts a first ending")
  tab.click("Edit Line 3")
  tab.type("Then", "fine")
  tab.click("Edit Line 4")
  tab.click("Starts the coda")
  expect tab.texts(css(".facts"))
    == ["To Coda", "first ending", "Fine", "coda"].map(sign => "40 mm mf {sign}")
}

test "the singing order follows each edit, and a song with no lines has none" {
  tab = with_new_song()
  expect tab.texts(css(".order")) == ["Sung: 1–4"]
  tab.click("Edit Line 3")
  tab.click("Closes a repeat")
  expect tab.texts(css(".order")) == ["Sung: 1–3, 1–4"]
  tab.click("Starts a first ending")
  expect tab.texts(css(".order")) == ["Sung: 1–3, 1–2, 4"]
  tab.click("Add a note")
  expect tab.texts(css(".order")) == ["Sung: 1–3, 1–2, 4"]
  for _ in 0..4 {
    tab.click("Edit Line 1")
    tab.click("Delete Line 1")
  }

  expect tab.count(css(".order")) == 0
}

test "a line opens clear of the warnings and the order, however many and long they are" {
  tab = with_book(book_of([score("Fine+:| ".repeat(40))]))
  tab.resize(1440, 800)
  tab.click("Pages 4–5")
  tab.click(css("[data-block='Line 15'] .outline"))
  row = tab.bounding_box(css(".block-row.chosen"))
  expect tab.count(css(".remark[data-kind]")) == 40
  expect row.y > 0.0 and row.y + row.height <= tab.bounding_box(css(".song-editor footer")).y
}
