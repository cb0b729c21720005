// Undo and Redo.
import test_tabs { BrowserTab, css, open_tab }
import ./helpers {
  choose_from_menu, open_file, set_height, with_book, with_new_book, with_new_song,
}
import ./rules/examples { book_of, plain }

with test_tabs

test "Undo brings back a verse that was overwritten on a later visit" {
  tab = with_new_song()
  tab.click("Add lyrics")
  tab.type("Text", "Sa oled mind ju sünnitand")
  tab.click("Edit Line 1")
  tab.click("Edit Lyrics 1")
  tab.type("Text", "x")
  tab.click("Undo")
  expect tab.value("Text") == "Sa oled mind ju sünnitand"
}

test "Undo keeps the latest edit, after a file of the very same book is opened" {
  tab = open_tab("/")
  tab.type("Song title", "Koit")
  tab.click("Save to a file")
  open_file(tab, tab.downloads()[0].text())
  tab.click("Replace")
  tab.click("Undo")
  expect tab.value("Song title") == "Koit"
}

fn new_song_shown(tab: BrowserTab) -> (Text, Text, Int, Int) {
  (
    tab.value("Song title"),
    tab.value("Credit"),
    tab.count(css(".forbid[aria-pressed=true]")),
    tab.count(css(".block-row")),
  )
}

test "the keys take back a new line, a mark, a credit and a title, in that order" {
  tab = with_new_song()
  tab.type("Song title", "Koit")
  tab.type("Credit", "Kuhlbars")
  tab.click("No turn after Line 1")
  tab.click("Add a line")
  stages: List<(Text, Text, Int, Int)> = [
    ("", "", 0, 4),
    ("Koit", "", 0, 4),
    ("Koit", "Kuhlbars", 0, 4),
    ("Koit", "Kuhlbars", 1, 4),
    ("Koit", "Kuhlbars", 1, 5),
  ]

  for earlier in reverse stages[..4] {
    tab.press("ctrl+z")
    expect new_song_shown(tab) == earlier
  }

  for later in stages[1..] {
    tab.press("ctrl+shift+z")
    expect new_song_shown(tab) == later
  }
}

test "the keys take back a height from its field and from its line" {
  tab = with_new_book()
  set_height(tab, 1, 70)
  tab.press("ctrl+z")
  expect tab.value("Height (mm)") == "40" and tab.texts(css(".chosen .facts span")) == ["40 mm"]
}

test "Undo goes back just 200 steps" {
  set_time_limit(300s)
  tab = with_new_book()
  tab.click("No turn after Line 1")
  for _ in 0..200 { tab.click("No turn after Line 2") }
  for _ in 0..200 {
    expect tab.is_enabled("Undo")
    tab.click("Undo")
  }

  expect tab.is_disabled("Undo")
  expect tab.attribute("No turn after Line 1", "aria-pressed") == "true"
  expect tab.attribute("No turn after Line 2", "aria-pressed") == "false"
}

type Errand = name_book | name_song | give_credit | write_text | mark | start_over

fn run(tab: BrowserTab, errand: Errand, text: Str) {
  match errand {
    :name_book => tab.type("Book title", text)
    :name_song => tab.type("Song title", text)
    :give_credit => tab.type("Credit", text)
    :write_text => {
      if tab.count(css("#block-text")) == 0 { tab.click("Edit Line 1") }
      tab.type("Words", text)
    }
    :mark => tab.click("No turn after Line 2")
    :start_over => {
      choose_from_menu(tab, "New book")
      if tab.is_visible("Replace") { tab.click("Replace") }
    }
  }

  tab.focus("Facing pages")
}

test "Undo and Redo pass through the book as the editor left it after each errand" {
  set_time_limit(120s)
  tab = open_tab("/")
  run(tab, :start_over, "")
  var left: List<Text?> = [tab.stored(:local, "songbook")]
  for first in Errand.all {
    for errand in Errand.all.flat_map(second => [first, second]) {
      run(tab, errand, "la {left.size}")
      left.push(tab.stored(:local, "songbook"))
    }
  }

  for at in reverse 0..left.size - 1 {
    tab.press("ctrl+z")
    expect tab.stored(:local, "songbook") == left[at]
  }

  for later in left[1..] {
    tab.press("ctrl+shift+z")
    expect tab.stored(:local, "songbook") == later
  }
}

// Each kind of control that changes the book, and what's typed or chosen in it.
const entries: List<(Text, Text)> = [
  ("Book title", "Laulik"),
  ("Song title", "Koit"),
  ("Credit", "Kuhlbars"),
  ("Words", "la la"),
  ("Text", "Breathe."),
  ("Height (mm)", "77"),
  ("Closing rest (beats)", "7"),
  ("Beats a minute", "77"),
  ("Least gap between lines (mm)", "7"),
  ("Height (mm)", "777"),
  ("Ends", "ff"),
]

// The book and the screen, with all of its fields, after each of some steps of Undo and Redo.
fn steps_after(field: Str, typed: Str, is_confirmed: Bool, by_keys: Bool) -> List<(Text?, Text)> {
  tab = with_book(book_of([[plain(), plain()]]))
  tab.type("Credit", "Koidula")
  tab.click("No turn after Line 1")
  tab.click(if field == "Text" { "Add a note" } else { "Add a line" })
  tab.type(field, typed)
  if is_confirmed { tab.press("tab") }

  var steps = List<(Text?, Text)>()
  for button in ["Undo", "Redo", "Undo", "Undo", "Undo", "Redo", "Redo"] {
    if by_keys {
      tab.press(if button == "Undo" { "ctrl+z" } else { "ctrl+shift+z" })
    } else if tab.is_enabled(button) {
      tab.click(button)
    }

    steps.push((tab.stored(:local, "songbook"), tab.screen()))
  }

  tab.close()
  steps
}

test "the keys do just what the Undo and Redo buttons do, whichever field has the focus" {
  set_time_limit(120s)
  ((field, typed), is_confirmed) = (each(entries), each(false, true))
  expect steps_after(field, typed, is_confirmed, by_keys: true)
    == steps_after(field, typed, is_confirmed, by_keys: false)
}
