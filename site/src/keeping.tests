import json
import test_tabs { BrowserTab, css, open_tab }
import ./helpers { choose_from_menu, choose_song, figures, open_file, with_book, with_new_book }
import ./rules/book { Block, Book, Format, Paper }
import ./rules/drafts { book_from, drafts_from }
import ./rules/examples { book_of, tall }
import ./rules/sample { sample_book }

with test_tabs

fn titles(tab: BrowserTab) -> List<Text> { tab.texts(css(".song .name")) }

fn one_song_with(blocks: Str) -> Text {
  `{"title": "T", "songs": [{"id": 1, "title": "Koit", "blocks": [` + blocks + "]}]}"
}

test "changes, and the undoing of them, outlast a reload" {
  tab = open_tab("/")
  tab.type("Song title", "Koit")
  tab.click("Delete this song")
  tab.click("Undo")
  tab.reload()
  expect titles(tab).size == 4 and titles(tab)[0] == "Koit"
}

test "two tabs build on each other's changes, and neither can undo the other's" {
  (one, two) = (open_tab("/"), open_tab("/"))
  one.type("Song title", "Koit")
  two.click("Add a song")
  expect one.is_disabled("Undo")
  one.type("Credit", "Kuhlbars")
  for tab in [one, two] { expect titles(tab).size == 5 and titles(tab)[0] == "Koit" }
  expect two.value("Song title") == "" and one.value("Song title") == "Koit"
}

test "a saved file opens as the same book, and Undo brings back what it replaced" {
  tab = open_tab("/")
  tab.click("No turn after Line 8")
  pages = tab.texts(css(".page-start"))
  tab.click("Save to a file")
  saved = tab.downloads()[0]
  expect saved.name == "Laulupeo laulik.json"
  choose_from_menu(tab, "New book")
  tab.click("Replace")
  expect titles(tab) == ["Untitled song"]
  expect tab.has_text(css(".toast"), "Until you reload or close this page, Undo brings back")
  open_file(tab, saved.text())
  expect titles(tab).size == 4 and tab.texts(css(".page-start")) == pages
  tab.click("Undo")
  expect titles(tab) == ["Untitled song"]
}

test "a book of 450 songs is opened again from the file that it was saved to" {
  set_time_limit(120s)
  line = Block { ..tall(12), text: "Mu isamaa on minu arm," }
  tab = with_book(book_of(List.filled(450, List.filled(28, line))))
  tab.click("Save to a file")
  tab.click("Delete this song")
  open_file(tab, tab.downloads()[0].text())
  tab.click("Replace")
  expect tab.count(css(".toast[data-kind=error]")) == 0 and tab.count(css(".song")) == 450
}

// The largest is too much for the browser to keep, and then its file is the only copy.
test "Open and Save pass a book through unchanged, whatever its size" {
  set_time_limit(120s)
  seed = each(0..4)
  var drawn =
    book_from([drafts_from(seed), drafts_from(seed + 4)], Format { paper: Paper.all[seed] })

  // The bulk is in a line that's far from the open pages, where it isn't drawn.
  drawn.songs[1].blocks.push(Block { ..tall(40), id: 999, text: "la ".repeat(4000 * 10.pow(seed)) })
  tab = open_tab("/")
  open_file(tab, json.pretty(json.encode(drawn)))
  tab.click("Save to a file")
  is_unchanged = json.decode<Book>(tab.downloads()[0].text()) == drawn
  expect is_unchanged
}

test "a file that isn't a book is refused, and changes nothing" {
  tab = open_tab("/")
  too_tall = `{"id": 2, "kind": {"music": {"height": 900}}}`
  for count, text in ["hello", one_song_with(""), one_song_with(too_tall)] {
    open_file(tab, text)
    expect tab.count(css(".toast[data-kind=error]")) == count + 1
  }

  expect titles(tab).size == 4 and tab.is_disabled("Undo")
}

test "blocks that share an id in a file can be edited apart" {
  tab = open_tab("/")
  line = `{"id": 9223372036854775807, "kind": {"music": {}}}`
  open_file(tab, one_song_with("{line}, {line}"))
  tab.click("Edit Line 2")
  tab.type("Words", "la")
  tab.click("Add a note")
  expect tab.texts(css(".block-row .words")) == ["Line 1", "Line 2 la", "Note 1"]
}

test "a damaged save is reported" {
  tab = open_tab("/")
  tab.store(:local, "songbook", "[")
  tab.reload()
  expect tab.is_visible("The book that this browser saved can't be read, so this is the sample.")
}

test "a book of 45 songs outlasts a click on Sample book and a reload" {
  tab = with_book(book_of(List.filled(45, [tall(40)])))
  choose_from_menu(tab, "Sample book")
  tab.reload()
  expect titles(tab).size == 45
}

type Replacement = new_book | sample | file

fn choose(tab: BrowserTab, replacement: Replacement) {
  match replacement {
    :new_book => choose_from_menu(tab, "New book")
    :sample => choose_from_menu(tab, "Sample book")
    :file => open_file(tab, one_song_with(`{"id": 2, "kind": {"music": {}}}`))
  }
}

type Work = title | paper | credit | mark | line | song

test "no work is lost by choosing another book, and then pressing Enter or Escape or reloading" {
  set_time_limit(120s)
  tab = open_tab("/")
  if each(false, true) { choose(tab, :new_book) }
  match each(Work.all) {
    :title => tab.type("Book title", "Laulik")
    :paper => tab.type("Paper", "a4")
    :credit => tab.type("Credit", "Kuhlbars")
    :mark => tab.click("No turn after Line 2")
    :line => tab.click("Add a line")
    :song => tab.click("Add a song")
  }

  (kept, shown) = (tab.stored(:local, "songbook"), titles(tab))
  for replacement in Replacement.all {
    for key in ["enter", "escape"] {
      choose(tab, replacement)
      tab.press(key)
      expect tab.stored(:local, "songbook") == kept and titles(tab) == shown
    }

    choose(tab, replacement)
    tab.reload()
    expect tab.stored(:local, "songbook") == kept and titles(tab) == shown
  }
}

// The question's heading and its first sentence. It's empty if nothing is being asked.
fn question(tab: BrowserTab) -> List<Text> {
  tab.texts(css(".question :is(h2, p)")).map(text => "{text.cut('.').0}")
}

fn with_laulik() -> BrowserTab {
  tab = open_tab("/")
  tab.type("Book title", "Laulik")
  tab
}

test "the question names the book, which can be saved first and brought back by Undo" {
  tab = with_laulik()
  tab.reload()
  choose(tab, :new_book)
  expect question(tab) == ["Replace “Laulik”?", "It has 4 songs"]
  tab.press("escape")
  expect question(tab) == [] and tab.value("Book title") == "Laulik" and tab.is_disabled("Undo")

  choose(tab, :new_book)
  tab.click("Save to a file, then replace")
  expect tab.downloads().map(file => file.name) == ["Laulik.json"]
  expect json.decode<Book>(tab.downloads()[0].text()) == Book { ..sample_book(), title: "Laulik" }
  expect titles(tab) == ["Untitled song"]
  tab.click("Undo")
  expect tab.value("Book title") == "Laulik" and titles(tab).size == 4
}

test "a book whose title is only spaces is saved as songbook.json" {
  tab = with_new_book()
  tab.type("Book title", "  ")
  choose(tab, :sample)
  tab.click("Save to a file, then replace")
  expect tab.downloads().map(file => file.name) == ["songbook.json"]
  expect titles(tab) == sample_book().songs.map(song => song.title) and titles(tab).size == 4
}

test "nothing is asked about an untouched book, or one with no songs" {
  tab = open_tab("/")
  choose(tab, :new_book)
  expect question(tab) == [] and titles(tab) == ["Untitled song"]
  tab.reload()
  choose(tab, :sample)
  expect question(tab) == [] and titles(tab).size == 4
  for _ in 0..4 { tab.click("Delete this song") }
  choose(tab, :file)
  expect question(tab) == [] and titles(tab) == ["Koit"]
}

test "Open only asks once it has a songbook, and the same file can be opened after a cancel" {
  tab = with_laulik()
  open_file(tab, "hello")
  expect question(tab) == [] and tab.count(css(".toast[data-kind=error]")) == 1
  choose(tab, :file)
  tab.click("Cancel")
  expect titles(tab).size == 4 and tab.value(css("input[type=file]")) == ""
  choose(tab, :file)
  tab.click("Replace")
  expect titles(tab) == ["Koit"] and tab.downloads().is_empty()
}

test "the keys for Undo and Redo do nothing behind the question, and both outlast a cancel" {
  tab = with_laulik()
  tab.click("Add a song")
  tab.click("Undo")
  kept = tab.stored(:local, "songbook")
  choose(tab, :sample)

  // A click outside the question takes the focus from its buttons.
  if each(false, true) {
    tab.point_at(css(".question"), -40.0, -40.0)
    tab.pointer_down()
    tab.pointer_up()
  }

  for key in ["ctrl+z", "ctrl+shift+z", "enter", "escape"] {
    tab.press(key)
    expect tab.stored(:local, "songbook") == kept
  }

  tab.click("Redo")
  expect titles(tab).size == 5
  for _ in 0..2 { tab.click("Undo") }
  expect tab.value("Book title") == "Laulupeo laulik" and tab.is_disabled("Undo")
}

test "what another tab changes while the question is up is named in it, and saved" {
  (one, two) = (with_laulik(), open_tab("/"))
  choose(one, :new_book)
  two.click("Add a song")
  two.type("Book title", " ")
  expect question(one) == ["Replace the untitled book?", "It has 5 songs"]
  one.click("Save to a file, then replace")
  expect json.decode<Book>(one.downloads()[0].text()).songs.size == 5
}

// The page saved these before lines had endings or codas, and before a block could start a new
// page. Only their white space has been changed.
const before_codas: Str = embed "sample_before_codas.json"
const before_new_pages: Str = embed "sample_before_new_pages.json"

test "the sample opens with the same pages, as an older page saved it" {
  older_sample = each(before_codas, before_new_pages)
  tab = with_book(book_of([]))
  if each(false, true) {
    open_file(tab, older_sample)
  } else {
    tab.store(:local, "songbook", older_sample)
    tab.reload()
  }

  expect tab.texts(css(".song .pages")) == ["pp. 2–6", "pp. 8–9", "pp. 10–12", "pp. 14–19"]
  expect figures(tab) == ["19", "5", "1", "1", "0"]
  expect tab.count(css(".findings .warning")) == 0
  choose_song(tab, "Sind surmani")
  expect tab.texts(css(".order")) == ["Sung: 1–8, 1–8"]
  expect tab.texts(css(".turn-backs tr:has(.link) td:not(:first-child)"))
    == ["12", "10", "1", "Awkward very soft, with no rest", "100%"]
  expect json.decode<Book>(older_sample) == sample_book()
  expect sample_book().songs.all(song => song.blocks.all(block => not block.starts_page))
}
