// Steps that the page tests share.
import json
import test_tabs { BrowserTab, css, open_blank_tab, open_tab, wait }
import ./rules/book { Book }

// The four fields that take a number. `saved_as` is its name in a saved book.
pub table Number | label: Str                     | saved_as: Str  | least: Int | most: Int {
  height         | "Height (mm)"                  | "height"       | 12         | 200
  rest           | "Closing rest (beats)"         | "closing_rest" | 0          | 32
  tempo          | "Beats a minute"               | "tempo"        | 30         | 240
  gap            | "Least gap between lines (mm)" | "least_gap"    | 2          | 10
}

// Enters a number, which takes effect when it's confirmed.
pub fn enter(tab: BrowserTab, field: Str, number: Str) {
  tab.type(field, number)
  tab.press("enter")
}

// The page has time to change between the press and the release.
pub fn click_by_hand(tab: BrowserTab, target: Str) {
  tab.hover(target)
  tab.pointer_down()
  wait(150ms)
  tab.pointer_up()
  wait(50ms)
}

pub fn with_book(saved: Book) -> BrowserTab {
  tab = open_blank_tab()
  tab.store(:local, "songbook", json.encode(saved))
  tab.visit("/")
  tab
}

// One song of four lines of 40 mm, on B5.
pub fn with_new_book() -> BrowserTab {
  tab = open_tab("/")
  choose_from_menu(tab, "New book")
  tab
}

// The sample book with a fifth song, of four lines of 40 mm, which starts on page 20.
pub fn with_new_song() -> BrowserTab {
  tab = open_tab("/")
  tab.click("Add a song")
  tab
}

pub fn set_height(tab: BrowserTab, line: Int, height: Int) {
  tab.click("Edit Line {line}")
  enter(tab, "Height (mm)", "{height}")
}

// A new book whose song has at most four lines, of these heights. The last one is left open.
pub fn with_new_lines(tall: [Int]) -> BrowserTab {
  tab = with_new_book()
  for _ in tall.size..4 {
    tab.click("Edit Line 1")
    tab.click("Delete Line 1")
  }

  for at, height in tall { set_height(tab, at + 1, height) }
  tab
}

// The height of each block, as the list gives it.
pub fn heights(tab: BrowserTab) -> List<Text> { tab.texts(css(".facts span:first-child")) }

pub fn choose_song(tab: BrowserTab, title: Str) { tab.click(css(".song .name", text: title)) }

pub fn choose_from_menu(tab: BrowserTab, item: Str) {
  tab.click("More")
  tab.click(item)
}

pub fn open_file(tab: BrowserTab, text: Str) {
  tab.add_file("book.json", "application/json", text.bytes)
  tab.type(css("input[type=file]"), "book.json")
}

// A new book takes its place in between, so what then shows has come from the file.
pub fn save_and_reopen(tab: BrowserTab) {
  tab.click("Save to a file")
  choose_from_menu(tab, "New book")
  tab.click("Replace")
  open_file(tab, tab.downloads()[0].text())
}

// The report's counts of pages, turns in songs, awkward turns, turns back and jumps ahead.
pub fn figures(tab: BrowserTab) -> List<Text> { tab.texts(css(".stats dd:first-of-type")) }

// The items under one of the printed report's headings, while the tab is printing.
pub fn listed_under(tab: BrowserTab, heading: Str) -> List<Text> {
  at = tab.texts(css(".report h2")).find(heading) else panic("the report has no such heading")
  tab.texts(css(".report ul:nth-of-type({at + 1}) li"))
}

// Drags the block at one place in the list to another. Both count from 1.
pub fn drag_block(tab: BrowserTab, from: Int, to: Int) {
  tab.drag(css(".blocks li:nth-child({from}) > button"), css(".blocks li:nth-child({to}) > button"))
  wait(1s)
}
