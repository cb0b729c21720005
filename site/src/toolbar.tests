// What Undo, Redo and Save do with a slip, which is a number that would be refused.
import json
import test_tabs { BrowserTab, css, open_tab }
import ./helpers { choose_from_menu }
import ./rules/book { Book }

with test_tabs

const height = "Height (mm)"

// Line 4 is left open.
fn new_book_with_marks(lines: [Int]) -> BrowserTab {
  tab = open_tab("/")
  choose_from_menu(tab, "New book")
  for line in lines { tab.click("No turn after Line {line}") }
  tab.click("Edit Line 4")
  tab
}

fn slip(tab: BrowserTab) {
  tab.click(height)
  tab.press("end")
  tab.press("0")
}

fn marks(tab: BrowserTab) -> List<Int> {
  [1, 2, 3].filter(line => tab.attribute("No turn after Line {line}", "aria-pressed") == "true")
}

fn has_notice(tab: BrowserTab, label: Str) -> Bool {
  tab.count(css("[role=alert], .toast"), showing: label) > 0
}

test "the keys for Redo drop a slip with a notice, and then redo" {
  tab = new_book_with_marks([1])
  tab.press("ctrl+z")
  slip(tab)
  expect tab.value(height) == "400" and marks(tab) == [] and not has_notice(tab, height)
  tab.press("ctrl+shift+z")
  expect tab.value(height) == "40" and marks(tab) == [1] and has_notice(tab, height)
}

test "the keys for Save drop a slip with a notice, and then save" {
  tab = new_book_with_marks([1])
  slip(tab)
  tab.press("ctrl+s")
  saved = json.decode<Book>(tab.downloads()[0].text())
  expect saved.songs[0].blocks.map(block => block.line()?.height else 0) == [40, 40, 40, 40]
  expect tab.value(height) == "40" and has_notice(tab, height)
}
