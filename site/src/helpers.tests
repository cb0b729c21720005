// Steps that the page tests share.
import json
import test_tabs { BrowserTab, css, open_blank_tab, open_tab, wait }
import ./rules/book { Book }

// Enters a number, which takes effect when it's confirmed.
pub fn enter(tab: BrowserTab, field: Str, number: Str) {
  tab.type(field, number)
  tab.press("enter")
}

// The page has time to change between the press and the release.
pub fn click_by_hand(tab: BrowserTab, target: Str) {
  tab.hover(target)
  tab.pointer_down()
  wait(150ms)
  tab.pointer_up()
  wait(50ms)
}

pub fn with_book(saved: Book) -> BrowserTab {
  tab = open_blank_tab()
  tab.store(:local, "songbook", json.encode(saved))
  tab.visit("/")
  tab
}

// The sample book with a fifth song, of four lines of 40 mm, which starts on page 20.
pub fn with_new_song() -> BrowserTab {
  tab = open_tab("/")
  tab.click("Add a song")
  tab
}

pub fn set_height(tab: BrowserTab, line: Int, height: Int) {
  tab.click("Edit Line {line}")
  enter(tab, "Height (mm)", "{height}")
}

pub fn choose_song(tab: BrowserTab, title: Str) { tab.click(css(".song .name", text: title)) }

pub fn choose_from_menu(tab: BrowserTab, item: Str) {
  tab.click("More")
  tab.click(item)
}
