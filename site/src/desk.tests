import test_tabs { css, open_tab }
import ./helpers { with_new_song }

with test_tabs

test "Undo brings back a verse that was overwritten on a later visit" {
  tab = with_new_song()
  tab.click("Add lyrics")
  tab.type("Text", "Sa oled mind ju sünnitand")
  tab.click("Edit Line 1")
  tab.click("Edit Lyrics 1")
  tab.type("Text", "x")
  tab.click("Undo")
  expect tab.value("Text") == "Sa oled mind ju sünnitand"
}

test "Undo keeps the latest edit, after a file of the very same book is opened" {
  tab = open_tab("/")
  tab.type("Song title", "Koit")
  tab.click("Save to a file")
  tab.add_file("book.json", "application/json", tab.downloads()[0].text().bytes)
  tab.type(css("input[type=file]"), "book.json")
  tab.click("Undo")
  expect tab.value("Song title") == "Koit"
}
