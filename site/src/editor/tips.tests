import test_tabs { css, open_tab }
import ../helpers { choose_song, with_new_song }

with test_tabs

test "taking the advice does what it says" {
  tab = open_tab("/")
  expect tab.count(css(".tip")) == 0
  choose_song(tab, "Sind surmani")
  expect tab.texts(css(".advice p"))
    == ["With each line 2 mm shorter, this song has nothing to check."]
  tab.click("Trim them")
  expect tab.texts(css(".facts span:first-child")) == List.filled(8, "46 mm")
  expect tab.count(css(".tip, .song .badge")) == 0
  expect tab.texts(css(".song .pages"))[2..] == ["pp. 10–11", "pp. 12–17"]
}

test "a repeat mark without its partner is pointed out until it has one" {
  tab = with_new_song()
  tab.click("Edit Line 2")
  tab.click("Opens a repeat")
  tab.type("Then", "dal_segno")
  expect tab.texts(css(".slip")) == [
    "Line 2 opens a repeat that no line closes.",
    "Line 2 has no segno before it, so its D.S. goes back to Line 1.",
  ]
  tab.click("Closes a repeat")
  tab.click("Has the segno")
  expect tab.count(css(".slip")) == 0
}
