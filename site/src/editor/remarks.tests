import test_tabs { css, open_tab }
import ../helpers { choose_song, heights, listed_under, with_new_lines, with_new_song }

with test_tabs

test "taking the advice does what it says" {
  tab = open_tab("/")
  expect tab.count(css(".remark")) == 0
  choose_song(tab, "Sind surmani")
  expect tab.texts(css(".advice p"))
    == ["With each line 2 mm shorter, this song has nothing to check."]
  tab.click("Trim them")
  expect heights(tab) == List.filled(8, "46 mm")
  expect tab.count(css(".remark, .song .badge")) == 0
  expect tab.texts(css(".song .pages"))[2..] == ["pp. 10–11", "pp. 12–17"]
}

test "a repeat sign without its partner is pointed out until it has one" {
  tab = with_new_song()
  tab.click("Edit Line 2")
  tab.click("Opens a repeat")
  tab.type("Then", "dal_segno")
  expect tab.texts(css(".remark[data-kind]")) == [
    "Line 2 opens a repeat that no line closes.",
    "Line 2 has no segno before it, so its D.S. goes back to Line 1.",
  ]
  tab.click("Closes a repeat")
  tab.click("Has the segno")
  expect tab.count(css(".remark[data-kind]")) == 0
}

test "a trim can lift a flag, and leaves a line that it would make too short" {
  tab = with_new_lines([200, 14])
  expect tab.texts(css(".song .badge")) == ["Impossible to fit"]
  expect tab.texts(css(".advice p"))
    == ["With each line 4 mm shorter, this song has nothing to check."]
  tab.click("Trim them")
  expect heights(tab) == ["196 mm", "14 mm"] and tab.count(css(".song .badge, .flag")) == 0
}

test "warnings come before tips, and only the warnings are counted and printed" {
  tab = with_new_lines([80, 80, 80, 80])
  tab.type("Then", "fine")
  for line in 1..=3 { tab.click("No turn after Line {line}") }
  tab.click("Edit Line 2")
  tab.click("Opens a repeat")
  tab.click("Edit Line 1")
  tab.click("Add a note")
  tab.type("Text", "Stand.")
  tab.click("Starts a new page")

  warnings: List<Text> = [
    "Line 4's Fine is never obeyed.",
    "Note 1's new page gives way to a no-turn mark.",
  ]
  expect tab.texts(css(".song .pages, .song .badge")) == ["pp. 2–3", "2 to check"]
  expect tab.texts(css(".remark[data-kind]"))
    == warnings + ["Line 2 opens a repeat that no line closes."]
  expect tab.texts(css(".remark[data-kind=warning]")) == warnings
  tab.set_printing(true)
  expect listed_under(tab, "Warnings") == warnings.map(text => "Untitled song. {text}")
  expect not tab.has_text(css(".report"), "opens a repeat")
}
