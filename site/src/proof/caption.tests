import test_tabs { css, open_tab }

with test_tabs

test "the caption describes the turn from the open pages" {
  tab = open_tab("/")
  expect tab.texts(css(".caption p"))
    == ["The next turn: In a rest · soft, then 4 beats of rest (3.3 s)"]
  tab.click("Pages 8–9")
  expect tab.texts(css(".caption"))
    == ["The next turn comes before a song, while nobody is singing."]
  tab.click("Pages 18–19")
  expect tab.texts(css(".caption")) == ["This is the end of the book."]
}
