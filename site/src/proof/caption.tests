import test_tabs { css, open_tab, wait }

with test_tabs

test "the caption describes the turn from the open pages" {
  tab = open_tab("/")
  expect tab.texts(css(".caption p"))
    == ["The next turn: In a rest · soft, then 4 beats of rest (3.3 s)"]
  tab.click("Pages 8–9")
  expect tab.texts(css(".caption"))
    == ["The next turn comes before a song, while nobody is singing."]
  tab.click("Pages 18–19")
  expect tab.texts(css(".caption")) == ["This is the end of the book."]
}

test "hearing a turn turns the page as the line ends" {
  tab = open_tab("/")
  tab.click("Hear it")
  wait(2s)
  expect tab.texts(css(".folio")) == ["2", "3"] and tab.is_disabled("Hear it")
  wait(1s)
  expect tab.texts(css(".folio")) == ["4", "5"]
  wait(5s)
  expect not tab.is_disabled("Hear it")
}

test "pages that are opened while a turn is playing stay open" {
  tab = open_tab("/")
  tab.click("Hear it")
  tab.click("Pages 14–15")
  wait(10s)
  expect tab.texts(css(".folio")) == ["14", "15"]
}
