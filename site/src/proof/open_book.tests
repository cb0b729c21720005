import test_tabs { css, open_tab }

with test_tabs

test "the book turns from its title page to its last, and no further" {
  tab = open_tab("/")
  expect tab.texts(css(".place")) == ["Pages 2–3"]
  tab.click("Turn back")
  expect tab.texts(css(".entry .number")) == ["2", "8", "10", "14"]
  expect tab.is_disabled("Turn back")
  for _ in 0..9 { tab.click("Turn the page") }
  expect tab.texts(css(".folio")) == ["18", "19"]
  expect tab.is_disabled("Turn the page")
}
