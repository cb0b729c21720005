import test_tabs { css, open_tab }

with test_tabs

test "the browser's own Print gives every page and then the report, in place of the editor" {
  tab = open_tab("/")
  expect tab.count(css(".printout .paper")) == 0
  tab.set_printing(true)
  expect tab.count(css(".printout .paper")) == 19 and not tab.is_visible("Add a song")
  expect tab.count(css(".printout .line-number")) == 16 + 6 + 8 + 21
  expect tab.texts(css(".report li")) == [
    "None.",
    "Page 11 to 12: Sind surmani, after Line 6. Awkward: fairly soft, then 1 beat of rest (0.7 s).",
    "Page 12 back to 10: Sind surmani. Repeat: Line 8 to Line 1.",
  ]
  tab.set_printing(false)
  expect tab.count(css(".printout .paper")) == 0 and tab.is_visible("Add a song")
}
