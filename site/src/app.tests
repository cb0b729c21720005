import test_tabs { css, open_tab, role }

with test_tabs

test "the help opens by its key, and closes" {
  tab = open_tab("/")
  tab.press("?")
  expect tab.count(role(:dialog)) == 1
  tab.click("Close")
  expect tab.count(role(:dialog)) == 0
}

test "each area fits a phone" {
  tab = open_tab("/")
  tab.resize(360, 740)
  tab.click(css("[data-block='Line 2'] .outline"))
  expect tab.value("Closing rest (beats)") == "1"
  for area in ["Lines", "Songs", "Proof"] {
    tab.click(css("[role=tab]", text: area))
    expect not tab.overflows_horizontally(css("html"))
      and not tab.overflows_horizontally(css(".work"))
  }
}

test "clicking and typing at random never breaks the page" {
  set_time_limit(120s)
  open_tab("/").run_random_steps(120)
}
