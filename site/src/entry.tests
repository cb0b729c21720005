import test_tabs { BrowserTab, css, open_tab }
import ./helpers { choose_from_menu, click_by_hand, with_book }
import ./rules/examples { book_of, score }

with test_tabs

// The height is left in its field.
fn new_book_with_typed_height(line: Int, height: Int) -> BrowserTab {
  tab = open_tab("/")
  choose_from_menu(tab, "New book")
  tab.click("Edit Line {line}")
  tab.type("Height (mm)", "{height}")
  tab
}

test "a box is ticked by the click that enters a height which moves its line" {
  (box, fact) = each(("Closes a repeat", "repeat :‖"), ("Starts a new page", "new page"))
  tab = new_book_with_typed_height(4, 70)
  click_by_hand(tab, box)
  expect tab.is_checked(box) and tab.texts(css(".chosen .facts span")) == ["70 mm", fact]
  expect tab.count(css("[data-page='3'] [data-block='Line 4']")) == 1
}

test "a line is deleted by the click that enters its height, and comes back with that height" {
  tab = new_book_with_typed_height(4, 70)
  click_by_hand(tab, "Delete Line 4")
  expect tab.texts(css(".facts span")) == ["40 mm", "40 mm", "40 mm"]
  tab.click("Undo")
  expect tab.texts(css(".facts span")) == ["40 mm", "40 mm", "40 mm", "70 mm"]
}

test "a line is marked by the click that enters its height" {
  tab = new_book_with_typed_height(3, 120)
  click_by_hand(tab, "No turn after Line 3")
  expect tab.texts(css(".chosen .facts span")) == ["120 mm"]
  expect tab.attribute("No turn after Line 3", "aria-pressed") == "true"
}

test "a click on the proof opens the line that was there before a height was entered" {
  tab = with_book(book_of([score("- - - - - -", height: 60), score("- -")]))
  tab.click("Edit Line 2")
  tab.type("Height (mm)", "77")
  click_by_hand(tab, css("[data-block='Line 5'] .outline"))
  expect tab.texts(css(".facts span:first-child"))[1] == "77 mm"
  expect tab.texts(css(".chosen .words")) == ["Line 5"]
}
