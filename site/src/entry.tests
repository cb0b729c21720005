// What becomes of a number that's still being typed. Those that would be refused are in
// refused_numbers.tests.
import json
import test_tabs { BrowserTab, css, wait }
import ./helpers {
  Number, click_by_hand, drag_block, heights, with_book, with_new_book, with_new_lines,
  with_new_song,
}
import ./rules/examples { book_of, score }

with test_tabs

// The height is left in its field.
fn new_book_with_typed_height(line: Int, height: Int) -> BrowserTab {
  tab = with_new_book()
  tab.click("Edit Line {line}")
  tab.type("Height (mm)", "{height}")
  tab
}

test "a box is ticked by the click that enters a height which moves its line" {
  (box, fact) = each(("Closes a repeat", "repeat :‖"), ("Starts a new page", "new page"))
  tab = new_book_with_typed_height(4, 70)
  click_by_hand(tab, box)
  expect tab.is_checked(box) and tab.texts(css(".chosen .facts span")) == ["70 mm", fact]
  expect tab.count(css("[data-page='3'] [data-block='Line 4']")) == 1
}

test "a line is deleted by the click that enters its height, and comes back with that height" {
  tab = new_book_with_typed_height(4, 70)
  click_by_hand(tab, "Delete Line 4")
  expect tab.texts(css(".facts span")) == ["40 mm", "40 mm", "40 mm"]
  tab.click("Undo")
  expect tab.texts(css(".facts span")) == ["40 mm", "40 mm", "40 mm", "70 mm"]
}

test "a line is marked by the click that enters its height" {
  tab = new_book_with_typed_height(3, 120)
  click_by_hand(tab, "No turn after Line 3")
  expect tab.texts(css(".chosen .facts span")) == ["120 mm"]
  expect tab.attribute("No turn after Line 3", "aria-pressed") == "true"
}

test "a click on the proof opens the line that was there before a height was entered" {
  tab = with_book(book_of([score("- - - - - -", height: 60), score("- -")]))
  tab.click("Edit Line 2")
  tab.type("Height (mm)", "77")
  click_by_hand(tab, css("[data-block='Line 5'] .outline"))
  expect heights(tab)[1] == "77 mm"
  expect tab.texts(css(".chosen .words")) == ["Line 5"]
}

test "the click that enters a height takes the offer to trim, as a second step of Undo" {
  tab = with_new_lines([99, 99, 99, 99])
  tab.type("Height (mm)", "98")
  expect tab.texts(css(".advice p"))
    == ["With each line 3 mm shorter, this song has nothing to check."]
  click_by_hand(tab, "Trim them")
  expect heights(tab) == ["96 mm", "96 mm", "96 mm", "95 mm"]
  tab.click("Undo")
  expect heights(tab) == ["99 mm", "99 mm", "99 mm", "98 mm"]
  tab.click("Undo")
  expect heights(tab) == ["99 mm", "99 mm", "99 mm", "99 mm"]
}

test "the drag that enters a height moves its line, as a second step of Undo" {
  tab = with_new_book()
  tab.click("Edit Line 3")
  tab.type("Words", "third")
  tab.click("Edit Line 4")
  tab.type("Height (mm)", "70")
  drag_block(tab, 3, 1)
  expect tab.texts(css(".block-row .words")) == ["Line 1 third", "Line 2", "Line 3", "Line 4"]
  expect heights(tab)[3] == "70 mm" and tab.texts(css(".song .pages")) == ["pp. 2–3"]
  tab.press("ctrl+z")
  expect tab.texts(css(".block-row .words")) == ["Line 1", "Line 2", "Line 3 third", "Line 4"]
  expect heights(tab) == ["40 mm", "40 mm", "40 mm", "70 mm"]
}

// Each of these lays the song below out differently.
table typed_for(number: Number) -> Str {
  :height => "120"
  :rest   => "0"
  :tempo  => "240"
  :gap    => "10"
}

// The first song turns after Line 6, which is open.
fn with_typed(number: Number) -> BrowserTab {
  tab = with_book(book_of([score("- - - - - - - - -", height: 62), score("- -")]))
  tab.resize(1440, 1200)
  tab.click("Edit Line 6")
  tab.type(number.label, typed_for(number))
  tab
}

test "a press enters a number, and every control stays where it is until the release" {
  number = each(Number.all)
  tab = with_typed(number)
  controls = css("button, input, select, .block .outline")
  tab.hover("Opens a repeat")
  (kept, places) = (tab.stored(:local, "songbook"), tab.bounding_boxes(controls))
  tab.pointer_down()
  wait(2s)
  expect tab.stored(:local, "songbook") != kept and tab.value(number.label) == typed_for(number)
  is_steady = tab.bounding_boxes(controls) == places
  expect is_steady
  tab.pointer_up()
  has_moved = tab.bounding_boxes(controls) != places
  expect has_moved
}

test "another number's arrow stays under the pointer, though it acts before the release" {
  tab = with_typed(:height)
  field = tab.bounding_box("Closing rest (beats)")
  tab.point_at("Closing rest (beats)", field.width - 18.0, field.height / 2.0 - 4.0)
  tab.pointer_down()
  wait(100ms)
  expect tab.bounding_box("Closing rest (beats)") == field
  tab.pointer_up()
  expect tab.texts(css(".chosen .facts span"))[0] == "120 mm"
  expect tab.value("Closing rest (beats)") != "4"
}

test "the layout catches up if a menu or a key comes in place of the release" {
  tab = with_typed(:height)
  tab.hover("Opens a repeat")
  tab.pointer_down()
  expect tab.texts(css(".chosen .facts span"))[0] == "62 mm"
  if each(false, true) {
    tab.fire_event("Opens a repeat", "contextmenu")
  } else {
    tab.press("escape")
  }

  wait(50ms)
  expect tab.texts(css(".chosen .facts span"))[0] == "120 mm"
}

test "another tab's book is shown at once, even while the layout is waiting for a release" {
  tab = with_typed(:height)
  tab.hover("Opens a repeat")
  tab.pointer_down()
  tab.store(:local, "songbook", json.encode(book_of([score("- -", height: 50)])))
  wait(50ms)
  expect heights(tab) == ["50 mm", "50 mm"]
}

// The book and the screen as they are, and after each step that Undo can take back.
fn history_of(tab: BrowserTab) -> List<(Text?, Text)> {
  var steps: List<(Text?, Text)> = [(tab.stored(:local, "songbook"), tab.screen())]
  while tab.is_enabled("Undo") {
    tab.click("Undo")
    steps.push((tab.stored(:local, "songbook"), tab.screen()))
  }

  steps
}

// What's pressed, and a control that does the same and is still there once the number is entered.
fn controls() -> List<(Text, Text)> {
  steady: List<Text> = [
    "Closes a repeat",
    "Delete Line 6",
    "No turn after Line 7",
    "Edit Line 8",
    "Add a line",
    "Add a song",
    "Title page",
    css(".contents li:last-child .song"),
    css(".song-editor .order"),
  ]

  steady.map(it => (it, it)) + [(css("[data-block='Line 5'] .outline"), "Edit Line 5")]
}

test "a click or a tap that drops a number lands, wherever its notice comes up" {
  set_time_limit(120s)
  pressed = each("Add a line", "Add lyrics", "Add a note", "Delete Line 4", "Closes a repeat")
  is_tap = each(false, true)
  confirmed = new_book_with_typed_height(4, 400)
  confirmed.press("tab")
  confirmed.click(css("[role=alert] button"))
  confirmed.click(pressed)
  expected = confirmed.stored(:local, "songbook")
  confirmed.store(:local, "songbook", none)
  confirmed.close()

  tab = new_book_with_typed_height(4, 400)
  if is_tap { tab.tap(pressed) } else { click_by_hand(tab, pressed) }
  expect tab.stored(:local, "songbook") == expected
}

test "a click or a tap straight after a number does what it would have done after Enter" {
  set_time_limit(120s)
  (number, (pressed, alike)) = (each(Number.all), each(controls()))
  confirmed = with_typed(number)
  confirmed.press("enter")
  confirmed.click(alike)
  expected = history_of(confirmed)
  confirmed.close()

  for is_tap in [false, true] {
    tab = with_typed(number)
    if is_tap { tab.tap(pressed) } else { click_by_hand(tab, pressed) }
    expect history_of(tab) == expected
    tab.close()
  }
}

test "a height that has just been typed is in the file that the keys save" {
  tab = with_new_song()
  tab.click("Edit Line 1")
  tab.type("Height (mm)", "77")
  tab.press("ctrl+s")
  expect tab.downloads()[0].text().contains(`"height": 77`)
  expect tab.is_focused("Height (mm)")
}

// None of these takes the focus from a field.
type Interruption = save | print | narrow | reload

test "a number that's still in its field is part of the book, whatever happens next" {
  set_time_limit(120s)
  (number, interruption) = (each(Number.all), each(Interruption.all))
  tab = with_new_song()
  tab.click("Edit Line 1")
  typed = if number is :height | :tempo { 77 } else { 7 }
  tab.type(number.label, "{typed}")
  match interruption {
    :save => tab.press("ctrl+s")
    :print => tab.set_printing(true)
    :narrow => tab.resize(800, 1200)
    :reload => tab.reload()
  }

  kept = tab.stored(:local, "songbook") else ""
  is_kept = kept.contains("\"{number.saved_as}\":{typed},")
  expect is_kept
  if interruption == :save {
    is_in_file = tab.downloads()[0].text() == json.pretty(kept)
    expect is_in_file
  }
}
