// What Hear it does to the proof while it plays.
import test_tabs { BrowserTab, css, open_tab, wait }
import ../helpers { click_by_hand, with_book }
import ../rules/examples { book_of, score }

with test_tabs

test "hearing a turn turns the page as the line ends" {
  tab = open_tab("/")
  tab.click("Hear it")
  wait(2s)
  expect tab.texts(css(".folio")) == ["2", "3"] and tab.is_disabled("Hear it")
  wait(1s)
  expect tab.texts(css(".folio")) == ["4", "5"]
  wait(5s)
  expect not tab.is_disabled("Hear it")
}

test "pages that are opened while a turn is playing stay open" {
  tab = open_tab("/")
  tab.click("Hear it")
  tab.click("Pages 14–15")
  wait(10s)
  expect tab.texts(css(".folio")) == ["14", "15"]
}

// The first song is on page 2, so the turn after page 3 is the second song's.
fn hearing_the_next_songs_turn() -> BrowserTab {
  tab = with_book(book_of([score("- -"), score("- - - - - -", height: 60)]))
  tab.click("Hear it")
  tab
}

test "words that are typed while a turn plays all reach their line" {
  tab = hearing_the_next_songs_turn()
  click_by_hand(tab, "Edit Line 2")
  click_by_hand(tab, "Words")
  for letter in "Mu isamaa on minu arm".chars {
    tab.press(if letter == ' ' { "space" } else { "{letter}" })
    wait(1s / 6)
  }

  expect tab.texts(css(".chosen .words")) == ["Line 2 Mu isamaa on minu arm"]
  expect tab.is_disabled("Hear it")
  wait(10s)
  expect tab.is_focused("Words") and tab.texts(css(".folio")) == ["2", "3"]
  tab.click("Hear it")
  wait(3s)
  expect tab.attribute("Pages 4–5", "aria-current") == "true" and tab.texts(css(".folio")) == ["4"]
}

// Some of these are in parts of the page that keep their events to themselves.
type Touch = click | click_on_nothing | tap | held_press | key | shift | divider | drag | help

fn make(tab: BrowserTab, touch: Touch) {
  match touch {
    :click => tab.click("No turn after Line 1")
    :click_on_nothing => tab.click(css(".toolbar h1"))
    :tap => tab.tap(css("[data-page='2'] [data-block='Line 2'] .outline"))
    :held_press => {
      tab.hover("Edit Line 1")
      tab.pointer_down()
    }
    :key => tab.press_in("Credit", "a")
    :shift => tab.press("shift")
    :divider => tab.press_in(css("[role=separator][aria-label^=Songs]"), "right")
    :drag => tab.press_in(css(".blocks li:first-child > button"), "space")
    :help => tab.press("?")
  }
}

fn place_in(tab: BrowserTab) -> List<Text> {
  tab.texts(css(".folio, .song[aria-current=true], .chosen .words, :focus"))
}

test "after any click or key, the sound plays on and leaves the editor where they are" {
  tab = hearing_the_next_songs_turn()
  wait(each(0ms, 2s))
  make(tab, each(Touch.all))
  place = place_in(tab)
  wait(3s)
  expect place_in(tab) == place and tab.count(css(".caption button:disabled")) == 1
  wait(5s)
  expect place_in(tab) == place and tab.count(css(".caption button:disabled")) == 0
}

test "moving the pointer or scrolling is only listening, and so is the key that began it" {
  tab = open_tab("/")
  tab.focus("Hear it")
  tab.key_down("enter")
  tab.key_repeat("enter")
  tab.key_up("enter")
  tab.hover("Edit Line 2")
  tab.scroll_by("Edit Line 2", 0, 100)
  wait(3s)
  expect tab.texts(css(".folio")) == ["4", "5"]
}
