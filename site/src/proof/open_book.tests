import test_tabs { css, open_tab }
import ../helpers { with_book }
import ../rules/examples { book_of, score }

with test_tabs

test "the book turns from its title page to its last, and no further" {
  tab = open_tab("/")
  expect tab.texts(css(".folio")) == ["2", "3"]
  tab.click("Turn back")
  expect tab.texts(css(".entry .number")) == ["2", "8", "10", "14"]
  expect tab.is_disabled("Turn back")
  for _ in 0..9 { tab.click("Turn the page") }
  expect tab.texts(css(".folio")) == ["18", "19"]
  expect tab.is_disabled("Turn the page")
}

test "the strip has a dot for each turn, and opens the book at a spread" {
  tab = open_tab("/")
  expect tab.count(css(".strip li")) == 10 and tab.count(css(".dot")) == 5
  expect tab.attribute(css(".strip li:nth-child(6) .dot"), "aria-label") == "Turn: Awkward"
  expect tab.texts(css(".corner")) == ["In a rest"]
  tab.click("Pages 10–11")
  expect tab.texts(css(".corner")) == ["Awkward"]
  tab.click("Pages 12–13")
  expect tab.texts(css(".corner")).is_empty()
  expect tab.texts(css("[data-block='Line 8'] .turn-back")) == ["p. 10"]
}

test "the lines are drawn in order where the builder put them" {
  tab = open_tab("/")
  expect tab.texts(css("[data-page='2'] .line-number")) == ["1", "2", "3", "4"]
  expect tab.texts(css("[data-page='3'] .line-number")) == ["5", "6", "7", "8"]

  // The heading, the note and four lines take 189 of 216 mm, which leaves gaps of 6.
  expect tab.attribute(css("[data-block='Note 1']"), "transform") == "translate(16 36)"
  expect tab.attribute(css("[data-block='Line 1']"), "transform") == "translate(16 51)"
  expect tab.attribute(css("[data-block='Line 4']"), "transform") == "translate(16 189)"
  expect tab.count(css(".no-turn")) == 2 and tab.count(css("[data-block='Line 3'] .no-turn")) == 1
}

test "a click on a line of the proof opens it, and the proof follows it to another page" {
  tab = open_tab("/")
  tab.click(css("[data-block='Line 8'] .outline"))
  expect tab.value("Words") == "ja lendavad mesipuu poole!"
  tab.type("Height (mm)", "190")
  tab.press("enter")
  expect tab.attribute(css(".paper .chosen"), "data-block") == "Line 8"
  expect tab.texts(css(".folio")) != ["2", "3"]
}

test "the keys turn pages, except while they're being typed into a field" {
  tab = open_tab("/")
  tab.press(".")
  expect tab.texts(css(".folio")) == ["4", "5"]
  tab.press_in("Credit", ",")
  expect tab.texts(css(".folio")) == ["4", "5"]
}

test "the arrow keys turn the pages once the book has the focus" {
  tab = open_tab("/")
  tab.press_in("Facing pages", "right")
  expect tab.texts(css(".folio")) == ["4", "5"]
}

test "each repeat sign and dynamic is drawn on its own line" {
  tab = open_tab("/")
  tab.click("Edit Line 15")
  tab.click("Has the segno")
  tab.click("Edit Line 16")
  tab.type("Then", "dal_segno")
  expect tab.count(css(".repeat-bar")) == 2 and tab.count(css(".segno")) == 1
  expect tab.count(css("[data-block='Line 15'] :is(.repeat-bar:not(.closing), .segno)")) == 2
  expect tab.count(css("[data-block='Line 16'] .repeat-bar.closing")) == 1
  expect tab.texts(css("[data-block='Line 16'] .leap")) == ["D.S."]
  expect tab.texts(css(".paper .dynamic")) == ["f", "p"]
}

test "endings, codas and Fine are drawn on their own lines, as in a score" {
  tab = with_book(book_of([score("ToCoda 1. - note :| Fine D.C. coda 1.")]))
  signs = List.filled_by(8, at => {
    tab.texts(css("[data-block='Line {at + 1}'] :is(.ending, .coda, .leap)")).join("+")
  })

  expect signs == ["To Coda", "1.", "", "", "Fine+2.", "D.C.", "Coda", "1."]

  // The first bracket runs over Lines 2 to 4. The last has no closing sign to run to.
  expect tab.count(css(".ending.first")) == 4
  expect tab.count(css(".hook")) == 1 and tab.count(css("[data-block='Line 4'] .hook")) == 1
  expect tab.texts(css(".facts"))[5] == "30 mm pp 4-beat rest second ending Fine"
}

test "wrapped text stays inside its box in a real font" {
  set_time_limit(120s)
  tab = open_tab("/")
  tab.click("Edit Note 1")
  tab.type("Text", "ÕHTU MÖÖDUB, WWW mmm… Sopranod ja aldid hingavad koos. ".repeat(6))
  box = tab.bounding_box(css(".note-box"))
  text = tab.bounding_box(css(".rows.note"))
  expect text.x + text.width <= box.x + box.width and text.y + text.height <= box.y + box.height
}

test "a miniature has its page's blocks in their places" {
  tab = open_tab("/")
  page_three = ".strip li:nth-child(2) svg:last-child rect"

  // Four lines of 40 are as far apart as they may be, which is 18.
  tops =
    [1, 2, 3, 4].map(place => tab.attribute(css("{page_three}:nth-of-type({place})"), "y") else "")
  expect tops == ["16", "74", "132", "190"] and tab.count(css(page_three)) == 4
}
