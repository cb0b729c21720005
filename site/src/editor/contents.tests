import test_tabs { BrowserTab, css, open_tab, wait }
import ../helpers { choose_song, enter, with_book, with_new_lines }
import ../rules/book { Book }
import ../rules/edits { new_song }

with test_tabs

test "choosing a song opens its pages, and turning to a song chooses it" {
  tab = open_tab("/")
  expect tab.texts(css(".song .pages")) == ["pp. 2–6", "pp. 8–9", "pp. 10–12", "pp. 14–19"]
  expect tab.texts(css(".song .badge")) == ["2 to check"]
  tab.click(css(".song .name", text: "Sind surmani"))
  expect tab.texts(css(".folio")) == ["10", "11"] and tab.value("Song title") == "Sind surmani"
  tab.click("Turn back")
  expect tab.value("Song title") == "Mu isamaa, mu õnn ja rõõm"
}

test "a new song goes at the end, and the typing of its title is one step of Undo" {
  tab = open_tab("/")
  tab.click("Add a song")
  expect tab.is_focused("Song title")
  tab.type("Song title", "Ko")
  tab.type("Song title", "Koit")
  expect tab.texts(css("[data-page='20'] .title")) == ["Koit"]
  tab.click("Undo")
  expect tab.texts(css("[data-page='20'] .title")) == ["Untitled song"]
  tab.click("Undo")
  expect tab.count(css(".song")) == 4 and tab.is_disabled("Undo")
  tab.click("Redo")
  expect tab.count(css(".song")) == 5
}

test "every song can be deleted, and brought back" {
  tab = open_tab("/")
  for _ in 0..4 { tab.click("Delete this song") }
  expect tab.is_visible("This book has no songs yet. Add one, and enter its lines here.")
  expect tab.count(css(".strip li")) == 1
  tab.press("ctrl+z")
  expect tab.texts(css(".song .name")) == ["Mu isamaa on minu arm"]
}

test "larger paper lays the book out again" {
  tab = open_tab("/")
  tab.type("Paper", "a4")
  expect tab.attribute(css("[data-page='2']"), "viewBox") == "0 0 210 297"
  expect tab.count(css(".song .badge")) == 0
}

test "a page of US Letter holds the heading and lines of 110 and 111 mm, and no more" {
  tab = with_new_lines([110, 111])
  tab.type("Paper", "letter")
  expect tab.texts(css(".song .pages")) == ["p. 2"]
  enter(tab, "Height (mm)", "112")
  expect tab.texts(css(".song .pages")) == ["pp. 2–3"]
}

test "a phone shows one area at a time" {
  tab = open_tab("/")
  tab.resize(390, 800)
  expect tab.count(css(".song")) == 0 and tab.count(css(".folio")) == 2
  tab.click(css("[role=tab]", text: "Songs"))
  tab.click(css(".song .name", text: "Sind surmani"))
  expect tab.value("Song title") == "Sind surmani"
}

test "Undo goes to the song that it changes" {
  tab = open_tab("/")
  tab.type("Credit", "Anon.")
  choose_song(tab, "Sind surmani")
  tab.click("Undo")
  expect tab.value("Credit") == "Juhan Liiv" and tab.count(css(".page-start")) == 5
  expect tab.texts(css(".folio")) == ["6", "7"]
}

test "a tighter gap lets a song onto two pages" {
  tab = open_tab("/")
  choose_song(tab, "Sind surmani")
  tab.click("Edit Line 1")
  enter(tab, "Height (mm)", "46")

  // The heading and the first four lines take 210 of 216 mm, which leaves three gaps of 2.
  enter(tab, "Least gap between lines (mm)", "3")
  expect tab.texts(css(".song .pages"))[2] == "pp. 10–12"
  enter(tab, "Least gap between lines (mm)", "2")
  expect tab.texts(css(".song .pages"))[2] == "pp. 10–11"
}

test "favoring fewer pages saves paper, and still keeps the marks" {
  tab = open_tab("/")
  tab.type("Favor", "thrifty")

  // Sixteen would be possible, but one blank page is still cheaper than three awkward turns.
  expect tab.texts(css(".stats dd")).first() == "17"
  tab.click("Show the quiet turns too")
  expect tab.count(css(".turns b")) > 0 and not tab.texts(css(".turns b")).has("Forbidden")
}

test "moving a song renumbers the pages, and it stays chosen" {
  tab = open_tab("/")
  tab.focus(css(".contents li:nth-child(1) > button:first-child"))
  for key in ["space", "down", "space"] { tab.press(key) }
  expect tab.texts(css(".song .name"))[1] == "Ta lendab mesipuu poole"
  expect tab.texts(css(".song .pages"))[..2] == ["pp. 2–3", "pp. 4–8"]
  expect tab.value("Song title") == "Ta lendab mesipuu poole"
}

fn with_45_songs() -> BrowserTab {
  with_book(Book { title: "", songs: List.filled(45, new_song(0)) })
}

// Whether all of the target is within the height of what scrolls it.
fn is_in_sight(tab: BrowserTab, target: Str, within: Str) -> Bool {
  (box, frame) = (tab.bounding_box(target), tab.bounding_box(css(within)))
  frame.y <= box.y and box.y + box.height <= frame.y + frame.height
}

fn is_song_in_sight(tab: BrowserTab, number: Int) -> Bool {
  is_in_sight(tab, css(".songs li:nth-child({number}) .song"), ".songs")
}

fn are_controls_in_sight(tab: BrowserTab) -> Bool {
  ["Add a song", "Paper", "Favor"].all(it => is_in_sight(tab, it, ".work:has(.contents)"))
}

test "Add a song, the paper and Favor stay in sight at either end of a long list of songs" {
  tab = with_45_songs()
  (width, height) = each((1440, 900), (1024, 640), (390, 740))
  tab.resize(width, height)
  if width == 390 { tab.click(css("[role=tab]", text: "Songs")) }
  expect is_song_in_sight(tab, 1) and not is_song_in_sight(tab, 45) and are_controls_in_sight(tab)
  tab.scroll_by(css(".songs"), 0, 100_000)
  wait(1s)
  expect is_song_in_sight(tab, 45) and are_controls_in_sight(tab)
}

test "a very low window scrolls to Favor without going through the songs" {
  tab = with_45_songs()
  tab.resize(844, 390)
  tab.click(css("[role=tab]", text: "Songs"))
  expect is_song_in_sight(tab, 1)
  tab.scroll_by("Add a song", 0, 300)
  wait(1s)
  expect is_in_sight(tab, "Favor", ".work:has(.contents)")
}

test "a song that's added to a long list comes into sight" {
  tab = with_45_songs()
  tab.resize(1440, 900)
  tab.click("Add a song")
  wait(1s)
  expect is_song_in_sight(tab, 46) and tab.is_focused("Song title")
}

test "adding a song on a phone goes to its title" {
  tab = open_tab("/")
  tab.resize(390, 800)
  tab.click(css("[role=tab]", text: "Songs"))
  tab.click("Add a song")
  expect tab.is_focused("Song title") and tab.value("Song title") == ""
}

test "a song can be dragged past the end of what the list shows" {
  tab = with_45_songs()
  tab.resize(1440, 900)
  tab.type("Song title", "Koit")
  list = tab.bounding_box(css(".songs"))
  tab.point_at(css(".songs"), 100.0, 30.0)
  tab.pointer_down()
  for y in [60.0, list.height - 5.0] { tab.point_at(css(".songs"), 100.0, y) }
  wait(3s)
  tab.pointer_up()
  wait(1s)
  expect (tab.texts(css(".song .name")).find("Koit") else 0) > 10
}
