import test_tabs { css, open_tab }
import ../helpers { choose_song, enter }

with test_tabs

test "choosing a song opens its pages, and turning to a song chooses it" {
  tab = open_tab("/")
  expect tab.texts(css(".song .pages")) == ["pp. 2–6", "pp. 8–9", "pp. 10–12", "pp. 14–19"]
  expect tab.texts(css(".song .badge")) == ["2 to check"]
  tab.click(css(".song .name", text: "Sind surmani"))
  expect tab.texts(css(".folio")) == ["10", "11"] and tab.value("Song title") == "Sind surmani"
  tab.click("Turn back")
  expect tab.value("Song title") == "Mu isamaa, mu õnn ja rõõm"
}

test "a new song goes at the end, and the typing of its title is one step of Undo" {
  tab = open_tab("/")
  tab.click("Add a song")
  expect tab.is_focused("Song title")
  tab.type("Song title", "Ko")
  tab.type("Song title", "Koit")
  expect tab.texts(css("[data-page='20'] .title")) == ["Koit"]
  tab.click("Undo")
  expect tab.texts(css("[data-page='20'] .title")) == ["Untitled song"]
  tab.click("Undo")
  expect tab.count(css(".song")) == 4 and tab.is_disabled("Undo")
  tab.click("Redo")
  expect tab.count(css(".song")) == 5
}

test "every song can be deleted, and brought back" {
  tab = open_tab("/")
  for _ in 0..4 { tab.click("Delete this song") }
  expect tab.is_visible("This book has no songs yet. Add one, and enter its lines here.")
  expect tab.count(css(".strip li")) == 1
  tab.press("ctrl+z")
  expect tab.texts(css(".song .name")) == ["Mu isamaa on minu arm"]
}

test "larger paper lays the book out again" {
  tab = open_tab("/")
  tab.type("Paper", "a4")
  expect tab.attribute(css("[data-page='2']"), "viewBox") == "0 0 210 297"
  expect tab.count(css(".song .badge")) == 0
}

test "a phone shows one area at a time" {
  tab = open_tab("/")
  tab.resize(390, 800)
  expect tab.count(css(".song")) == 0 and tab.count(css(".folio")) == 2
  tab.click(css("[role=tab]", text: "Songs"))
  tab.click(css(".song .name", text: "Sind surmani"))
  expect tab.value("Song title") == "Sind surmani"
}

test "Undo goes to the song that it changes" {
  tab = open_tab("/")
  tab.type("Credit", "Anon.")
  choose_song(tab, "Sind surmani")
  tab.click("Undo")
  expect tab.value("Credit") == "Juhan Liiv" and tab.count(css(".page-start")) == 5
  expect tab.texts(css(".folio")) == ["6", "7"]
}
