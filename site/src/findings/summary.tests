import test_tabs { BrowserTab, css, open_tab }
import ../helpers {
  figures, listed_under, save_and_reopen, set_height, with_book, with_new_lines, with_new_song,
}
import ../rules/book { Line }
import ../rules/examples { book_of, music, resting, score, six_rows, sung, then, verse }

with test_tabs

fn cells(tab: BrowserTab, table: Str) -> List<Text> {
  tab.texts(css(".{table} tbody td")).filter(text => not text.is_empty())
}

test "the sample's one awkward turn and one turn back are listed" {
  tab = open_tab("/")
  expect figures(tab) == ["19", "5", "1", "1", "0"]

  // Filled pages would turn after Line 9, after the third song's 7, and the fourth's 4, 12 and 20.
  expect tab.texts(css(".if-filled"))
    == ["16", "5", "5", "1", "0"].map(count => "{count} if pages were just filled")

  // One beat at 84 is 714 ms, which leaves 64% of the turn to be heard at mp's 65%.
  expect cells(tab, "turns") == [
    "Sind surmani after Line 6",
    "11 → 12",
    "Awkward fairly soft, then 1 beat of rest (0.7 s)",
    "41%",
  ]
  expect cells(tab, "turn-backs") == [
    "Sind surmani Repeat: Line 8 to Line 1",
    "12",
    "10",
    "1",
    "Awkward very soft, with no rest",
    "100%",
  ]
  tab.click("Show the quiet turns too")
  expect tab.texts(css(".turns b"))
    == ["In a rest", "Covered by sound", "Awkward", "Covered by sound", "In a rest"]
}

test "a row opens its line in the editor and in the proof" {
  tab = open_tab("/")
  tab.click(css(".turn-backs .link"))
  expect tab.texts(css(".chosen .words")) == ["Line 8 ma surmatunnil veel!"]
  expect tab.texts(css(".folio")) == ["12", "13"]
}

test "a da capo and a dal segno are listed with their own pages" {
  tab = with_new_song()
  for line in 1..=4 { set_height(tab, line, 110) }
  tab.click("Add a line")
  tab.type("Then", "da_capo")
  expect cells(tab, "turn-backs")[6..] == [
    "Untitled song Da capo: Line 5 to Line 1",
    "24",
    "20",
    "2",
    "Awkward fairly loud, with no rest",
    "45%",
  ]
  tab.type("Then", "dal_segno")
  tab.click("Edit Line 2")
  tab.click("Has the segno")

  // Page 21 is now left blank, so that the singers turn back one leaf and not two.
  expect cells(tab, "turn-backs")[6..] == [
    "Untitled song Dal segno: Line 5 to Line 2",
    "25",
    "22",
    "1",
    "Awkward fairly loud, with no rest",
    "45%",
  ]
}

test "a song is flagged everywhere while its marks can't be kept" {
  tab = with_new_song()
  for line in 1..=4 { set_height(tab, line, 110) }
  tab.click("No turn after Line 2")
  expect tab.count(css(".misfit, .flag, .badge.danger")) == 0
  tab.click("No turn after Line 3")
  expect tab.texts(css(".misfit")) == [
    "Untitled song is impossible to fit. No turn is allowed from Line 2 to Line 4, but those 338 mm won't go on two pages of 216 mm without cutting a line. Lift a mark, or make them shorter.",
  ]
  expect tab.texts(css(".song .badge.danger")) == ["Impossible to fit"]
    and tab.count(css(".flag")) > 0
  expect tab.texts(css(".turns b")).count(text => text == "Forbidden") == 1
  tab.click("Undo")
  expect tab.count(css(".misfit, .flag, .badge.danger")) == 0
}

test "a line that's taller than its page is flagged" {
  tab = with_new_song()
  set_height(tab, 1, 200)
  expect tab.texts(css(".misfit")) == [
    "Untitled song is impossible to fit. Line 1 is 220 mm tall with the song's heading, and a page holds 216 mm. Make it shorter, or choose larger paper.",
  ]
}

test "a book with nothing to report says so" {
  tab = open_tab("/")
  tab.type("Paper", "a4")
  expect tab.is_visible("None. Every forward turn falls in a rest, a pause or loud singing.")
  for _ in 0..4 { tab.click("Delete this song") }
  expect figures(tab) == ["1", "0", "0", "0", "0"]
  expect tab.texts(css(".all-well")) == [
    "No song has a turn in the middle.",
    "None. Every repeat stays in view.",
    "None. No jump to a second ending or a coda needs a turn.",
  ]
}

test "lyrics that are overleaf from their music are listed only if they need it" {
  tab = with_new_song()
  for line in 1..=4 { set_height(tab, line, 110) }
  tab.click("Add lyrics")
  expect cells(tab, "turn-backs")[6..] == [
    "Untitled song Lyrics: Lyrics 1 to Line 1",
    "23",
    "20",
    "1",
    "Awkward fairly loud, with no rest",
    "45%",
  ]
  tab.click("Sung to the music above")
  expect cells(tab, "turn-backs").size == 6
}

test "a turn from the last line into a verse is awkward wherever it's shown" {
  tab = with_book(book_of([[sung(190, :pp), sung(190, :pp), six_rows(verse(true))]]))
  expect cells(tab, "turns")
    == ["Untitled song after Line 2", "3 → 4", "Awkward very soft, with no rest", "100%"]
  expect cells(tab, "turn-backs") == [
    "Untitled song Lyrics: Lyrics 1 to Line 1",
    "4",
    "2",
    "1",
    "Awkward very soft, with no rest",
    "100%",
  ]
  expect figures(tab) == ["4", "1", "1", "1", "0"]
  expect tab.texts(css(".if-filled"))[2] == "1 if pages were just filled"
  expect tab.texts(css(".song .badge")) == ["2 to check"]
  expect tab.texts(css(".page-start")) == ["Page 2", "Page 3", "Turn to page 4 · Awkward"]
  expect tab.texts(css(".corner")) == ["Awkward"]
  expect tab.attribute(css(".dot"), "aria-label") == "Turn: Awkward"
  expect tab.texts(css(".caption p")) == ["The next turn: Awkward · very soft, with no rest"]
  expect tab.is_enabled("Hear it")
  tab.set_printing(true)
  expect tab.texts(css(".report li")) == [
    "None.",
    "None.",
    "Page 3 to 4: Untitled song, after Line 2. Awkward: very soft, with no rest.",
    "Page 4 back to 2, 1 leaf: Untitled song. Lyrics: Lyrics 1 to Line 1. Awkward, 100%: very soft, with no rest.",
    "None.",
    "Every song runs straight through.",
  ]
}

test "a turn back is forbidden, on the screen and in print, while its line is marked" {
  da_capo = music(Line { height: 190, dynamic: :pp, closing_rest: 4, leap: :da_capo })
  tab = with_book(book_of([[resting(190), resting(190), da_capo]]))
  expect cells(tab, "turn-backs") == [
    "Untitled song Da capo: Line 3 to Line 1",
    "4",
    "2",
    "1",
    "In a rest very soft, then 4 beats of rest (4.0 s)",
    "0%",
  ]
  expect tab.texts(css(".all-well")) == [
    "None. Every forward turn falls in a rest, a pause or loud singing.",
    "None. No jump to a second ending or a coda needs a turn.",
  ]

  tab.click("No turn after Line 3")
  reason = "No turn is allowed from Line 1 to Line 3, but those 598 mm won't go on two pages of 216 mm without cutting a line. Lift a mark, or make them shorter."
  expect tab.texts(css(".misfit")) == ["Untitled song is impossible to fit. {reason}"]
  expect cells(tab, "turn-backs") == [
    "Untitled song Da capo: Line 3 to Line 1",
    "4",
    "2",
    "1",
    "Forbidden very soft, then 4 beats of rest (4.0 s)",
    "0%",
  ]
  tab.click("Show the quiet turns too")
  expect cells(tab, "turns")[1..]
    == ["3 → 4", "In a rest very soft, then 4 beats of rest (4.0 s)", "0%"]
  tab.set_printing(true)
  expect tab.texts(css(".report li")) == [
    "Untitled song. {reason}",
    "None.",
    "None.",
    "Page 4 back to 2, 1 leaf: Untitled song. Da capo: Line 3 to Line 1. Forbidden, 0%: very soft, then 4 beats of rest (4.0 s).",
    "None.",
    "Untitled song. Sung: 1–3, 1–3",
  ]

  tab.set_printing(false)
  tab.click("Edit Line 3")
  tab.type("Then", "onward")
  expect not tab.is_visible("No turn after Line 3")
  expect tab.count(css(".no-turn, .misfit, .flag, .badge.danger, .turn-backs")) == 0
}

fn warnings(tab: BrowserTab) -> List<Text> { tab.texts(css(".findings .warning")) }

test "signs that are never obeyed are warned of, on the screen and in print" {
  tab = with_book(book_of([score("ToCoda - 1.+:|")]))
  texts = ["Line 1's To Coda is never obeyed.", "Line 3's first ending is never obeyed."]
  expect tab.texts(css(".order")) == ["Sung: 1–3, 1–3"]
  expect tab.texts(css(".remark[data-kind]")) == texts.map(text => "{text}")
  expect warnings(tab) == texts.map(text => "Untitled song: {text}")
  expect tab.texts(css(".song .badge")) == ["2 to check"]
  tab.click(css(".findings .warning:nth-of-type(2) .link"))
  expect tab.texts(css(".chosen .words")) == ["Line 3"]
  tab.set_printing(true)
  expect listed_under(tab, "Warnings") == texts.map(text => "Untitled song. {text}")
}

test "a song's signs outlast a reload and a file, and Fine leaves its coda unsung" {
  tab = with_book(book_of([score("- |:+segno - - :| - - D.S. -")]))
  for (line, box) in [(4, "Starts a first ending"), (9, "Starts the coda")] {
    tab.click("Edit Line {line}")
    tab.click(box)
  }

  tab.click("Edit Line 7")
  tab.type("Then", "to_coda")
  shown = css(".song .pages, .song .badge, .order, .remark[data-kind]")
  expect tab.texts(shown) == ["pp. 2–3", "Sung: 1–5, 2–3, 6–8, 2–3, 6–7, 9"]
  tab.reload()
  expect tab.texts(shown) == ["pp. 2–3", "Sung: 1–5, 2–3, 6–8, 2–3, 6–7, 9"]
  save_and_reopen(tab)
  expect tab.texts(shown) == ["pp. 2–3", "Sung: 1–5, 2–3, 6–8, 2–3, 6–7, 9"]

  tab.click("Edit Line 7")
  tab.type("Then", "fine")
  expect tab.texts(shown) == [
    "pp. 2–3",
    "2 to check",
    "Line 9's coda is never obeyed.",
    "Line 9 is never sung.",
    "Sung: 1–5, 2–3, 6–8, 2–3, 6–7",
  ]
  expect warnings(tab).size == 2 and tab.count(css(".misfit, .flag")) == 0
}

const in_a_rest = "In a rest very soft, then 4 beats of rest (4.0 s)"

test "a second ending is kept in view, or else listed until its line is marked" {
  tab = with_book(book_of([score("- - |: :| - -", height: 90)]))
  expect tab.texts(css(".song .pages")) == ["pp. 2–4"]
  tab.click("Edit Line 4")
  tab.click("Starts a first ending")
  expect tab.texts(css(".order")) == ["Sung: 1–4, 3, 5–6"]
  expect tab.texts(css("[data-page='4'] .line-number")) == ["3", "4"]
  expect tab.texts(css("[data-page='5'] .line-number")) == ["5", "6"]
  expect tab.texts(css("[data-block='Line 4'] .ending")) == ["1."]
  expect tab.texts(css("[data-block='Line 5'] .ending")) == ["2."]
  expect tab.count(css(".song .badge")) == 0
  expect tab.texts(css(".stats div:last-child > *"))
    == ["Jumps ahead", "0", "1 if pages were just filled"]
  spacious = tab.texts(css(".page-start, .words"))
  tab.click("Undo")
  expect not tab.is_checked("Starts a first ending")
    and tab.texts(css(".song .pages")) == ["pp. 2–4"]

  tab.click("Redo")
  tab.type("Favor", "thrifty")
  expect tab.texts(css(".song .pages, .song .badge")) == ["pp. 2–4", "1 to check"]
  expect cells(tab, "jumps")
    == ["Untitled song Second ending: Line 3 to Line 5", "3", "4", "1", in_a_rest, "0%"]
  expect figures(tab) == ["4", "1", "0", "0", "1"]
  tab.click("No turn after Line 3")
  expect tab.texts(css(".page-start, .words")) == spacious
  expect tab.count(css(".jumps, .song .badge")) == 0
}

test "a jump and a turn back are each judged by their own line, on the screen and in print" {
  var blocks = score("- - - - coda", height: 190)
  blocks[0] = then(:to_coda, sung(190, :p, rest: 1))
  blocks[3] = then(:da_capo, sung(190, :f))
  tab = with_book(book_of([blocks]))
  (soft, loud) = ("soft, then 1 beat of rest (1.0 s)", "loud, with no rest")
  expect tab.texts(css(".song .pages, .song .badge, .order"))
    == ["pp. 2–6", "2 to check", "Sung: 1–4, 1, 5"]
  expect cells(tab, "jumps")
    == ["Untitled song To Coda: Line 1 to Line 5", "2", "6", "2", "Awkward {soft}", "42%"]
  expect cells(tab, "turn-backs")
    == ["Untitled song Da capo: Line 4 to Line 1", "5", "2", "1", "Covered by sound {loud}", "15%"]
  expect cells(tab, "turns") == [] and figures(tab) == ["6", "2", "0", "1", "1"]
  expect tab.texts(css("[data-block='Line 1'] .jump")) == ["p. 6"]
  tab.click(css(".jumps .link"))
  expect tab.texts(css(".chosen .words")) == ["Line 1"]
  tab.set_printing(true)
  expect tab.texts(css(".printout :is(.jump, .turn-back)")) == ["p. 6", "p. 2"]
  expect tab.texts(css(".report li")) == [
    "None.",
    "None.",
    "None.",
    "Page 5 back to 2, 1 leaf: Untitled song. Da capo: Line 4 to Line 1. Covered by sound, 15%: {loud}.",
    "Page 2 on to 6, 2 leaves: Untitled song. To Coda: Line 1 to Line 5. Awkward, 42%: {soft}.",
    "Untitled song. Sung: 1–4, 1, 5",
  ]
}

test "a jump from a marked line is forbidden, and flags its song for as long as it's sung" {
  tab = with_book(book_of([score("ToCoda+marked D.C. coda", height: 190)]))
  expect tab.texts(css(".misfit")).map(text => text.cut(',').0)
    == ["Untitled song is impossible to fit. No turn is allowed from Line 1 to Line 3"]
  expect cells(tab, "jumps")[..4] == ["Untitled song To Coda: Line 1 to Line 3", "2", "4", "1"]
  expect tab.texts(css(".jumps b")) == ["Forbidden"]
  tab.click("Show the quiet turns too")
  expect cells(tab, "turns")[1..] == ["3 → 4", in_a_rest, "0%"]

  tab.click("Edit Line 2")
  tab.type("Then", "onward")
  expect tab.count(css(".misfit, .flag, .badge.danger, .jumps, .jump")) == 0
  expect tab.texts(css(".remark[data-kind]"))
    == ["Line 1's To Coda is never obeyed.", "Line 3's coda is never obeyed."]
}

test "a To Coda and a second ending between the same lines are two jumps, in the order sung" {
  tab = with_new_lines([190, 190, 190, 190])
  for (line, leap, sign) in [
    (1, "to_coda", ""),
    (2, "da_capo", "Starts a first ending"),
    (3, "onward", "Closes a repeat"),
    (4, "da_capo", "Starts the coda"),
  ] {
    tab.click("Edit Line {line}")
    tab.type("Then", leap)
    if not sign.is_empty() { tab.click(sign) }
  }

  expect tab.texts(css(".order")) == ["Sung: 1–2, 1, 4, 1–3, 1, 4"]
  expect cells(tab, "jumps").chunks(6).map(row => row.join(" | "))
    == ["To Coda", "Second ending"].map(
      sign => "Untitled song {sign}: Line 1 to Line 4 | 2 | 5 | 1 | Awkward fairly loud, with no rest | 45%"
    )
}
