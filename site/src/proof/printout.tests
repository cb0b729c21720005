import test_tabs { BrowserTab, css, open_tab }
import ../helpers { listed_under, with_book }
import ../rules/book { Block, Book, Format, Paper, Priority }
import ../rules/drafts { book_from, drafts_from, names_in, with_ticks }
import ../rules/examples { book_of, note, tall, verse }
import ../rules/pagings { reasons_against }
import ../rules/singer { Met, jumps_ahead_in, tick_warnings_for, turns_back_in, warnings_for }

with test_tabs

test "the browser's own Print gives every page and then the report, in place of the editor" {
  tab = open_tab("/")
  expect tab.count(css(".printout .paper")) == 0
  tab.set_printing(true)
  expect tab.count(css(".printout .paper")) == 19 and not tab.is_visible("Add a song")
  expect tab.count(css(".printout .line-number")) == 16 + 6 + 8 + 21
  expect tab.texts(css(".report li")) == [
    "None.",
    "None.",
    "Page 11 to 12: Sind surmani, after Line 6. Awkward: fairly soft, then 1 beat of rest (0.7 s).",
    "Page 12 back to 10, 1 leaf: Sind surmani. Repeat: Line 8 to Line 1. Awkward, 100%: very soft, with no rest.",
    "None.",
    "Ta lendab mesipuu poole. Sung: 1–16, 15–16",
    "Sind surmani. Sung: 1–8, 1–8",
  ]
  tab.set_printing(false)
  expect tab.count(css(".printout .paper")) == 0 and tab.is_visible("Add a song")
}

data Printed { song: Text, name: Text, page: Int, is_flagged: Bool }

// Reads the blocks off the printed pages, as a singer would.
fn read_pages(tab: BrowserTab) -> List<Printed> {
  var printed = List<Printed>(), song = ""
  for page in 2..=tab.count(css(".printout .paper")) {
    sheet = ".printout [data-page='{page}']"
    if tab.texts(css("{sheet} .title")) is [title] { song = title }
    is_flagged = tab.count(css("{sheet} .flag")) == 1
    for label in tab.texts(css("{sheet} :is(.line-number, .rows text:first-child)")) {
      name = if label.to_int() is none { label } else { "Line {label}" }
      printed.push(Printed { song, name, page, is_flagged })
    }
  }

  printed
}

fn sentence_for(met: Met, song: Str) -> Text {
  way = if met.from < met.to { "on" } else { "back" }
  pages = "Page {met.from} {way} to {met.to}, {met.leaves().with_noun("leaf", "leaves")}"
  "{pages}: {song}. {met.route}. {met.verdict}, {met.rustle}%"
}

// A sentence of the report, up to its words on what the choir is doing.
fn up_to_rustle(item: Str) -> Text {
  if item.contains("%: ") { "{item.cut_last(':').0}" } else { item }
}

fn or_none(items: List<Text>) -> List<Text> {
  if items.is_empty() { ["None."] } else { items }
}

// Each book takes a second or two in Chromium, so there are just a few, and the same ones each
// time. The last eight have ticks for new pages.
test "a printed book keeps the brief's three rules" {
  set_time_limit(120s)
  seed = each(0..24)
  songs = [2 * seed, 2 * seed + 1].map(it => if seed < 16 {
    drafts_from(it)
  } else {
    with_ticks(drafts_from(it), it + 1)
  })

  format = Format { paper: Paper.all[seed % 4], priority: Priority.all[seed % 3] }
  tab = with_book(book_from(songs, format))
  tab.set_printing(true)
  printed = read_pages(tab)
  expect printed.map(it => it.song)
    == List<Text>.filled(9, "Song 1") + List<Text>.filled(9, "Song 2")

  var flags = List<Text>(), warnings = List<Text>(), turns_back = List<Text>(), jumps = List<Text>()
  var signs = 0
  for at, song in songs {
    blocks = printed[at * 9..at * 9 + 9]
    reasons = reasons_against(song, format)
    expect blocks.map(it => it.name) == names_in(song)
    expect blocks.all(it => it.is_flagged == not reasons.is_empty())
    for next in 1..9 {
      is_turned = blocks[next].page / 2 != blocks[next - 1].page / 2
      expect not (is_turned and song[next - 1].is_marked) or blocks[next].is_flagged
      if song[next].is_ticked and blocks[next].page > blocks[next - 1].page { signs += 1 }
    }

    flags.append(reasons.map(why => "Song {at + 1}. {why}"))
    texts = warnings_for(song) + tick_warnings_for(song, blocks.map(it => it.page))
    warnings.append(texts.map(text => "Song {at + 1}. {text}"))
    for back in turns_back_in(song, blocks.map(it => it.page)) {
      expect not back.is_forbidden() or blocks[0].is_flagged
      turns_back.push(sentence_for(back, "Song {at + 1}"))
    }

    for jump in jumps_ahead_in(song, blocks.map(it => it.page)) {
      expect not jump.is_forbidden() or blocks[0].is_flagged
      jumps.push(sentence_for(jump, "Song {at + 1}"))
    }
  }

  expect tab.count(css(".printout .new-page")) == signs

  listed = listed_under(tab, "Impossible to fit").filter(item => item != "None.")
  expect listed.size == flags.size
  for at, flag in flags { expect listed[at].starts_with(flag) }
  expect listed_under(tab, "Warnings") == or_none(warnings)
  expect listed_under(tab, "Repeats that turn back").map(up_to_rustle) == or_none(turns_back)
  expect listed_under(tab, "Jumps that turn ahead").map(up_to_rustle) == or_none(jumps)
}

test "staves and text are inside their frames, which are clear of each other and the margins" {
  set_time_limit(120s)
  paper = each(Paper.a4, Paper.a5)
  long = "Mu isamaa on minu arm, kel südant andnud ma. ".repeat(5)
  blocks = [note(), tall(12), verse(true), tall(70), verse(false), note()].map(block => Block {
    ..block,
    text: if block.is_music() { "jäägu" } else { long },
  })

  tab = with_book(Book {
    ..book_of([blocks + blocks + blocks]),
    format: Format { paper, least_gap: 2, priority: :thrifty },
  })

  tab.set_printing(true)
  expect tab.count(css(".printout .outline")) == 18
  for page in 2..=tab.count(css(".printout .paper")) {
    sheet = ".printout [data-page='{page}']"
    edge = tab.bounding_box(css(sheet))
    mm = edge.width / F64(paper.width)
    inked = tab.bounding_boxes(css("{sheet} :is(.rules, .rows)"))
    var floor = edge.y + (if page == 2 { 36.0 } else { 16.0 }) * mm

    // An outline is a millimeter outside its frame, and a hundredth allows for rounding.
    for at, outline in tab.bounding_boxes(css("{sheet} .outline")) {
      expect outline.y + 1.01 * mm >= floor
      expect outline.y <= inked[at].y
        and inked[at].y + inked[at].height <= outline.y + outline.height
      floor = outline.y + outline.height + mm
    }

    expect floor - 2.01 * mm <= edge.y + F64(paper.height - 18) * mm
  }
}
