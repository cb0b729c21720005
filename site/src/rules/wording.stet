// The names for the parts of a book, and the words of each row and remark, on screen and in print.
// A verdict, a detour's reason and a sign have their labels in their own tables.
import ./advice { Advice }
import ./book { Block, Kind, Song }
import ./detour { Detour }
import ./findings { DetourRow, MisfitRow, OrderRow, TurnRow, WarningRow }
import ./misfits { Misfit }
import ./order { Run }
import ./rustle { Point }
import ./tips { Tip }
import ./warnings { Warning }

pub fn noun_for(kind: Kind) -> Str {
  match kind {
    :music(_) => "Line"
    :verse(_) => "Lyrics"
    :note => "Note"
  }
}

// Each kind of block is numbered by itself, so that adding a note doesn't renumber the music.
pub fn number_of(blocks: [Block], at: Size) -> Int {
  require at < blocks.size
  spec kind = blocks[at].kind
  claim result
    == 1 + blocks[..at].count(above => match above.kind {
      :music(_) => kind is :music(_)
      :verse(_) => kind is :verse(_)
      :note => kind is :note
    })

  noun = noun_for(blocks[at].kind)
  blocks[..at + 1].count(block => noun_for(block.kind) == noun)
}

pub fn block_name(blocks: [Block], at: Size) -> Text {
  "{noun_for(blocks[at].kind)} {number_of(blocks, at)}"
}

pub fn song_name(song: Song) -> Text {
  if song.title.is_blank() { "Untitled song" } else { song.title.trim() }
}

pub fn page_range(first: Int, last: Int) -> Text {
  if first == last { "p. {first}" } else { "pp. {first}–{last}" }
}

// As in "1–5, 2–3, 6–8". An order can be long, so the lines are only counted once.
pub fn order_text(blocks: [Block], order: [Run]) -> Text {
  var numbers = List<Int>(), lines = 0
  for block in blocks {
    if block.is_music() { lines += 1 }
    numbers.push(lines)
  }

  order.map(run => number_range(numbers[run.first], numbers[run.last])).join(", ")
}

fn number_range(first: Int, last: Int) -> Text {
  if first == last { "{first}" } else { "{first}–{last}" }
}

// The claim about a detour's row spells this out for itself (tells_of_detour, in findings.stet).
pub fn route_text(blocks: [Block], detour: Detour) -> Text {
  "{detour.reason.label}: {block_name(blocks, detour.from)} to {block_name(blocks, detour.to)}"
}

// `room` is the height that a page holds.
pub fn misfit_text(blocks: [Block], room: Int, misfit: Misfit) -> Text {
  match misfit {
    :too_tall(block, height) => {
      heading = if block == 0 { " with the song's heading" } else { "" }
      "{block_name(blocks, block)} is {height} mm tall{heading}, and a page holds {room} mm. Make it shorter, or choose larger paper."
    }
    :too_long(from, to, height) => {
      passage = "{block_name(blocks, from)} to {block_name(blocks, to - 1)}"
      "No turn is allowed from {passage}, but those {height} mm won't go on two pages of {room} mm without cutting a line. Lift a mark, or make them shorter."
    }
  }
}

pub fn warning_text(blocks: [Block], warning: Warning) -> Text {
  match warning {
    :unobeyed(sign, at) => "{block_name(blocks, at)}'s {sign.label} is never obeyed."
    :unsung(first, last) if first == last => "{block_name(blocks, first)} is never sung."
    :unsung(first, last) =>
      "Lines {number_of(blocks, first)}–{number_of(blocks, last)} are never sung."
    :gives_way(at) => "{block_name(blocks, at)}'s new page gives way to a no-turn mark."
  }
}

pub fn tip_text(blocks: [Block], tip: Tip) -> Text {
  match tip {
    :never_closed(at) => "{block_name(blocks, at)} opens a repeat that no line closes."
    :no_segno(at) =>
      "{block_name(blocks, at)} has no segno before it, so its D.S. goes back to Line 1."
  }
}

pub fn advice_text(advice: Advice) -> Text {
  left = if advice.problems_left == 0 { "nothing" } else { "only {advice.problems_left}" }
  "With each line {advice.trim} mm shorter, this song has {left} to check."
}

// What the choir is doing at a point, as in "very soft, then 1 beat of rest (0.8 s)".
pub fn circumstances(point: Point) -> Text {
  ending = point.ending else return "outside the music"
  if ending.rest == 0 { return "{ending.dynamic.word}, with no rest" }
  seconds = (F64(ending.rest_ms()) / 1000.0).to_fixed(1)
  "{ending.dynamic.word}, then {ending.rest.with_noun("beat", "beats")} of rest ({seconds} s)"
}

pub fn spread_name(spread: Size) -> Text {
  if spread == 0 { "Title page" } else { "Pages {spread * 2}–{spread * 2 + 1}" }
}

// On screen, a row begins with its song's name, which is a link, and goes on with one of these.
pub fn misfit_after_link(row: MisfitRow) -> Text { " is impossible to fit. {row.why}" }
pub fn warning_after_link(row: WarningRow) -> Text { ": {row.text}" }
pub fn turn_after_link(row: TurnRow) -> Text { " after {row.after}" }
pub fn detour_after_link(row: DetourRow) -> Text { " {row.route}" }

// In print, a row is one of these.
pub fn printed_misfit(row: MisfitRow) -> Text { "{row.song}. {row.why}" }
pub fn printed_warning(row: WarningRow) -> Text { "{row.song}. {row.text}" }
pub fn printed_order(row: OrderRow) -> Text { "{row.song}. Sung: {row.order}" }

pub fn printed_turn(row: TurnRow) -> Text {
  "Page {row.from_page} to {row.from_page + 1}: {row.song}, after {row.after}. {row.verdict.label}: {row.choir}."
}

pub fn printed_detour(row: DetourRow) -> Text {
  way = if row.is_jump { "on" } else { "back" }
  leaves = row.leaves.with_noun("leaf", "leaves")
  verdict = "{row.verdict.label}, {row.rustle}%: {row.choir}"
  "Page {row.from_page} {way} to {row.to_page}, {leaves}: {row.song}. {row.route}. {verdict}."
}
