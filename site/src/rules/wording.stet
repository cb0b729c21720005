// The names and sentences that the page uses for the parts of a book.
import ./advice { Advice }
import ./book { Block, Kind, Song }
import ./order { Run }
import ./rustle { Point }
import ./tips { Tip }
import ./warnings { Warning }

pub fn noun_for(kind: Kind) -> Str {
  match kind {
    :music(_) => "Line"
    :verse(_) => "Lyrics"
    :note => "Note"
  }
}

// Each kind of block is numbered by itself, so that adding a note doesn't renumber the music.
pub fn number_of(blocks: [Block], at: Size) -> Int {
  require at < blocks.size
  spec kind = blocks[at].kind
  claim result
    == 1 + blocks[..at].count(above => match above.kind {
      :music(_) => kind is :music(_)
      :verse(_) => kind is :verse(_)
      :note => kind is :note
    })

  noun = noun_for(blocks[at].kind)
  blocks[..at + 1].count(block => noun_for(block.kind) == noun)
}

pub fn block_name(blocks: [Block], at: Size) -> Text {
  "{noun_for(blocks[at].kind)} {number_of(blocks, at)}"
}

pub fn song_name(song: Song) -> Text {
  if song.title.is_blank() { "Untitled song" } else { song.title.trim() }
}

pub fn page_range(first: Int, last: Int) -> Text {
  if first == last { "p. {first}" } else { "pp. {first}–{last}" }
}

// As in "1–5, 2–3, 6–8". An order can be long, so the lines are only counted once.
pub fn order_text(blocks: [Block], order: [Run]) -> Text {
  var numbers = List<Int>(), lines = 0
  for block in blocks {
    if block.is_music() { lines += 1 }
    numbers.push(lines)
  }

  order.map(run => number_range(numbers[run.first], numbers[run.last])).join(", ")
}

fn number_range(first: Int, last: Int) -> Text {
  if first == last { "{first}" } else { "{first}–{last}" }
}

pub fn warning_text(blocks: [Block], warning: Warning) -> Text {
  match warning {
    :unobeyed(sign, at) => "{block_name(blocks, at)}'s {sign.label} is never obeyed."
    :unsung(first, last) if first == last => "{block_name(blocks, first)} is never sung."
    :unsung(first, last) =>
      "Lines {number_of(blocks, first)}–{number_of(blocks, last)} are never sung."
    :gives_way(at) => "{block_name(blocks, at)}'s new page gives way to a no-turn mark."
  }
}

pub fn tip_text(blocks: [Block], tip: Tip) -> Text {
  match tip {
    :never_closed(at) => "{block_name(blocks, at)} opens a repeat that no line closes."
    :no_segno(at) =>
      "{block_name(blocks, at)} has no segno before it, so its D.S. goes back to Line 1."
  }
}

pub fn advice_text(advice: Advice) -> Text {
  left = if advice.problems_left == 0 { "nothing" } else { "only {advice.problems_left}" }
  "With each line {advice.trim} mm shorter, this song has {left} to check."
}

// What the choir is doing at a point, as in "very soft, then 1 beat of rest (0.8 s)".
pub fn circumstances(point: Point) -> Text {
  ending = point.ending else return "outside the music"
  if ending.rest == 0 { return "{ending.dynamic.word}, with no rest" }
  seconds = (F64(ending.rest_ms()) / 1000.0).to_fixed(1)
  "{ending.dynamic.word}, then {ending.rest.with_noun("beat", "beats")} of rest ({seconds} s)"
}

pub fn spread_name(spread: Size) -> Text {
  if spread == 0 { "Title page" } else { "Pages {spread * 2}–{spread * 2 + 1}" }
}
