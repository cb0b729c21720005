// What an editor enters: a book of songs, each of which is a column of blocks.
import json { Json }

pub type LineHeight = Int where 12 <= it <= 200, "Enter a height from 12 to 200 mm."
pub type Beats = Int where 0 <= it <= 32, "Enter a whole number of beats from 0 to 32."
pub type Tempo = Int where 30 <= it <= 240, "Enter a tempo from 30 to 240 beats a minute."
pub type Gap = Int where 2 <= it <= 10, "Enter a gap from 2 to 10 mm."

// `exposure` is how much of a page turn's noise gets past singing at that level, out of 100.
pub table Dynamic | word: Str     | exposure: Int {
  pp              | "very soft"   | 100
  p               | "soft"        | 85
  mp              | "fairly soft" | 65
  mf              | "fairly loud" | 45
  f               | "loud"        | 15
  ff              | "very loud"   | 5
}

// Where the singers go at the end of a line, once any repeat has been sung.
pub table Leap | label: Str  | sign: Str {
  onward       | "Sing on"   | ""
  da_capo      | "Da capo"   | "D.C."
  dal_segno    | "Dal segno" | "D.S."
  to_coda      | "To Coda"   | "To Coda"
  fine         | "Fine"      | "Fine"
}

// A placeholder for one line of music, with all of its staves. `dynamic` is the level at its end.
pub data Line {
  height: LineHeight = 40,
  closing_rest: Beats = 0,
  dynamic: Dynamic = :mf,
  opens_repeat: Bool = false,
  closes_repeat: Bool = false,
  has_segno: Bool = false,
  leap: Leap = :onward,
  starts_first_ending: Bool = false,
  starts_coda: Bool = false,
}

// A verse that `needs_music` is sung to the music above it, so both have to be in view.
pub type Kind = music(Line) | verse(needs_music: Bool) | note

// `forbids_turn` is a mark, on the point between this block and the next one. `starts_page` is a
// tick, which puts the block at the top of a page if the marks allow. Saved books have these names,
// and all other code says "mark" and "tick".
pub data Block {
  key id: Int,
  kind: Kind,
  text: Text = "",
  forbids_turn: Bool = false,
  starts_page: Bool = false,
}

pub type Blocks = List<Block> where it.size >= 1, "must have at least one block"

pub data Song { key id: Int, title: Text, credit: Text = "", tempo: Tempo = 80, blocks: Blocks }

// All lengths are in millimeters.
pub table Paper | label: Str  | width: Int | height: Int {
  a4            | "A4"        | 210        | 297
  letter        | "US Letter" | 216        | 279
  b5            | "B5"        | 176        | 250
  a5            | "A5"        | 148        | 210
}

// What one more page is worth, in the units that the builder uses to price a noisy turn.
pub table Priority | label: Str    | page_price: Int {
  quiet            | "Quiet turns" | 60
  balanced         | "Balanced"    | 400
  thrifty          | "Fewer pages" | 5000
}

pub data Format { paper: Paper = :b5, least_gap: Gap = 4, priority: Priority = :balanced }

pub data Book { title: Text, format: Format = Format {}, songs: List<Song> }
pub Book is Json

pub fn Block.line(self) -> Line? {
  if @kind is :music(line) { line } else { none }
}

pub fn Block.is_music(self) -> Bool { @kind is :music(_) }
pub fn Block.is_sung(self) -> Bool { @kind is :music(_) | :verse(true) }

// A song's first block is at the top of a page anyway, so its tick is kept, but isn't shown.
pub fn shows_tick(blocks: [Block], at: Size) -> Bool { at > 0 and blocks[at].starts_page }

pub fn Book.ids(self) -> List<Int> {
  @songs.flat_map(song => [song.id] + song.blocks.map(block => block.id))
}

// Whether two songs differ in nothing but their ids.
spec fn is_same_song(one: Song, other: Song) -> Bool {
  one == Song { ..other, id: one.id, blocks: one.blocks }
    and one.blocks.size == other.blocks.size
    and every at, block in one.blocks { block == Block { ..other.blocks[at], id: block.id } }
}

// A file may have any ids at all. They're kept if they'll do, and otherwise all are replaced.
pub fn Book.with_distinct_ids(take self) -> Book {
  claim result.title == old @title and result.format == old @format
  claim result.songs.size == (old @songs).size
  claim every at, song in result.songs { is_same_song(song, (old @songs)[at]) }

  ids = @ids()
  if Set.of(ids).size == ids.size and ids.all(id => 0 <= id < 1 << 32) { return self }

  var next_id = 0
  for edit song in @songs {
    song.id = next_id
    for at in 0..song.blocks.size { song.blocks[at].id = next_id + 1 + at }
    next_id += 1 + song.blocks.size
  }

  self
}
