// The names and sentences that the page uses for the parts of a book.
import ./book { Block, Kind, Song }

pub fn noun_for(kind: Kind) -> Str {
  match kind {
    :music(_) => "Line"
    :verse(_) => "Lyrics"
    :note => "Note"
  }
}

// Each kind of block is numbered by itself, so that adding a note doesn't renumber the music.
pub fn number_of(blocks: [Block], at: Size) -> Int {
  noun = noun_for(blocks[at].kind)
  blocks[..at + 1].count(block => noun_for(block.kind) == noun)
}

pub fn block_name(blocks: [Block], at: Size) -> Text {
  "{noun_for(blocks[at].kind)} {number_of(blocks, at)}"
}

pub fn song_name(song: Song) -> Text {
  if song.title.is_blank() { "Untitled song" } else { song.title.trim() }
}

pub fn page_range(first: Int, last: Int) -> Text {
  if first == last { "p. {first}" } else { "pp. {first}–{last}" }
}
