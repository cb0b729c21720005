// Short ways for tests to write songs.
import ./book { Block, Blocks, Book, Line, LineHeight, Song }

pub fn music(line: Line) -> Block { Block { id: 0, kind: :music(line) } }
pub fn plain() -> Block { music(Line {}) }
pub fn note() -> Block { Block { id: 0, kind: :note, text: "Stand." } }
pub fn verse(needs_music: Bool) -> Block { Block { id: 0, kind: :verse(needs_music), text: "La" } }

pub fn tall(height: LineHeight) -> Block { music(Line { height }) }
pub fn tied(block: Block) -> Block { Block { ..block, forbids_turn: true } }

// A page of this book has 216 mm of room. That holds two lines of 90, even under a heading.
pub fn book_of(songs: [Blocks]) -> Book {
  Book { title: "", songs: songs.map(blocks => Song { id: 0, title: "", tempo: 60, blocks }) }
}
