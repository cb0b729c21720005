// The changes to a book that take more than an assignment.
import ./book { Block, Book, Line, Song }

pub fn fresh_id(book: Book) -> Int {
  ids = book.songs.flat_map(song => [song.id] + song.blocks.map(block => block.id))
  (ids.max() else 0) + 1
}

// A new song has a few lines, so that there's something to see and to change.
pub fn new_song(id: Int) -> Song {
  Song {
    id,
    title: "",
    blocks: List.filled_by(4, at => Block { id: id + 1 + at, kind: :music(Line {}) }),
  }
}
