// The changes to a book that take more than an assignment.
import ./book { Block, Book, Line, Song }
import ./sample { sample_book }

pub fn fresh_id(book: Book) -> Int { (book.ids().max() else 0) + 1 }

// A new song has a few lines, so that there's something to see and to change.
pub fn new_song(id: Int) -> Song {
  Song {
    id,
    title: "",
    blocks: List.filled_by(4, at => Block { id: id + 1 + at, kind: :music(Line {}) }),
  }
}

pub fn new_book() -> Book { Book { title: "Songbook", songs: [new_song(0)] } }

// Whether an editor has anything to lose in this book.
pub fn is_worked_on(book: Book) -> Bool {
  not book.songs.is_empty() and book != new_book() and book != sample_book()
}

// A new line starts with the height and the dynamic of the one above it, which it usually shares.
pub fn line_after(above: [Block]) -> Line {
  model = above.last_where(block => block.is_music())?.line() else return Line {}
  Line { height: model.height, dynamic: model.dynamic }
}

// The block goes after the one that has the id `after`, or at the end if there's no such block.
pub fn place_after(song: Song, after: Int?) -> Size {
  song.blocks.find_where(block => block.id == after).map(at => at + 1) else song.blocks.size
}

// A song keeps its last block, since a song of nothing would have no page.
pub fn remove_block(edit song: Song, id: Int) {
  spec before = old song.blocks
  claim song == Song { ..old song, blocks: song.blocks }
  claim if before.size > 1 and before.any(block => block.id == id) {
    any at, block in before { block.id == id and song.blocks == before.without(at) }
  } else {
    song.blocks == before
  }

  at = song.blocks.find_where(block => block.id == id) else return
  if song.blocks.size > 1 { _ = song.blocks.remove(at) }
}
