// Looks for a small change that would mend a song, by laying the book out again with it.
import ./book { Block, Book, Line, LineHeight, Song }
import ./edition { Edition }

// An engraver can take about this much from a line without making it hard to read.
const most_to_trim = 8

// With each line of the song `trim` mm shorter, it has this many things left to check.
pub data Advice { trim: Int, problems_left: Int }

pub fn trim_lines(edit song: Song, trim: Int) {
  // Only the heights of lines change, so no mark, rest or word is lost.
  claim song == Song { ..old song, blocks: song.blocks }
    and song.blocks.size == (old song.blocks).size
  claim every at, was in old song.blocks {
    if was.kind is :music(line) and 12 <= line.height - trim <= 200 {
      song.blocks[at] == Block { ..was, kind: :music(Line { ..line, height: line.height - trim }) }
    } else {
      song.blocks[at] == was
    }
  }

  for at in 0..song.blocks.size {
    if edit song.blocks[at].kind is :music(line) {
      line.height = LineHeight.of(line.height - trim) else line.height
    }
  }
}

fn problems_in(edition: Edition) -> Int {
  edition.chapters.sum(chapter => chapter.report.problems())
}

fn trimmed(take book: Book, song_at: Size, trim: Int) -> Edition {
  trim_lines(edit book.songs[song_at], trim)
  Edition(book)
}

// The least trim that leaves the song with the fewest problems. Each is tried on the song alone,
// which is quick. The best is then tried in the book, where the other songs mustn't be worse off.
pub fn advise(edition: Edition, song_at: Size) -> Advice? {
  problems = edition.chapters[song_at].report.problems()
  if problems == 0 { return none }

  alone = Book { title: "", format: edition.book.format, songs: [edition.book.songs[song_at]] }
  outcomes =
    List.filled_by(most_to_trim + 1, trim => (problems_in(trimmed(copy alone, 0, trim)), trim))
  (_, trim) = try outcomes.min()
  if trim == 0 { return none }

  trial = trimmed(edition.book, song_at, trim)
  problems_left = trial.chapters[song_at].report.problems()
  hurts_others = problems_in(trial) - problems_left > problems_in(edition) - problems
  if problems_left >= problems or hurts_others { none } else { Advice { trim, problems_left } }
}
