// Looks for a small change that would mend a song, by laying the book out again with it.
import ./book { LineHeight, Song }
import ./edition { Edition }

// An engraver can take about this much from a line without making it hard to read.
const most_to_trim = 8

// With each line of the song `trim` mm shorter, it has this many things left to check.
pub data Advice { trim: Int, problems_left: Int }

pub fn trim_lines(edit song: Song, trim: Int) {
  for at in 0..song.blocks.size {
    if edit song.blocks[at].kind is :music(line) {
      line.height = LineHeight.of(line.height - trim) else line.height
    }
  }
}

fn problems_in(edition: Edition) -> Int {
  edition.chapters.sum(chapter => chapter.report.problems())
}

// The least trim that leaves the song with the fewest problems, and the other songs no worse off.
pub fn advise(edition: Edition, song_at: Size) -> Advice? {
  var best: Advice? = none, fewest = edition.chapters[song_at].report.problems()
  elsewhere = problems_in(edition) - fewest
  for trim in 1..=most_to_trim {
    if fewest == 0 { break }
    var book = edition.book
    trim_lines(edit book.songs[song_at], trim)
    trial = Edition(book)
    problems_left = trial.chapters[song_at].report.problems()
    if problems_left < fewest and problems_in(trial) - problems_left <= elsewhere {
      (best, fewest) = (Advice { trim, problems_left }, problems_left)
    }
  }

  best
}
