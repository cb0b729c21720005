// Looks for a small change that would mend a song, by laying the book out again with it.
import ./book { Block, Book, Line, LineHeight, Song }
import ./edition { Edition }
import ./layout { Setting }
import ./report { report_on }

// An engraver can take about this much from a line without making it hard to read.
const most_to_trim = 8

// With each line of the song `trim` mm shorter, it has this many things left to check.
pub data Advice { trim: Int, problems_left: Int }

pub fn trim_lines(edit song: Song, trim: Int) {
  // Only the heights of lines change, so no mark, rest or word is lost.
  claim song == Song { ..old song, blocks: song.blocks }
    and song.blocks.size == (old song.blocks).size
  claim every at, was in old song.blocks {
    if was.kind is :music(line) and 12 <= line.height - trim <= 200 {
      song.blocks[at] == Block { ..was, kind: :music(Line { ..line, height: line.height - trim }) }
    } else {
      song.blocks[at] == was
    }
  }

  for at in 0..song.blocks.size {
    if edit song.blocks[at].kind is :music(line) {
      line.height = LineHeight.of(line.height - trim) else line.height
    }
  }
}

fn problems_in(edition: Edition) -> Int {
  edition.chapters.sum(chapter => chapter.report.problems())
}

fn trimmed(take book: Book, song_at: Size, trim: Int) -> Edition {
  trim_lines(edit book.songs[song_at], trim)
  Edition(book)
}

// A trimmed song has the pages that it would have from one side or the other, whatever the songs
// before it do. So it can't have fewer problems than this, which is quick to find.
fn fewest_problems(setting: Setting, trim: Int) -> Int {
  var song = setting.song
  trim_lines(edit song, trim)
  min(
    report_on(setting.with_song(song, setting.first_page)).problems(),
    report_on(setting.with_song(song, setting.first_page + 1)).problems(),
  )
}

// The least trim that leaves the song with the fewest problems, and the other songs with no more
// than they had between them.
pub fn advise(edition: Edition, song_at: Size) -> Advice? {
  chapter = edition.chapters[song_at]
  problems = chapter.report.problems()
  var best: Advice? = none
  for trim in 1..=most_to_trim {
    to_beat = best?.problems_left else problems
    if to_beat == 0 or fewest_problems(chapter.setting, trim) >= to_beat { continue }

    trial = trimmed(copy edition.book, song_at, trim)
    problems_left = trial.chapters[song_at].report.problems()
    hurts_others = problems_in(trial) - problems_left > problems_in(edition) - problems
    if problems_left < to_beat and not hurts_others { best = Advice { trim, problems_left } }
  }

  best
}
