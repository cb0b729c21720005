// Short ways for tests to lay out one song, and to read back its pages and its report.
import ./book { Blocks, Tempo }
import ./edition { Chapter, Edition }
import ./examples { book_of }
import ./findings { misfit_rows, turn_back_rows, turn_rows, warning_rows }

pub fn edition_of(blocks: Blocks, tempo: Tempo = 60) -> Edition {
  var drawn = book_of([blocks])
  drawn.songs[0].tempo = tempo
  Edition(drawn)
}

// The page that each block is on.
pub fn pages_in(chapter: Chapter) -> List<Int> {
  chapter.setting.pages.flat_map(page => List.filled(page.to - page.from, Int(page.number)))
}

pub fn turns(edition: Edition) -> List<Text> {
  turn_rows(edition).map(it => "p. {it.from_page}, {it.after}: {it.verdict.label}, {it.rustle}%")
}

pub fn turn_backs(edition: Edition) -> List<Text> {
  turn_back_rows(edition).map(it => {
    verdict = if it.verdict == :forbidden { ", forbidden" } else { "" }
    "{it.route}, p. {it.from_page} to {it.to_page}{verdict}"
  })
}

pub fn flags(edition: Edition) -> List<Text> { misfit_rows(edition).map(it => it.why.cut(',').0) }

pub fn warnings(edition: Edition) -> List<Text> { warning_rows(edition).map(it => it.text) }
