import ./book { Format }
import ./drafts { Drafts, book_from, drafts_from }
import ./examples { score }
import ./singer { warnings_for }
import ./wording { warning_text }

fn texts_for(blocks: [Block]) -> List<Text> {
  singing_warnings(blocks).map(warning => warning_text(blocks, warning))
}

fn warned(words: Str) -> Text { texts_for(score(words)).join(" ") }

test warned {
  "note verse"                            => ""
  "|: segno D.S."                         => ""
  "- |:+segno - 1. :| - ToCoda D.S. coda" => ""
  "- Fine"                                => "Line 2's Fine is never obeyed."
  "- 1. 1.+:| -"                          => "Line 3's first ending is never obeyed."
  "ToCoda D.C. coda coda"                 => "Line 4's coda is never obeyed."
  "Fine D.C. verse - note - verse"        => "Lines 3–4 are never sung."
  "ToCoda D.C. - coda+segno+Fine D.S. -"  => "Line 3 is never sung. Line 6 is never sung."
}

test "the warnings are for just what a singer never gets to" (song: Drafts, seed: u16) {
  for drawn in [song, drafts_from(seed)] {
    expect texts_for(book_from([drawn], Format {}).songs[0].blocks) == warnings_for(drawn)
  }
}
