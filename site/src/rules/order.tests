import ./drafts { Drafts, book_from, drafts_from }
import ./book { Format }
import ./examples { score }
import ./singer { lines_sung_in }
import ./wording { order_text }

fn sung(words: Str) -> Text { order_text(score(words), order_of(score(words))) }

test sung {
  "-"                                     => "1"
  "note verse"                            => ""
  "note - verse - note"                   => "1–2"
  ":|"                                    => "1, 1"

  // The closing sign comes before the leap, and neither is obeyed twice.
  "- |: :|+D.C. -"                        => "1–3, 2–3, 1–4"
  "- :| :|"                               => "1–2, 1–3, 1–3"

  // Fine and To Coda wait for a leap that's below them, and go by the latest.
  "Fine - D.C."                           => "1–3, 1"
  "Fine :| -"                             => "1–2, 1–3"
  "- D.C. Fine -"                         => "1–2, 1–4"
  "ToCoda - - D.C. coda"                  => "1–4, 1, 5"
  "ToCoda coda D.C.+coda - coda coda"     => "1–3, 1, 5–6"
  "ToCoda D.C. coda D.C. coda"            => "1–2, 1, 3–4, 1, 5"
  "ToCoda D.C. D.C.+segno coda+Fine D.S." => "1–2, 1, 4–5, 3, 1, 4–5"
  "ToCoda D.C. -"                         => "1–2, 1–3"

  // A first ending is passed over once its closing sign has been used, even after a leap.
  "- - |: 1.+:| - -"                      => "1–4, 3, 5–6"
  "- note 1. verse :| note -"             => "1–3, 1, 4"
  "- |:+segno - 1. :| - ToCoda D.S. coda" => "1–5, 2–3, 6–8, 2–3, 6–7, 9"
  "- |:+segno - 1. :| - Fine D.S. coda"   => "1–5, 2–3, 6–8, 2–3, 6–7"
  "- 1.+:|+D.C. -"                        => "1–2, 1, 3"

  // It needs a closing sign, a line after that, and a repeat that begins above it.
  "- 1. - D.C."                           => "1–4, 1–4"
  "ToCoda - 1.+:| verse"                  => "1–3, 1–3"
  "- |:+1. :| D.C."                       => "1–3, 2–4, 1–4"
  "- 1. |: :| D.C."                       => "1–4, 3–5, 1–5"

  // To Coda comes before a first ending, unless there's no coda.
  "ToCoda 1.+:| D.C. coda"                => "1–2, 1, 3, 1, 4"
  "ToCoda 1.+:| D.C. -"                   => "1–2, 1, 3, 1, 3–4"
}

fn lines_in_order(song: Drafts) -> List<Size> {
  blocks = book_from([song], Format {}).songs[0].blocks
  order_of(blocks)
    .flat_map(run => List.filled_by(run.last + 1 - run.first, it => Size(run.first + it)))
    .filter(at => blocks[at].is_music())
}

test "the order is the one that a singer follows, a line at a time" (song: Drafts, seed: u16) {
  for drawn in [song, drafts_from(seed)] { expect lines_in_order(drawn) == lines_sung_in(drawn) }
}
