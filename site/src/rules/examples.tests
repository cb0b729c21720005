// Short ways for tests to write songs.
import ./book { Beats, Block, Blocks, Book, Dynamic, Leap, Line, LineHeight, Song }

pub fn music(line: Line) -> Block { Block { id: 0, kind: :music(line) } }
pub fn plain() -> Block { music(Line {}) }
pub fn note() -> Block { Block { id: 0, kind: :note, text: "Stand." } }
pub fn verse(needs_music: Bool) -> Block { Block { id: 0, kind: :verse(needs_music), text: "La" } }

pub fn tall(height: LineHeight) -> Block { music(Line { height }) }
pub fn marked(block: Block) -> Block { Block { ..block, forbids_turn: true } }
pub fn ticked(block: Block) -> Block { Block { ..block, starts_page: true } }

pub fn sung(height: LineHeight, dynamic: Dynamic, rest: Beats = 0) -> Block {
  music(Line { height, dynamic, closing_rest: rest })
}

// It ends very softly, in a rest that's long enough for a turn.
pub fn resting(height: LineHeight) -> Block { sung(height, :pp, rest: 4) }

fn line_of(block: Block) -> Line { block.line() else panic("only a line has signs") }
pub fn opening(block: Block) -> Block { music(Line { ..line_of(block), opens_repeat: true }) }
pub fn closing(block: Block) -> Block { music(Line { ..line_of(block), closes_repeat: true }) }
pub fn segno(block: Block) -> Block { music(Line { ..line_of(block), has_segno: true }) }
pub fn coda(block: Block) -> Block { music(Line { ..line_of(block), starts_coda: true }) }

pub fn first_ending(block: Block) -> Block {
  music(Line { ..line_of(block), starts_first_ending: true })
}

pub fn then(leap: Leap, block: Block) -> Block { music(Line { ..line_of(block), leap }) }

// A verse of six rows is 38 mm tall, and a note is 34.
pub fn six_rows(block: Block) -> Block {
  Block { ..block, text: List.filled(6, "la la").join("\n") }
}

// A page of this book has 216 mm of room. That holds two lines of 90, even under a heading.
pub fn book_of(songs: [Blocks]) -> Book {
  Book { title: "", songs: songs.map(blocks => Song { id: 0, title: "", tempo: 60, blocks }) }
}

// Reads a song such as "|: 1.+:| - coda", in which each word is a line with those signs.
pub fn score(words: Str, height: LineHeight = 30) -> Blocks {
  words.words().list().map(word => {
    if word == "note" { return note() }
    if word == "verse" { return verse(true) }
    var line = resting(height)
    for sign in word.split('+') { line = with_sign(line, sign) }
    Block { ..line, forbids_turn: word.ends_with("marked") }
  })
}

fn with_sign(line: Block, sign: Str) -> Block {
  match sign {
    "-" | "marked" => line
    "|:" => opening(line)
    ":|" => closing(line)
    "1." => first_ending(line)
    "segno" => segno(line)
    "coda" => coda(line)
    "D.C." => then(:da_capo, line)
    "D.S." => then(:dal_segno, line)
    "ToCoda" => then(:to_coda, line)
    "Fine" => then(:fine, line)
    else => panic("that isn't a sign")
  }
}
