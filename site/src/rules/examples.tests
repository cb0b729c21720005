// Short ways for tests to write songs.
import ./book { Block, Line }

pub fn music(line: Line) -> Block { Block { id: 0, kind: :music(line) } }
pub fn plain() -> Block { music(Line {}) }
pub fn note() -> Block { Block { id: 0, kind: :note, text: "Stand." } }
pub fn verse(needs_music: Bool) -> Block { Block { id: 0, kind: :verse(needs_music), text: "La" } }
