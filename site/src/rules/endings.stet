// Reads how far a first ending runs, and where its second ending is.
import ./book { Block }
import ./detour { Detour }
import ./repeats { is_called_for, repeat_from }

// The first ending runs from the block at `first` to the one at `last`, which closes its repeat.
pub data Endings { first: Size, last: Size, second: Size } where first <= last < second

pub spec fn is_next_line(blocks: [Block], at: Size, next: Size) -> Bool {
  at < next < blocks.size
    and blocks[next].kind is :music(_)
    and every between in at + 1..next { blocks[between].kind is not :music(_) }
}

// This passes over lyrics and notes.
pub fn next_line(blocks: [Block], at: Size) -> Size? {
  claim every next: Size { (result == next) == is_next_line(blocks, at, next) }
  claim (result is none)
    == every below in at + 1..blocks.size { blocks[below].kind is not :music(_) }

  for next in at + 1..blocks.size {
    if blocks[next].is_music() { return next }
  }

  none
}

// A first ending runs to the nearest closing sign, whose repeat has to begin above it.
pub spec fn are_endings(blocks: [Block], endings: Endings) -> Bool {
  is_next_line(blocks, endings.last, endings.second)
    and (blocks[endings.first].kind is :music(line) and line.starts_first_ending)
    and (every at in endings.first..endings.last {
      not (blocks[at].kind is :music(inside) and inside.closes_repeat)
    })
    and any repeat: Detour {
      is_called_for(blocks, repeat)
        and repeat.reason == :repeat
        and repeat.from == endings.last
        and repeat.to < endings.first
    }
}

pub fn endings_from(blocks: [Block], first: Size) -> Endings? {
  require first < blocks.size
  claim every endings: Endings {
    (result == endings) == (endings.first == first and are_endings(blocks, endings))
  }

  if not (blocks[first].kind is :music(line) and line.starts_first_ending) { return none }
  length = try blocks[first..].find_where(block => block.kind is :music(it) and it.closes_repeat)
  repeat = try repeat_from(blocks, first + length, :repeat)
  if repeat.to >= first { return none }
  Endings { first, last: repeat.from, second: try next_line(blocks, repeat.from) }
}

pub fn endings_in(blocks: [Block]) -> List<Endings> {
  List.filled_by(blocks.size, first => endings_from(blocks, first)).filter_map(found => found)
}

// Which endings a block is in. A line can be a second ending, and start a first one too.
pub data Brackets { is_first: Bool, is_second: Bool }

pub fn brackets_over(endings: [Endings], at: Size) -> Brackets {
  Brackets {
    is_first: endings.any(it => it.first <= at <= it.last),
    is_second: endings.any(it => it.second == at),
  }
}
