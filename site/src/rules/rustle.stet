// Judges how much the audience would hear of a page turn at each point in a song.
import ./book { Beats, Block, Dynamic, Song, Tempo }
import ./detour { forbids_turning_from }

// A whole choir needs about this long to turn a page.
pub const turn_ms = 2000

// A turn that rustles more than this is awkward.
pub const tolerable_rustle = 20

pub type Rustle = Int where 0 <= it <= 100

pub table Verdict | label: Str          | is_trouble: Bool {
  pause           | "Nobody is singing" | false
  rest            | "In a rest"         | false
  covered         | "Covered by sound"  | false
  awkward         | "Awkward"           | true
  forbidden       | "Forbidden"         | true
}

// How the nearest line above a turn ends. A verse that's sung to that music ends the same way.
pub data Ending { dynamic: Dynamic, rest: Beats, tempo: Tempo }

// The point just before a block, or where a detour leaves one. It has no ending if it's before the
// first line of music, or if nothing is left to sing.
pub data Point { ending: Ending?, is_forbidden: Bool }

pub fn Ending.rest_ms(self) -> Int { @rest * 60_000 / @tempo }

// The part of the turn that the rest is too short for is heard against the singing.
pub fn Ending.rustle(self) -> Rustle {
  spec uncovered_ms = max(2000 - @rest * 60_000 / @tempo, 0)
  claim result * 2000 <= @dynamic.exposure * uncovered_ms < (result + 1) * 2000
  claim if @rest == 0 and @dynamic is :pp { result == 100 }
  claim if @rest == 0 and @dynamic is :ff { result == 5 }
  claim if @rest * 60_000 >= turn_ms * @tempo { result == 0 }
  claim if @dynamic is :f | :ff { result <= tolerable_rustle }
  claim if @rest == 0 and @dynamic is :pp | :p | :mp | :mf { result > tolerable_rustle }

  @dynamic.exposure * max(turn_ms - @rest_ms(), 0) / turn_ms
}

pub proof fn longer_rests_and_louder_singing_never_hurt(worse: Ending, better: Ending) {
  require better.rest_ms() >= worse.rest_ms() and Int(better.dynamic) >= Int(worse.dynamic)
  claim better.rustle() <= worse.rustle()
}

pub fn Point.rustle(self) -> Rustle {
  claim result == (@ending?.rustle() else 0)

  if @ending is some(ending) { ending.rustle() } else { 0 }
}

pub fn Point.verdict(self) -> Verdict {
  claim result.is_trouble == (@is_forbidden or (@ending is some(it) and it.rustle() > 20))
  claim (result == :forbidden) == @is_forbidden
  claim (result == :pause) == (@ending is none and not @is_forbidden)

  if @is_forbidden { return :forbidden }
  ending = @ending else return :pause
  if ending.rustle() > tolerable_rustle { return :awkward }
  if ending.rustle() > 0 and ending.dynamic is :f | :ff { :covered } else { :rest }
}

// Whether a turn here would come after a mark, and before the next thing that the choir sings. This
// is the harm that a mark is for. The rule below forbids these turns, and a few more.
pub spec fn is_between_mark_and_singing(blocks: [Block], at: Size) -> Bool {
  (any marked in 0..at {
    blocks[marked].forbids_turn
      and every between in marked + 1..at { blocks[between].kind is not :music(_) | :verse(true) }
  }) and any next in at..blocks.size { blocks[next].kind is :music(_) | :verse(true) }
}

// Whether a mark forbids turning forward just before this block. A marked detour that would turn
// the same leaf doesn't count here, though it does in pricing.continues_passage.
//
// A note takes no time to sing, so the point after it is the same moment as the point before it.
// A mark therefore reaches past the notes that follow it. It also reaches past lyrics that aren't
// sung, such as a translation, if the choir has to get past them to go on singing.
pub fn is_forward_turn_forbidden(blocks: [Block], at: Size) -> Bool {
  require at < blocks.size
  claim if is_between_mark_and_singing(blocks, at) { result }
  claim if not is_between_mark_and_singing(blocks, at) {
    result == any marked in 0..at {
      blocks[marked].forbids_turn
        and every between in marked + 1..at { blocks[between].kind is :note }
    }
  }

  for before in reverse 0..at {
    if blocks[before].forbids_turn { return true }
    if blocks[before].is_sung() { return false }
    if blocks[before].kind is not :note and not has_singing(blocks[at..]) { return false }
  }

  false
}

fn has_singing(blocks: [Block]) -> Bool { blocks.any(block => block.is_sung()) }

// Whether the song has a line of music before this point, and something left to sing after it.
pub spec fn is_amid_singing(blocks: [Block], at: Size) -> Bool {
  (any before in 0..at { blocks[before].kind is :music(_) })
    and any after in at..blocks.size { blocks[after].kind is :music(_) | :verse(true) }
}

spec fn is_nearest_ending(song: Song, at: Size, ending: Ending) -> Bool {
  any nearest in 0..at {
    song.blocks[nearest].kind is :music(line)
      and ending == Ending { dynamic: line.dynamic, rest: line.closing_rest, tempo: song.tempo }
      and every between in nearest + 1..at { song.blocks[between].kind is not :music(_) }
  }
}

fn ending_before(song: Song, at: Size) -> Ending? {
  if has_singing(song.blocks[at..]) { nearest_ending(song, at) } else { none }
}

fn nearest_ending(song: Song, at: Size) -> Ending? {
  last = try song.blocks[..at].last_where(block => block.is_music())
  line = try last.line()
  Ending { dynamic: line.dynamic, rest: line.closing_rest, tempo: song.tempo }
}

pub fn point_before(song: Song, at: Size) -> Point {
  require at < song.blocks.size
  claim (result.ending is not none) == is_amid_singing(song.blocks, at)
  claim if result.ending is some(ending) { is_nearest_ending(song, at, ending) }
  claim result.is_forbidden == is_forward_turn_forbidden(song.blocks, at)

  Point {
    ending: ending_before(song, at),
    is_forbidden: is_forward_turn_forbidden(song.blocks, at),
  }
}

// A detour always leads to more singing, even from a song's last block.
pub fn point_leaving(song: Song, from: Size) -> Point {
  require from < song.blocks.size
  spec block = song.blocks[from]
  claim (result.ending is not none) == any at in 0..from + 1 { song.blocks[at].kind is :music(_) }
  claim if result.ending is some(ending) { is_nearest_ending(song, from + 1, ending) }
  claim result.is_forbidden == (block.forbids_turn and block.kind is :music(_))

  Point {
    ending: nearest_ending(song, from + 1),
    is_forbidden: forbids_turning_from(song.blocks[from]),
  }
}
