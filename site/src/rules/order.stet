// Follows the choir through a song's signs, to find the order that its lines are sung in.
import ./book { Block }
import ./detour { Detour, Reason }
import ./endings { Endings, are_endings, endings_from, is_next_line, next_line }
import ./repeats { is_called_for, repeat_from }

// Why the choir doesn't sing on after a line. At the `end`, there's no line below.
pub type Exit = detour(Detour) | fine | end

// The lines from the block at `first` to the one at `last` are sung straight through.
pub data Run { first: Size, last: Size, exit: Exit } where first <= last

// What the choir remembers: for each block, whether its closing sign and its D.C. or D.S. have been
// used, and then the latest of those leaps and the first coda below it.
data Memory { closed: List<Bool>, leapt: List<Bool>, latest_leap: Size? = none, coda: Size? = none }

fn Memory.note(edit self, blocks: [Block], detour: Detour) {
  if detour.reason == :repeat { @closed[detour.from] = true }
  if detour.reason is :da_capo | :dal_segno {
    @leapt[detour.from] = true
    @latest_leap = detour.from
    @coda = coda_below(blocks, detour.from)
  }
}

fn coda_below(blocks: [Block], leap: Size) -> Size? {
  for at in leap + 1..blocks.size {
    if blocks[at].kind is :music(line) and line.starts_coda { return at }
  }

  none
}

fn go_back(blocks: [Block], from: Size, reason: Reason) -> Exit {
  :detour(repeat_from(blocks, from, reason) else panic("at worst, it goes to the first line"))
}

// This is none if the choir sings on. `endings` has those that start at each block.
fn exit_after(blocks: [Block], endings: [Endings?], memory: Memory, at: Size) -> Exit? {
  :music(line) = blocks[at].kind else return none
  if line.closes_repeat and not memory.closed[at] { return go_back(blocks, at, :repeat) }
  if line.leap == :da_capo and not memory.leapt[at] { return go_back(blocks, at, :da_capo) }
  if line.leap == :dal_segno and not memory.leapt[at] { return go_back(blocks, at, :dal_segno) }
  if memory.latest_leap is some(leap) and at < leap {
    if line.leap == :fine { return Exit.fine }
    if line.leap == :to_coda and memory.coda is some(coda) {
      return Exit.detour(Detour { reason: :to_coda, from: at, to: coda })
    }
  }

  next = next_line(blocks, at) else return Exit.end
  ahead = try endings[next]
  if not memory.closed[ahead.last] { return none }
  Exit.detour(Detour { reason: :second_ending, from: at, to: ahead.second })
}

fn run_from(blocks: [Block], endings: [Endings?], memory: Memory, first: Size) -> Run {
  for last in first..blocks.size {
    if exit_after(blocks, endings, memory, last) is some(exit) { return Run { first, last, exit } }
  }

  panic("the last line has an exit")
}

// The order is empty if the song has no lines.
pub fn order_of(blocks: [Block]) -> List<Run> {
  var first = blocks.find_where(block => block.is_music()) else return []
  endings = List.filled_by(blocks.size, at => endings_from(blocks, at))
  unused = List.filled(blocks.size, false)
  var memory = Memory { closed: unused, leapt: unused }, order = List<Run>()
  loop {
    run = run_from(blocks, endings, memory, first)
    order.push(run)
    :detour(detour) = run.exit else return order
    memory.note(blocks, detour)
    first = detour.to
  }
}

// Without one of these signs, nothing is passed over, so there's no need to follow the choir.
pub fn has_signs_to_skip_by(blocks: [Block]) -> Bool {
  blocks.any(
    block => block.kind is :music(line)
      and (line.starts_first_ending or line.starts_coda or line.leap is :to_coda | :fine)
  )
}
