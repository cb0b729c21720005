// Follows the choir through a song's signs, to find the order that its lines are sung in.
import ./book { Block }
import ./detour { Detour, Reason }
import ./endings { Endings, are_endings, endings_from, next_line }
import ./repeats { repeat_from }
import ./singing {
  goes_on_at, has_closed, has_leapt, is_first_coda_below, is_next_run, is_obeyed, is_order_of,
  is_start_of_order, is_sung_past, latest_leap,
}

// Why the choir doesn't sing on after a line. At the `end`, there's no line below.
pub type Exit = detour(Detour) | fine | end

// The lines from the block at `first` to the one at `last` are sung straight through.
pub data Run { first: Size, last: Size, exit: Exit } where first <= last

// What the choir remembers: for each block, whether its closing sign and its D.C. or D.S. have been
// used, and then the latest of those leaps and the first coda below it.
data Memory { closed: List<Bool>, leapt: List<Bool>, latest_leap: Size? = none, coda: Size? = none }

spec fn is_sound_for(memory: Memory, blocks: [Block]) -> Bool {
  memory.closed.size == blocks.size
    and memory.leapt.size == blocks.size
    and if memory.latest_leap is some(leap) and memory.coda is some(coda) { leap < coda }
}

spec fn remembers(memory: Memory, blocks: [Block], sung: [Run]) -> Bool {
  is_sound_for(memory, blocks)
    and (every at in 0..blocks.size {
      memory.closed[at] == has_closed(sung, at) and memory.leapt[at] == has_leapt(sung, at)
    })
    and memory.latest_leap == latest_leap(sung)
    and if memory.latest_leap is some(leap) {
      every coda: Size {
        (memory.coda == coda) == is_first_coda_below(blocks, leap, coda)
      }
    }
}

spec fn has_endings_of(found: [Endings?], blocks: [Block]) -> Bool {
  found.size == blocks.size and every first in 0..blocks.size {
    every endings: Endings {
      (found[first] == endings) == (endings.first == first and are_endings(blocks, endings))
    }
  }
}

fn Memory.note(edit self, blocks: [Block], detour: Detour) {
  if detour.reason == :repeat { @closed[detour.from] = true }
  if detour.reason is :da_capo | :dal_segno {
    @leapt[detour.from] = true
    @latest_leap = detour.from
    @coda = coda_below(blocks, detour.from)
  }
}

fn coda_below(blocks: [Block], leap: Size) -> Size? {
  claim every coda: Size { (result == coda) == is_first_coda_below(blocks, leap, coda) }

  for at in leap + 1..blocks.size {
    if blocks[at].kind is :music(line) and line.starts_coda { return at }
  }

  none
}

fn go_back(blocks: [Block], from: Size, reason: Reason) -> Exit {
  :detour(repeat_from(blocks, from, reason) else panic("at worst, it goes to the first line"))
}

// This is none if the choir sings on. `endings` has those that start at each block.
fn exit_after(blocks: [Block], endings: [Endings?], memory: Memory, at: Size) -> Exit? {
  proved require at < blocks.size
    and has_endings_of(endings, blocks)
    and is_sound_for(memory, blocks)
  claim never panics
  claim if result is none and blocks[at].is_music() {
    any below in at + 1..blocks.size { blocks[below].is_music() }
  }

  claim every sung: List<Run> {
    if remembers(memory, blocks, sung) {
      if result is some(exit) {
        is_obeyed(blocks, sung, at, exit)
      } else {
        is_sung_past(blocks, sung, at)
      }
    }
  }

  :music(line) = blocks[at].kind else return none
  if line.closes_repeat and not memory.closed[at] { return go_back(blocks, at, :repeat) }
  if line.leap == :da_capo and not memory.leapt[at] { return go_back(blocks, at, :da_capo) }
  if line.leap == :dal_segno and not memory.leapt[at] { return go_back(blocks, at, :dal_segno) }
  if memory.latest_leap is some(leap) and at < leap {
    if line.leap == :fine { return Exit.fine }
    if line.leap == :to_coda and memory.coda is some(coda) {
      return Exit.detour(Detour { reason: :to_coda, from: at, to: coda })
    }
  }

  next = next_line(blocks, at) else return Exit.end
  ahead = try endings[next]
  if not memory.closed[ahead.last] { return none }
  Exit.detour(Detour { reason: :second_ending, from: at, to: ahead.second })
}

fn run_from(blocks: [Block], endings: [Endings?], memory: Memory, first: Size) -> Run {
  proved require is_sound_for(memory, blocks)
    and has_endings_of(endings, blocks)
    and first < blocks.size
    and blocks[first].is_music()
  claim never panics
  claim result.first == first
  claim every sung: List<Run> {
    if remembers(memory, blocks, sung) { is_next_run(blocks, sung, result) }
  }

  for last in first..blocks.size {
    invariant any line in last..blocks.size { blocks[line].is_music() }

    if exit_after(blocks, endings, memory, last) is some(exit) { return Run { first, last, exit } }
  }

  panic("the last line has an exit")
}

// The order is empty if the song has no lines.
pub fn order_of(blocks: [Block]) -> List<Run> {
  claim is_order_of(blocks, result)

  // Repeats, a D.C. and a D.S. never cost a song any of its lines.
  claim every line in 0..blocks.size {
    if blocks[line].kind is :music(_) and not has_signs_to_skip_by(blocks) {
      any run in result { run.first <= line <= run.last }
    }
  } by {
    plain_songs_sing_every_line(blocks, result, line)
  }

  claim terminates
  claim never panics

  var first = blocks.find_where(block => block.is_music()) else return []
  endings = List.filled_by(blocks.size, at => endings_from(blocks, at))
  unused = List.filled(blocks.size, false)
  var memory = Memory { closed: unused, leapt: unused }, order = List<Run>()
  loop {
    invariant is_start_of_order(blocks, order) and goes_on_at(blocks, order, first)
    invariant remembers(memory, blocks, order)

    // Going back uses up a sign, and a jump only goes ahead.
    decreases (memory.closed.count_of(false) + memory.leapt.count_of(false), blocks.size - first)

    run = run_from(blocks, endings, memory, first)
    order.push(run)
    :detour(detour) = run.exit else return order
    memory.note(blocks, detour)
    first = detour.to
  }
}

// Without one of these signs, nothing is passed over, so there's no need to follow the choir.
pub fn has_signs_to_skip_by(blocks: [Block]) -> Bool {
  blocks.any(
    block => block.kind is :music(line)
      and (line.starts_first_ending or line.starts_coda or line.leap is :to_coda | :fine)
  )
}

proof fn plain_songs_sing_every_line(blocks: [Block], order: [Run], line: Size) {
  require is_order_of(blocks, order) and not has_signs_to_skip_by(blocks)
  require line < blocks.size and blocks[line].kind is :music(_)
  claim any run in order { run.first <= line <= run.last }

  // It's in the first run that gets as far.
  prove not order.is_empty() by {
    if blocks.find_where(block => block.is_music()) is some(first) {
      prove goes_on_at(blocks, [], first)
    }
  }

  spec final = order[order.size - 1]
  prove is_obeyed(blocks, order[..order.size - 1], final.last, final.exit)
  if final.exit is :detour(detour) { prove goes_on_at(blocks, order, detour.to) }
  prove line <= final.last
  if order.find_where(run => line <= run.last) is some(at) {
    prove goes_on_at(blocks, order[..at], order[at].first)
    if at > 0 {
      prove is_obeyed(blocks, order[..at - 1], order[at - 1].last, order[at - 1].exit)
    }

    prove order[at].first <= line
  }
}
