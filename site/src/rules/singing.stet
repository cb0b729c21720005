// The rules of the singing order, as they're stated. order.stet is proved to follow them. In each,
// `sung` is the part of the order that has been sung so far.
import ./book { Block }
import ./endings { Endings, are_endings, is_next_line }
import ./order { Exit, Run }
import ./repeats { is_called_for }

pub spec fn has_closed(sung: [Run], line: Size) -> Bool {
  any run in sung {
    run.exit is :detour(it) and it.reason is :repeat and it.from == line
  }
}

pub spec fn has_leapt(sung: [Run], line: Size) -> Bool {
  any run in sung {
    run.exit is :detour(it) and it.reason is :da_capo | :dal_segno and it.from == line
  }
}

// The line of the latest D.C. or D.S. that was taken.
pub spec fn latest_leap(sung: [Run]) -> Size? {
  run = try sung.last()
  if run.exit is :detour(it) and it.reason is :da_capo | :dal_segno { return it.from }
  latest_leap(sung[..sung.size - 1])
}

pub spec fn is_first_coda_below(blocks: [Block], leap: Size, coda: Size) -> Bool {
  leap < coda < blocks.size
    and (blocks[coda].kind is :music(line) and line.starts_coda)
    and every at in leap + 1..coda { not (blocks[at].kind is :music(it) and it.starts_coda) }
}

// Whether the rule for this exit applies after the block at `at`.
pub spec fn applies(blocks: [Block], sung: [Run], at: Size, exit: Exit) -> Bool {
  if at >= blocks.size { return false }
  :music(line) = blocks[at].kind else return false
  match exit {
    :fine => line.leap is :fine and latest_leap(sung) is some(leap) and leap > at
    :end => every below in at + 1..blocks.size { blocks[below].kind is not :music(_) }
    :detour(detour) => detour.from == at and match detour.reason {
      :repeat => is_called_for(blocks, detour) and not has_closed(sung, at)
      :da_capo | :dal_segno => is_called_for(blocks, detour) and not has_leapt(sung, at)
      :to_coda => line.leap is :to_coda
        and latest_leap(sung) is some(leap)
        and leap > at
        and is_first_coda_below(blocks, leap, detour.to)
      :second_ending => any endings: Endings {
        are_endings(blocks, endings)
          and is_next_line(blocks, at, endings.first)
          and has_closed(sung, endings.last)
          and detour.to == endings.second
      }
      :verse => false
    }
  }
}

spec fn rank(exit: Exit) -> Int {
  match exit {
    :detour(detour) => match detour.reason {
      :repeat => 1
      :da_capo | :dal_segno => 2
      :to_coda => 3
      :second_ending | :verse => 4
    }
    :fine => 3
    :end => 5
  }
}

pub spec fn is_sung_past(blocks: [Block], sung: [Run], at: Size) -> Bool {
  every exit: Exit { not applies(blocks, sung, at, exit) }
}

// The first rule that applies is obeyed.
pub spec fn is_obeyed(blocks: [Block], sung: [Run], at: Size, exit: Exit) -> Bool {
  applies(blocks, sung, at, exit) and every other: Exit {
    if applies(blocks, sung, at, other) { rank(exit) <= rank(other) }
  }
}

// A run goes on until a rule applies.
pub spec fn is_next_run(blocks: [Block], sung: [Run], run: Run) -> Bool {
  opaque

  is_obeyed(blocks, sung, run.last, run.exit)
    and every at in run.first..run.last { is_sung_past(blocks, sung, at) }
}

// The choir starts at the first line, and then goes on from wherever each run sends it.
pub spec fn goes_on_at(blocks: [Block], sung: [Run], line: Size) -> Bool {
  if sung.is_empty() {
    line < blocks.size
      and blocks[line].kind is :music(_)
      and every above in 0..line { blocks[above].kind is not :music(_) }
  } else {
    sung[sung.size - 1].exit is :detour(detour) and detour.to == line
  }
}

pub spec fn is_start_of_order(blocks: [Block], sung: [Run]) -> Bool {
  every at, run in sung {
    goes_on_at(blocks, sung[..at], run.first) and is_next_run(blocks, sung[..at], run)
  }
}

// An order only stops where the choir has nowhere to go.
pub spec fn is_order_of(blocks: [Block], order: [Run]) -> Bool {
  is_start_of_order(blocks, order) and every line: Size { not goes_on_at(blocks, order, line) }
}
