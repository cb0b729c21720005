// Finds all of a song's warnings: the signs that the choir never obeys, the lines that it never
// sings, and the ticks that give way. Unlike a tip (tips.stet), each is counted and printed.
import ./book { Block }
import ./endings { is_next_line, next_line }
import ./layout { Setting }
import ./lists { has_each_once }
import ./order { Run, has_signs_to_skip_by, order_of }

pub table Sign | label: Str {
  first_ending | "first ending"
  coda         | "coda"
  to_coda      | "To Coda"
  fine         | "Fine"
}

// These give the positions of blocks. Lyrics and notes don't break a run of unsung lines.
pub type Warning =
  | unobeyed(sign: Sign, at: Size)
  | unsung(first: Size, last: Size)
  | gives_way(at: Size)

// Whether the block at `at` has this sign, and no run ends by obeying it.
spec fn is_idle(blocks: [Block], order: [Run], sign: Sign, at: Size) -> Bool {
  at < blocks.size and blocks[at].kind is :music(line) and match sign {
    :first_ending => line.starts_first_ending and not any run in order {
      run.exit is :detour(it) and it.reason is :second_ending and is_next_line(blocks, it.from, at)
    }
    :coda => line.starts_coda and not any run in order {
      run.exit is :detour(it) and it.reason is :to_coda and it.to == at
    }
    :to_coda => line.leap is :to_coda and not any run in order {
      run.exit is :detour(it) and it.reason is :to_coda and it.from == at
    }
    :fine => line.leap is :fine and not any run in order { run.exit is :fine and run.last == at }
  }
}

spec fn is_unsung_line(blocks: [Block], order: [Run], at: Size) -> Bool {
  at < blocks.size
    and blocks[at].kind is :music(_)
    and every run in order { not run.first <= at <= run.last }
}

spec fn is_unsung_run(blocks: [Block], order: [Run], first: Size, last: Size) -> Bool {
  first <= last
    and is_unsung_line(blocks, order, first)
    and is_unsung_line(blocks, order, last)
    and every at in first..last {
      if blocks[at].kind is :music(_) { is_unsung_line(blocks, order, at) }
    }
}

spec fn is_named_in(warnings: [Warning], line: Size) -> Bool {
  any warning in warnings { warning is :unsung(first, last) and first <= line <= last }
}

// Whether each warning names only unsung lines, and each unsung line is named.
spec fn tells_of_unsung_lines(warnings: [Warning], blocks: [Block], order: [Run]) -> Bool {
  (every warning in warnings {
    if warning is :unsung(first, last) { is_unsung_run(blocks, order, first, last) }
  })
    and every at in 0..blocks.size {
      if is_unsung_line(blocks, order, at) { is_named_in(warnings, at) }
    }
}

fn bears(block: Block, sign: Sign) -> Bool {
  :music(line) = block.kind else return false
  match sign {
    :first_ending => line.starts_first_ending
    :coda => line.starts_coda
    :to_coda => line.leap == :to_coda
    :fine => line.leap == :fine
  }
}

// The block whose sign of this kind is obeyed as the run ends.
fn obeyed_after(blocks: [Block], run: Run, sign: Sign) -> Size? {
  if run.exit is :fine and sign == :fine { return run.last }
  :detour(detour) = run.exit else return none
  match (detour.reason, sign) {
    (:second_ending, :first_ending) => next_line(blocks, detour.from)
    (:to_coda, :coda) => detour.to
    (:to_coda, :to_coda) => detour.from
    else => none
  }
}

fn signs_obeyed_in(blocks: [Block], order: [Run]) -> Set<(Sign, Size)> {
  claim every sign: Sign {
    every at: Size {
      result.has((sign, at)) == any run in order { obeyed_after(blocks, run, sign) == at }
    }
  }

  var obeyed = Set<(Sign, Size)>()
  for run in order {
    for sign in Sign.all {
      if obeyed_after(blocks, run, sign) is some(at) { obeyed.add((sign, at)) }
    }
  }

  obeyed
}

fn unobeyed_signs(blocks: [Block], order: [Run]) -> List<Warning> {
  claim every warning: Warning {
    result.has(warning) == (warning is :unobeyed(sign, at) and is_idle(blocks, order, sign, at))
  }

  obeyed = signs_obeyed_in(blocks, order)
  var warnings = List<Warning>()
  for at, block in blocks {
    invariant every warning: Warning {
      warnings.has(warning)
        == (warning is :unobeyed(sign, line) and line < at and is_idle(blocks, order, sign, line))
    }

    idle = Sign.all.filter(sign => bears(block, sign) and not obeyed.has((sign, at)))
    warnings.append(idle.map(sign => Warning.unobeyed(sign, at)))
  }

  warnings
}

fn blocks_sung_in(blocks: [Block], order: [Run]) -> List<Bool> {
  claim result.size == blocks.size
  claim every at, is_sung in result {
    is_sung == any run in order { run.first <= at <= run.last }
  }

  var is_sung = List.filled(blocks.size, false)
  for run in order { is_sung[run.first..run.last + 1].fill(true) }

  is_sung
}

fn unsung_lines(blocks: [Block], order: [Run]) -> List<Warning> {
  claim tells_of_unsung_lines(result, blocks, order)
  claim every warning in result { warning is :unsung(_, _) }

  is_sung = blocks_sung_in(blocks, order)
  var warnings = List<Warning>(), from: Size = 0
  while from < blocks.size {
    if blocks[from].is_music() and not is_sung[from] {
      var last = from
      while next_line(blocks, last) is some(next) and not is_sung[next] {
        invariant is_unsung_run(blocks, order, from, last)

        last = next
      }

      warnings.push(:unsung(from, last))
      from = last
    }

    from += 1
  }

  warnings
}

fn singing_warnings(blocks: [Block]) -> List<Warning> {
  if not has_signs_to_skip_by(blocks) { return [] }
  order = order_of(blocks)
  unobeyed_signs(blocks, order) + unsung_lines(blocks, order)
}

// Whether this block is ticked for a new page, and has another above it on its page.
pub spec fn is_giving_way(setting: Setting, at: Size) -> Bool {
  any page in setting.pages {
    page.from < at < page.to and setting.song.blocks[at].starts_page
  }
}

fn tick_warnings(setting: Setting) -> List<Warning> {
  claim every warning: Warning {
    result.has(warning) == (warning is :gives_way(at) and is_giving_way(setting, at))
  }

  claim has_each_once(result)

  var warnings = List<Warning>()
  for place, page in setting.pages {
    invariant every warning in warnings {
      warning is :gives_way(above) and place > 0 and above < setting.pages[place - 1].to
    }

    for at in page.from + 1..page.to {
      invariant every warning in warnings { warning is :gives_way(above) and above < at }

      if setting.song.blocks[at].starts_page { warnings.push(:gives_way(at)) }
    }
  }

  warnings
}

pub fn warnings_in(setting: Setting) -> List<Warning> {
  spec blocks = setting.song.blocks
  claim every sign: Sign {
    every at: Size {
      result.has(:unobeyed(sign, at)) == is_idle(blocks, order_of(blocks), sign, at)
    }
  }

  // No line drops out of the song without the editor being told.
  claim if order_of(blocks) returns sung { tells_of_unsung_lines(result, blocks, sung) }
  claim every at: Size { result.has(:gives_way(at)) == is_giving_way(setting, at) }

  // Those about ticks come last, and once each.
  claim every later in 0..result.size {
    every earlier in 0..later {
      if result[earlier] is :gives_way(one) { result[later] is :gives_way(other) and other != one }
    }
  }

  singing_warnings(setting.song.blocks) + tick_warnings(setting)
}
