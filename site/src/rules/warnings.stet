// Finds the signs that the choir never obeys, and the lines that it never sings.
import ./book { Block }
import ./endings { next_line }
import ./order { Run, has_signs_to_skip_by, order_of }

pub table Sign | label: Str {
  first_ending | "first ending"
  coda         | "coda"
  to_coda      | "To Coda"
  fine         | "Fine"
}

// These give the positions of blocks. Lyrics and notes don't break a run of unsung lines.
pub type Warning = unobeyed(sign: Sign, at: Size) | unsung(first: Size, last: Size)

fn bears(block: Block, sign: Sign) -> Bool {
  :music(line) = block.kind else return false
  match sign {
    :first_ending => line.starts_first_ending
    :coda => line.starts_coda
    :to_coda => line.leap == :to_coda
    :fine => line.leap == :fine
  }
}

// The block whose sign of this kind is obeyed as the run ends.
fn obeyed_after(blocks: [Block], run: Run, sign: Sign) -> Size? {
  if run.exit is :fine and sign == :fine { return run.last }
  :detour(detour) = run.exit else return none
  match (detour.reason, sign) {
    (:second_ending, :first_ending) => next_line(blocks, detour.from)
    (:to_coda, :coda) => detour.to
    (:to_coda, :to_coda) => detour.from
    else => none
  }
}

fn unobeyed_signs(blocks: [Block], order: [Run]) -> List<Warning> {
  var obeyed = Set<(Sign, Size)>()
  for run in order {
    for sign in Sign.all {
      if obeyed_after(blocks, run, sign) is some(at) { obeyed.add((sign, at)) }
    }
  }

  var warnings = List<Warning>()
  for at, block in blocks {
    for sign in Sign.all {
      if bears(block, sign) and not obeyed.has((sign, at)) { warnings.push(:unobeyed(sign, at)) }
    }
  }

  warnings
}

fn unsung_lines(blocks: [Block], order: [Run]) -> List<Warning> {
  var is_sung = List.filled(blocks.size, false)
  for run in order { is_sung[run.first..run.last + 1].fill(true) }

  var warnings = List<Warning>(), first: Size? = none
  for at, block in blocks {
    if is_sung[at] or not block.is_music() { continue }
    start = first else at
    if next_line(blocks, at) is some(next) and not is_sung[next] {
      first = start
    } else {
      warnings.push(:unsung(start, at))
      first = none
    }
  }

  warnings
}

pub fn warnings_in(blocks: [Block]) -> List<Warning> {
  if not has_signs_to_skip_by(blocks) { return [] }
  order = order_of(blocks)
  unobeyed_signs(blocks, order) + unsung_lines(blocks, order)
}
