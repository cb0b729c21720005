// Picks the jumps out of a song's singing order, and gathers them with its repeats.
import ./book { Block }
import ./detour { Detour }
import ./lists { has_each_once }
import ./order { has_signs_to_skip_by, order_of }
import ./repeats { is_called_for, repeats_in }

// A jump only counts if it's sung, but a repeat counts even among lines that never are.
pub spec fn is_detour_in(blocks: [Block], detour: Detour) -> Bool {
  opaque

  claim if result {
    detour.from < blocks.size
      and detour.to < blocks.size
      and blocks[min(detour.from, detour.to)].kind is :music(_)
  }

  if detour.reason.is_jump {
    any run in order_of(blocks) { run.exit == :detour(detour) }
  } else {
    is_called_for(blocks, detour)
  }
}

// Each is there once, in the order that they're first sung.
fn jumps_in(blocks: [Block]) -> List<Detour> {
  claim every jump: Detour {
    result.has(jump) == (jump.reason.is_jump and is_detour_in(blocks, jump))
  }

  claim has_each_once(result)

  if not has_signs_to_skip_by(blocks) { return [] }
  var jumps = List<Detour>()
  for run in order_of(blocks) {
    if run.exit is :detour(jump) and jump.reason.is_jump and not jumps.has(jump) {
      jumps.push(jump)
    }
  }

  jumps
}

pub fn detours_in(blocks: [Block]) -> List<Detour> {
  claim every detour: Detour { result.has(detour) == is_detour_in(blocks, detour) }
  claim has_each_once(result)

  repeats_in(blocks) + jumps_in(blocks)
}
