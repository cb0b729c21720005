// Reads a song's repeat signs, to find every place where the singers have to look back.
import ./book { Block, Kind }
import ./detour { Detour, Reason }
import ./lists { has_each_once }

// A song's last block has no turn after it to forbid, unless it's a line that sends the choir back.
pub fn can_be_marked(blocks: [Block], at: Size) -> Bool {
  at + 1 < blocks.size
    or (blocks[at].kind is :music(line)
      and (line.closes_repeat or line.leap is :da_capo | :dal_segno))
}

fn sends_back(block: Block, reason: Reason) -> Bool {
  claim result == has_sign_to_leave_by(block.kind, reason)

  match block.kind {
    :music(line) => match reason {
      :repeat => line.closes_repeat
      :da_capo => line.leap == :da_capo
      :dal_segno => line.leap == :dal_segno
      :verse | :second_ending | :to_coda => false
    }
    :verse(needs_music) => needs_music and reason == :verse
    :note => false
  }
}

// Whether a block has the sign that such a repeat goes back to.
pub fn has_sign(block: Block, reason: Reason) -> Bool {
  claim result == has_sign_to_land_on(block.kind, reason)

  :music(line) = block.kind else return false
  (reason == :repeat and line.opens_repeat) or (reason == :dal_segno and line.has_segno)
}

// The claims read the signs for themselves, so a mistake in the code above can't change them too.
spec fn has_sign_to_leave_by(kind: Kind, reason: Reason) -> Bool {
  match reason {
    :repeat => kind is :music(line) and line.closes_repeat
    :da_capo => kind is :music(line) and line.leap is :da_capo
    :dal_segno => kind is :music(line) and line.leap is :dal_segno
    :verse => kind is :verse(true)
    :second_ending | :to_coda => false
  }
}

spec fn has_sign_to_land_on(kind: Kind, reason: Reason) -> Bool {
  match reason {
    :repeat => kind is :music(line) and line.opens_repeat
    :dal_segno => kind is :music(line) and line.has_segno
    :da_capo | :verse | :second_ending | :to_coda => false
  }
}

// A repeat goes to the nearest sign for it. If there's none, it goes to the first line of music.
pub spec fn is_called_for(blocks: [Block], repeat: Detour) -> Bool {
  repeat.from < blocks.size
    and has_sign_to_leave_by(blocks[repeat.from].kind, repeat.reason)
    and blocks[repeat.to].kind is :music(_)
    and (every at in repeat.to + 1..repeat.from + 1 {
      not has_sign_to_land_on(blocks[at].kind, repeat.reason)
    })
    and (has_sign_to_land_on(blocks[repeat.to].kind, repeat.reason)
      or every at in 0..repeat.to { blocks[at].kind is not :music(_) })
}

pub fn repeat_from(blocks: [Block], from: Size, reason: Reason) -> Detour? {
  require from < blocks.size
  claim every repeat: Detour {
    (result == repeat)
      == (repeat.from == from and repeat.reason == reason and is_called_for(blocks, repeat))
  }

  if not sends_back(blocks[from], reason) { return none }
  sung = blocks[..from + 1]
  if sung.find_last_where(block => has_sign(block, reason)) is some(to) {
    return Detour { reason, from, to }
  }

  Detour { reason, from, to: try sung.find_where(block => block.is_music()) }
}

fn repeats_from(blocks: [Block], from: Size) -> List<Detour> {
  require from < blocks.size
  claim every repeat: Detour {
    result.has(repeat) == (repeat.from == from and is_called_for(blocks, repeat))
  }

  claim has_each_once(result)

  Reason.all.filter_map(reason => repeat_from(blocks, from, reason))
}

pub fn repeats_in(blocks: [Block]) -> List<Detour> {
  claim every repeat: Detour { result.has(repeat) == is_called_for(blocks, repeat) }
  claim has_each_once(result)

  // No repeat sign, D.C. or D.S. is passed over, even if it has no sign to go back to.
  claim every at, block in blocks {
    if block.kind is :music(line) and (line.closes_repeat or line.leap is :da_capo | :dal_segno) {
      any repeat in result { repeat.from == at }
    }
  }

  var repeats = List<Detour>()
  for from in 0..blocks.size { repeats.append(repeats_from(blocks, from)) }

  repeats
}
