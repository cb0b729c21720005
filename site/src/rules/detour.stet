// A detour is any place where the singers leave the order that the blocks are printed in.
import ./book { Block }

pub table Reason | label: Str      | is_jump: Bool {
  repeat         | "Repeat"        | false
  da_capo        | "Da capo"       | false
  dal_segno      | "Dal segno"     | false
  verse          | "Lyrics"        | false
  second_ending  | "Second ending" | true
  to_coda        | "To Coda"       | true
}

// The singers go from the block at `from` to the one at `to`. A jump goes ahead, and a repeat goes
// back, perhaps to the same block.
pub data Detour { reason: Reason, from: Size, to: Size } where (from < to) == reason.is_jump

// Whether a turn just before this block would hide one end of the detour from the other.
pub fn Detour.is_cut_at(self, block: Size) -> Bool { @to < block <= @from or @from < block <= @to }

// A no-turn mark on a line forbids a detour from it to turn. One on lyrics or a note doesn't.
pub fn forbids_turning_from(block: Block) -> Bool { block.forbids_turn and block.is_music() }
