// A detour is any place where the singers leave the order that the blocks are printed in.
import ./book { Block }

pub table Reason | label: Str {
  repeat         | "Repeat"
  da_capo        | "Da capo"
  dal_segno      | "Dal segno"
  verse          | "Lyrics"
}

// The singers go from the block at `from` back to the one at `to`, which may be the same.
pub data Detour { reason: Reason, from: Size, to: Size } where to <= from

// Whether a turn just before this block would hide one end of the detour from the other.
pub fn Detour.is_cut_at(self, block: Size) -> Bool { @to < block <= @from }

// A no-turn mark on a line forbids a detour from it to turn. One on lyrics or a note doesn't.
pub fn forbids_turning_from(block: Block) -> Bool { block.forbids_turn and block.is_music() }
