// Finds the repeats and jumps that a layout puts out of view, with their pages.
import ./detour { Detour }
import ./galley { spread_of }
import ./jumps { detours_in, is_detour_in }
import ./layout { Setting }
import ./lists { has_each_once }

// A repeat that turns back, or a jump that turns ahead.
pub data DetourTurn { detour: Detour, from_page: Size, to_page: Size }

pub fn DetourTurn.leaves(self) -> Int {
  // Each leaf takes the singers two pages along, and they can then see the page that they want.
  spec left_page = @from_page
    - @from_page % 2
    + if @from_page < @to_page { 2 * result } else { -2 * result }
  claim @to_page == left_page or @to_page == left_page + 1

  (spread_of(@from_page) - spread_of(@to_page)).abs()
}

spec fn is_on_page(setting: Setting, block: Size, number: Size) -> Bool {
  any page in setting.pages { page.number == number and page.from <= block < page.to }
}

// Facing pages have an even number and then the odd one after it.
spec fn are_seen_together(one: Size, other: Size) -> Bool {
  one == other or (one % 2 == 0 and other == one + 1) or (other % 2 == 0 and one == other + 1)
}

fn pages_of(setting: Setting, detour: Detour) -> DetourTurn {
  require detour.from < setting.song.blocks.size and detour.to < setting.song.blocks.size
  claim result.detour == detour
  claim if detour.reason.is_jump {
    result.from_page <= result.to_page
  } else {
    result.to_page <= result.from_page
  }

  claim every number: Size {
    is_on_page(setting, detour.from, number) == (number == result.from_page)
  }

  claim every number: Size {
    is_on_page(setting, detour.to, number) == (number == result.to_page)
  }

  DetourTurn {
    detour,
    from_page: setting.page_of(detour.from),
    to_page: setting.page_of(detour.to),
  }
}

pub spec fn is_real(setting: Setting, turn: DetourTurn) -> Bool {
  is_detour_in(setting.song.blocks, turn.detour)
    and is_on_page(setting, turn.detour.from, turn.from_page)
    and is_on_page(setting, turn.detour.to, turn.to_page)
    and not are_seen_together(turn.to_page, turn.from_page)
}

// Every repeat and jump that needs a turn is listed with its exact pages, and nothing else is.
pub fn detour_turns_in(setting: Setting) -> List<DetourTurn> {
  claim every turn: DetourTurn { result.has(turn) == is_real(setting, turn) }
  claim has_each_once(result)

  placed = detours_in(setting.song.blocks).map(detour => pages_of(setting, detour))
  placed.filter(turn => turn.leaves() > 0)
}
