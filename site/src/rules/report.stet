// What an editor needs to know about a finished layout: its turns, the repeats and jumps that need
// one, why a song is flagged, and its warnings.
import ./book { Block }
import ./detour { Detour }
import ./galley { is_turned_to, side_of }
import ./jumps { detours_in, is_detour_in }
import ./layout { Setting }
import ./lists { has_each_once }
import ./measure
import ./pricing { continues_passage }
import ./rustle { Point, is_amid_singing, point_before }
import ./warnings { Warning, warnings_in }

// A turn in the middle of a song, which reaches the left page `to_page` and the block `before`.
pub data Turn { key to_page: Size, before: Size, point: Point }

// A repeat that turns back, or a jump that turns ahead.
pub data DetourTurn { detour: Detour, from_page: Size, to_page: Size }

// A passage is the blocks in `from..to`, which marks and marked detours hold together.
pub type Misfit = too_tall(block: Size, height: Size) | too_long(from: Size, to: Size, height: Size)

pub data Report {
  turns: List<Turn>,
  detours: List<DetourTurn>,
  misfits: List<Misfit>,
  warnings: List<Warning>,
}

pub fn Turn.is_trouble(self) -> Bool { @point.verdict().is_trouble }

// Pages 2 and 3 are the first spread, and the title page is spread 0.
pub fn spread_of(page_number: Size) -> Size { page_number / 2 }

pub fn DetourTurn.leaves(self) -> Int {
  // Each leaf takes the singers two pages along, and they can then see the page that they want.
  spec left_page = @from_page
    - @from_page % 2
    + if @from_page < @to_page { 2 * result } else { -2 * result }
  claim @to_page == left_page or @to_page == left_page + 1

  (spread_of(@from_page) - spread_of(@to_page)).abs()
}

pub spec fn is_made(setting: Setting, turn: Turn) -> Bool {
  any page in setting.pages {
    page.number % 2 == 0
      and page.from > 0
      and turn.to_page == page.number
      and turn.before == page.from
      and turn.point == point_before(setting.song, page.from)
  }
}

// Every turn in the song is there, with the point that it falls at, and nothing else is.
fn turns_in(setting: Setting) -> List<Turn> {
  claim every turn: Turn { result.has(turn) == is_made(setting, turn) }
  claim has_each_once(result)

  reached = setting.pages.filter(page => is_turned_to(side_of(page.number), page.from))
  reached.map(page => Turn {
    to_page: page.number,
    before: page.from,
    point: point_before(setting.song, page.from),
  })
}

spec fn is_on_page(setting: Setting, block: Size, number: Size) -> Bool {
  any page in setting.pages { page.number == number and page.from <= block < page.to }
}

// Facing pages have an even number and then the odd one after it.
spec fn are_seen_together(one: Size, other: Size) -> Bool {
  one == other or (one % 2 == 0 and other == one + 1) or (other % 2 == 0 and one == other + 1)
}

fn pages_of(setting: Setting, detour: Detour) -> DetourTurn {
  require detour.from < setting.song.blocks.size and detour.to < setting.song.blocks.size
  claim result.detour == detour
  claim if detour.reason.is_jump {
    result.from_page <= result.to_page
  } else {
    result.to_page <= result.from_page
  }

  claim every number: Size {
    is_on_page(setting, detour.from, number) == (number == result.from_page)
  }

  claim every number: Size {
    is_on_page(setting, detour.to, number) == (number == result.to_page)
  }

  DetourTurn {
    detour,
    from_page: setting.page_of(detour.from),
    to_page: setting.page_of(detour.to),
  }
}

pub spec fn is_real(setting: Setting, turn: DetourTurn) -> Bool {
  is_detour_in(setting.song.blocks, turn.detour)
    and is_on_page(setting, turn.detour.from, turn.from_page)
    and is_on_page(setting, turn.detour.to, turn.to_page)
    and not are_seen_together(turn.to_page, turn.from_page)
}

// Every repeat and jump that needs a turn is listed with its exact pages, and nothing else is.
fn detour_turns_in(setting: Setting) -> List<DetourTurn> {
  claim every turn: DetourTurn { result.has(turn) == is_real(setting, turn) }
  claim has_each_once(result)

  placed = detours_in(setting.song.blocks).map(detour => pages_of(setting, detour))
  placed.filter(turn => turn.leaves() > 0)
}

// Whether no turn is allowed inside `from..to`, and one is at each end that isn't the song's own.
spec fn is_passage(blocks: [Block], from: Size, to: Size) -> Bool {
  from < to <= blocks.size
    and not continues_passage(blocks, from)
    and (every inside in from + 1..to { continues_passage(blocks, inside) })
    and (to == blocks.size or not continues_passage(blocks, to))
}

// A song is flagged for a block that's taller than a page, or for a passage that has a turn in it.
pub spec fn is_reason_to_flag(setting: Setting, misfit: Misfit) -> Bool {
  song = setting.song
  paper = setting.format.paper
  match misfit {
    :too_tall(block, height) => block < song.blocks.size
      and height == measure.room_taken(song, block, paper)
      and height > measure.room_on(paper)
    :too_long(from, to, height) => is_passage(song.blocks, from, to)
      and height
        == measure.heights_in(song, paper)[from..to].sum()
          + (to - from - 1) * setting.format.least_gap
      and any page in setting.pages { page.number % 2 == 0 and from < page.from < to }
  }
}

// The whole passage that the block at `at` continues.
fn passage_round(setting: Setting, heights: [Size], at: Size) -> Misfit {
  proved require at < heights.size == setting.song.blocks.size
    and continues_passage(setting.song.blocks, at)
  claim result is :too_long(start, end, height)
    and start < at < end
    and is_passage(setting.song.blocks, start, end)
    and height == heights[start..end].sum() + (end - start - 1) * setting.format.least_gap
  claim terminates

  var from = at, to = at
  while setting.continues_passage(from) {
    invariant every inside in from + 1..at + 1 { continues_passage(setting.song.blocks, inside) }

    from -= 1
  }

  while to < heights.size and setting.continues_passage(to) { to += 1 }

  :too_long(from, to, heights[from..to].sum() + (to - from - 1) * setting.format.least_gap)
}

fn misfits_in(setting: Setting, turns: [Turn]) -> List<Misfit> {
  proved require every turn: Turn { turns.has(turn) == is_made(setting, turn) }
  claim result.is_empty() == not setting.is_impossible()
  claim every misfit: Misfit { result.has(misfit) == is_reason_to_flag(setting, misfit) }
  claim has_each_once(result)

  if not setting.is_impossible() { return [] }
  heights = measure.heights_in(setting.song, setting.format.paper)
  var misfits = List<Misfit>()
  for block, height in heights {
    invariant every done in 0..block {
      if heights[done] > setting.galley.room { misfits.has(:too_tall(done, heights[done])) }
    }

    if setting.is_too_tall(block) { misfits.push(:too_tall(block, height)) }
  }

  spec too_tall = misfits
  for at, turn in turns {
    invariant every misfit in misfits { is_reason_to_flag(setting, misfit) }
    invariant every misfit in too_tall { misfits.has(misfit) }
    invariant every done in turns[..at] {
      if continues_passage(setting.song.blocks, done.before) {
        any misfit in misfits { misfit is :too_long(from, to, _) and from < done.before < to }
      }
    }

    prove is_made(setting, turn)
    if not setting.continues_passage(turn.before) { continue }
    passage = passage_round(setting, heights, turn.before)
    if not misfits.has(passage) { misfits.push(passage) }
  }

  prove every page in setting.pages {
    if page.number % 2 == 0 and continues_passage(setting.song.blocks, page.from) {
      any misfit in misfits { misfit is :too_long(from, to, _) and from < page.from < to }
    }
  } by {
    prove turns.has(Turn {
      to_page: page.number,
      before: page.from,
      point: point_before(setting.song, page.from),
    })
  }

  misfits
}

// Whether this block is ticked for a new page, and has another above it on its page.
spec fn is_giving_way(setting: Setting, at: Size) -> Bool {
  any page in setting.pages {
    page.from < at < page.to and setting.song.blocks[at].starts_page
  }
}

fn tick_warnings(setting: Setting) -> List<Warning> {
  claim every warning: Warning {
    result.has(warning) == (warning is :gives_way(at) and is_giving_way(setting, at))
  }

  claim has_each_once(result)

  var warnings = List<Warning>()
  for place, page in setting.pages {
    invariant every warning in warnings {
      warning is :gives_way(above) and place > 0 and above < setting.pages[place - 1].to
    }

    for at in page.from + 1..page.to {
      invariant every warning in warnings { warning is :gives_way(above) and above < at }

      if setting.song.blocks[at].starts_page { warnings.push(:gives_way(at)) }
    }
  }

  warnings
}

// Each of the report's lists has all that it should, once, and nothing else.
pub spec fn is_report_of(report: Report, setting: Setting) -> Bool {
  (every turn: Turn { report.turns.has(turn) == is_made(setting, turn) })
    and (every turn: DetourTurn { report.detours.has(turn) == is_real(setting, turn) })
    and (every misfit: Misfit {
      report.misfits.has(misfit) == is_reason_to_flag(setting, misfit)
    })
    and report.misfits.is_empty() == not setting.is_impossible()
    and report.warnings == warnings_in(setting.song.blocks) + tick_warnings(setting)
    and (every at: Size {
      report.warnings.has(:gives_way(at)) == is_giving_way(setting, at)
    })
    and has_each_once(report.turns)
    and has_each_once(report.detours)
    and has_each_once(report.misfits)
}

pub fn report_on(setting: Setting) -> Report {
  claim is_report_of(result, setting)

  // An editor is never told that nobody is singing in the middle of a song.
  claim every turn in result.turns {
    if turn.point.verdict() == :pause { not is_amid_singing(setting.song.blocks, turn.before) }
  }

  turns = turns_in(setting)
  Report {
    turns,
    detours: detour_turns_in(setting),
    misfits: misfits_in(setting, turns),
    warnings: warnings_in(setting.song.blocks) + tick_warnings(setting),
  }
}

// This holds of a flagged song too. The page is the only one with that block (Setting.page_of).
pub proof fn ticked_blocks_start_their_pages_or_are_warned_of(
  setting: Setting,
  report: Report,
  at: Size,
) {
  require is_report_of(report, setting) and at < setting.song.blocks.size

  spec is_at_top = any page in setting.pages {
    page.number == setting.page_of(at) and page.from == at and page.to > at
  }

  claim report.warnings.has(:gives_way(at))
    == (setting.song.blocks[at].starts_page and not is_at_top)
}

pub fn Report.awkward_turns(self) -> Size { @turns.count(turn => turn.is_trouble()) }

pub fn Report.problems(self) -> Int {
  @awkward_turns() + @detours.size + @misfits.size + @warnings.size
}
