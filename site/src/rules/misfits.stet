// Finds the reasons why a song is flagged as impossible to fit.
import ./book { Block }
import ./forward_turns { Turn, is_made }
import ./layout { Setting }
import ./lists { has_each_once }
import ./measure
import ./pricing { continues_passage }
import ./rustle { point_before }

// A passage is the blocks in `from..to`, which marks and marked detours hold together.
pub type Misfit = too_tall(block: Size, height: Size) | too_long(from: Size, to: Size, height: Size)

// Whether no turn is allowed inside `from..to`, and one is at each end that isn't the song's own.
spec fn is_passage(blocks: [Block], from: Size, to: Size) -> Bool {
  from < to <= blocks.size
    and not continues_passage(blocks, from)
    and (every inside in from + 1..to { continues_passage(blocks, inside) })
    and (to == blocks.size or not continues_passage(blocks, to))
}

// A song is flagged for a block that's taller than a page, or for a passage that has a turn in it.
pub spec fn is_reason_to_flag(setting: Setting, misfit: Misfit) -> Bool {
  song = setting.song
  paper = setting.format.paper
  match misfit {
    :too_tall(block, height) => block < song.blocks.size
      and height == measure.room_taken(song, block, paper)
      and height > measure.room_on(paper)
    :too_long(from, to, height) => is_passage(song.blocks, from, to)
      and height
        == measure.heights_in(song, paper)[from..to].sum()
          + (to - from - 1) * setting.format.least_gap
      and any page in setting.pages { page.number % 2 == 0 and from < page.from < to }
  }
}

// The whole passage that the block at `at` continues.
fn passage_round(setting: Setting, heights: [Size], at: Size) -> Misfit {
  proved require at < heights.size == setting.song.blocks.size
    and continues_passage(setting.song.blocks, at)
  claim result is :too_long(start, end, height)
    and start < at < end
    and is_passage(setting.song.blocks, start, end)
    and height == heights[start..end].sum() + (end - start - 1) * setting.format.least_gap
  claim terminates

  var from = at, to = at
  while setting.continues_passage(from) {
    invariant every inside in from + 1..at + 1 { continues_passage(setting.song.blocks, inside) }

    from -= 1
  }

  while to < heights.size and setting.continues_passage(to) { to += 1 }

  :too_long(from, to, heights[from..to].sum() + (to - from - 1) * setting.format.least_gap)
}

pub fn misfits_in(setting: Setting, turns: [Turn]) -> List<Misfit> {
  proved require every turn: Turn { turns.has(turn) == is_made(setting, turn) }
  claim result.is_empty() == not setting.is_impossible()
  claim every misfit: Misfit { result.has(misfit) == is_reason_to_flag(setting, misfit) }
  claim has_each_once(result)

  if not setting.is_impossible() { return [] }
  heights = measure.heights_in(setting.song, setting.format.paper)
  var misfits = List<Misfit>()
  for block, height in heights {
    invariant every done in 0..block {
      if heights[done] > setting.galley.room { misfits.has(:too_tall(done, heights[done])) }
    }

    if setting.is_too_tall(block) { misfits.push(:too_tall(block, height)) }
  }

  spec too_tall = misfits
  for at, turn in turns {
    invariant every misfit in misfits { is_reason_to_flag(setting, misfit) }
    invariant every misfit in too_tall { misfits.has(misfit) }
    invariant every done in turns[..at] {
      if continues_passage(setting.song.blocks, done.before) {
        any misfit in misfits { misfit is :too_long(from, to, _) and from < done.before < to }
      }
    }

    prove is_made(setting, turn)
    if not setting.continues_passage(turn.before) { continue }
    passage = passage_round(setting, heights, turn.before)
    if not misfits.has(passage) { misfits.push(passage) }
  }

  prove every page in setting.pages {
    if page.number % 2 == 0 and continues_passage(setting.song.blocks, page.from) {
      any misfit in misfits { misfit is :too_long(from, to, _) and from < page.from < to }
    }
  } by {
    prove turns.has(Turn {
      to_page: page.number,
      before: page.from,
      point: point_before(setting.song, page.from),
    })
  }

  misfits
}
