// Spreads one page's blocks down that page.
import ./galley { Galley, Page, ideal_gap }
import ./layout { Setting }
import ./measure { bottom_margin, heading_height, height_of, top_margin }

// Beyond this, the lines would no longer read as one piece, so the rest of the page stays empty.
const widest_gap = 18

// A song's last page isn't stretched.
pub fn gap_on(galley: Galley, page: Page) -> Int {
  require page.from <= page.to <= galley.slugs.size
  spec gaps = page.to - page.from - 1
  spec height = galley.height(page.from, page.to)
  claim result >= galley.least_gap
  claim if gaps >= 0 and height + gaps * galley.least_gap <= galley.room {
    height + gaps * result <= galley.room
  }

  widest = if page.to == galley.slugs.size { ideal_gap } else { widest_gap }
  filling = (galley.room - galley.height(page.from, page.to)) / max(page.to - page.from - 1, 1)
  max(min(filling, widest), galley.least_gap)
}

// How far each of the page's blocks is below the top margin. They're in order and apart, and all of
// them end above the bottom margin, unless there's just one that's taller than the page.
pub fn tops_on(galley: Galley, page: Page) -> List<Int> {
  require galley.can_hold(:right, page.from, page.to)
  spec last = result.size - 1
  claim result.size == page.to - page.from
  claim if last >= 0 { result[0] == 0 }
  claim every at in 1..result.size {
    result[at] >= result[at - 1] + galley.slugs[page.from + at - 1].height + galley.least_gap
  }

  claim if last > 0 {
    result[last] + galley.slugs[page.to - 1].height <= galley.room
  }

  gap = gap_on(galley, page)
  List.filled_by(page.to - page.from, at => galley.height(page.from, page.from + at) + at * gap)
}

// Where the block at position `at` is drawn. `top` is from the paper's edge, and is below any
// heading.
pub data Frame { at: Size, top: Int, height: Size }

// The proof draws these as they are, so what's claimed here is true of the printed page.
pub fn frames_on(setting: Setting, page: Page) -> List<Frame> {
  require setting.galley.can_hold(:right, page.from, page.to)
  spec format = setting.format
  claim result.size == page.to - page.from
  claim every place, frame in result {
    frame.at == page.from + place
      and frame.height == height_of(setting.song.blocks[frame.at], format.paper)
  }

  // Nothing is drawn over the top margin, the heading or the block above it.
  claim every frame in result {
    frame.top >= top_margin + if page.from == 0 { heading_height } else { 0 }
  }

  claim every place in 1..result.size {
    result[place].top >= result[place - 1].top + result[place - 1].height + format.least_gap
  }

  // A block that starts a page is drawn at the very top, or just under the heading.
  claim every frame in result {
    if frame.at == page.from {
      frame.top == top_margin + if frame.at == 0 { heading_height } else { 0 }
    }
  }

  // A block only runs over the bottom margin if it's alone on its page, and its song is flagged.
  claim every frame in result {
    frame.top + frame.height <= format.paper.height - bottom_margin
      or (result.size == 1 and setting.is_impossible())
  }

  tops = tops_on(setting.galley, page)
  List.filled_by(tops.size, place => {
    at = page.from + place
    Frame {
      at,
      top: top_margin + tops[place] + if at == 0 { heading_height } else { 0 },
      height: height_of(setting.song.blocks[at], setting.format.paper),
    }
  })
}
