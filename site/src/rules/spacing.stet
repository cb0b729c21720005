// Spreads one page's blocks down that page.
import ./galley { Galley, Page, ideal_gap }

// Beyond this, the lines would no longer read as one piece, so the rest of the page stays empty.
const widest_gap = 18

// A song's last page isn't stretched.
pub fn gap_on(galley: Galley, page: Page) -> Int {
  require page.from <= page.to <= galley.slugs.size
  spec gaps = page.to - page.from - 1
  spec height = galley.height(page.from, page.to)
  claim result >= galley.least_gap
  claim if gaps >= 0 and height + gaps * galley.least_gap <= galley.room {
    height + gaps * result <= galley.room
  }

  widest = if page.to == galley.slugs.size { ideal_gap } else { widest_gap }
  filling = (galley.room - galley.height(page.from, page.to)) / max(page.to - page.from - 1, 1)
  max(min(filling, widest), galley.least_gap)
}

// How far each of the page's blocks is below the top margin. They're in order and apart, and all of
// them end above the bottom margin, unless there's just one that's taller than the page.
pub fn tops_on(galley: Galley, page: Page) -> List<Int> {
  require galley.can_hold(:right, page.from, page.to)
  spec last = result.size - 1
  claim result.size == page.to - page.from
  claim if last >= 0 { result[0] == 0 }
  claim every at in 1..result.size {
    result[at] >= result[at - 1] + galley.slugs[page.from + at - 1].height + galley.least_gap
  }

  claim if last > 0 {
    result[last] + galley.slugs[page.to - 1].height <= galley.room
  }

  gap = gap_on(galley, page)
  List.filled_by(page.to - page.from, at => galley.height(page.from, page.from + at) + at * gap)
}
