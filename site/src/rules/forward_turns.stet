// Finds the turns that a layout puts in the middle of a song.
import ./galley { is_turned_to, side_of }
import ./layout { Setting }
import ./lists { has_each_once }
import ./rustle { Point, point_before }

// A turn in the middle of a song, which reaches the left page `to_page` and the block `before`.
pub data Turn { key to_page: Size, before: Size, point: Point }

pub fn Turn.is_trouble(self) -> Bool { @point.verdict().is_trouble }

pub spec fn is_made(setting: Setting, turn: Turn) -> Bool {
  any page in setting.pages {
    page.number % 2 == 0
      and page.from > 0
      and turn.to_page == page.number
      and turn.before == page.from
      and turn.point == point_before(setting.song, page.from)
  }
}

// Every turn in the song is there, with the point that it falls at, and nothing else is.
pub fn turns_in(setting: Setting) -> List<Turn> {
  claim every turn: Turn { result.has(turn) == is_made(setting, turn) }
  claim has_each_once(result)

  reached = setting.pages.filter(page => is_turned_to(side_of(page.number), page.from))
  reached.map(page => Turn {
    to_page: page.number,
    before: page.from,
    point: point_before(setting.song, page.from),
  })
}
