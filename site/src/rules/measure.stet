// How much room things take on a page, in millimeters.
import ./book { Block, Paper, Song }
import ./lettering

pub const top_margin = 16
pub const bottom_margin = 18
pub const side_margin = 16

// A song's title stays with its first block, and counts as part of that block's height.
pub const heading_height = 20

// `indent` is on both sides of the text, and `padding` is above and below it.
pub table Style | font_tenths: Int | row_height: Int | indent: Int | padding: Int {
  verse         | 46               | 6               | 14          | 1
  note          | 38               | 5               | 5           | 2
}

pub fn room_on(paper: Paper) -> Int { paper.height - top_margin - bottom_margin }
pub fn width_on(paper: Paper) -> Int { paper.width - 2 * side_margin }

pub fn Style.rows(self, text: Str, paper: Paper) -> List<Text> {
  lettering.wrap(text, (width_on(paper) - 2 * @indent) * 1000 / @font_tenths)
}

fn Style.height(self, text: Str, paper: Paper) -> Size {
  @rows(text, paper).size * @row_height + 2 * @padding
}

pub fn height_of(block: Block, paper: Paper) -> Size {
  // Text has room for each of the rows that are drawn, and for its padding.
  claim result == match block.kind {
    :music(line) => line.height
    :verse(_) =>
      Style.verse.rows(block.text, paper).size * Style.verse.row_height + 2 * Style.verse.padding
    :note =>
      Style.note.rows(block.text, paper).size * Style.note.row_height + 2 * Style.note.padding
  }

  match block.kind {
    :music(line) => line.height
    :verse(_) => Style.verse.height(block.text, paper)
    :note => Style.note.height(block.text, paper)
  }
}

// The room that a block takes as it's drawn, with the song's heading if it's the first.
pub spec fn room_taken(song: Song, at: Size, paper: Paper) -> Int {
  height_of(song.blocks[at], paper) + if at == 0 { heading_height } else { 0 }
}

pub fn heights_in(song: Song, paper: Paper) -> List<Size> {
  claim result.size == song.blocks.size
  claim every at, height in result { height == room_taken(song, at, paper) }

  var heights = song.blocks.map(block => height_of(block, paper))
  heights[0] += heading_height
  heights
}
