// Draws songs of nine blocks, with every kind of block, sign, mark and tick, for generated tests.
// singer.tests and pagings.tests say what should become of them. The only other drawn blocks are
// layout.tests' PlainLines, which reach heights and lengths that these don't.
import random
import ./book { Block, Book, Dynamic, Format, Leap, Line, Song }

// Some blocks share a page, and some are too tall for one.
pub type Bulk = small | medium | large | huge

pub data Signs {
  opens: Bool = false,
  closes: Bool = false,
  has_segno: Bool = false,
  leap: Leap = :onward,
  first_ending: Bool = false,
  coda: Bool = false,
}

pub type Sort = line(Signs) | plain_line | lyrics(is_sung: Bool) | note
pub type Rest = Int where 0 <= it <= 3

pub data Draft {
  sort: Sort,
  bulk: Bulk,
  is_marked: Bool,
  dynamic: Dynamic = :mf,
  rest: Rest = 0,
  is_ticked: Bool = false,
}

pub type Drafts = [Draft; 9]

table rows_in(bulk: Bulk) -> Size {
  :small  => 3
  :medium => 9
  :large  => 16
  :huge   => 33
}

pub fn Draft.signs(self) -> Signs? {
  match @sort {
    :line(signs) => signs
    :plain_line => Signs {}
    else => none
  }
}

// This is without the song's heading.
pub fn Draft.height(self) -> Int {
  match @sort {
    :lyrics(_) => rows_in(@bulk) * 6 + 2
    :note => rows_in(@bulk) * 5 + 4
    else => rows_in(@bulk) * 6
  }
}

// Each row of text is the block's name, so that it can be told from the others once it's drawn.
fn Draft.block(self, id: Int, name: Str) -> Block {
  block = Block {
    id,
    kind: :note,
    text: List.filled(rows_in(@bulk), "{name}").join("\n"),
    forbids_turn: @is_marked,
    starts_page: @is_ticked,
  }

  if @sort is :lyrics(is_sung) { return Block { ..block, kind: :verse(is_sung) } }
  signs = @signs() else return block
  line = Line {
    height: @height(),
    closing_rest: @rest,
    dynamic: @dynamic,
    opens_repeat: signs.opens,
    closes_repeat: signs.closes,
    has_segno: signs.has_segno,
    leap: signs.leap,
    starts_first_ending: signs.first_ending,
    starts_coda: signs.coda,
  }

  Block { ..block, kind: :music(line), text: "" }
}

// A third of the blocks are marked, and few are huge, so that some songs are flagged and most
// aren't.
pub fn drafts_from(seed: Int) -> Drafts {
  var dice = random.new(u64(seed))
  var song = [Draft { sort: :plain_line, bulk: :small, is_marked: false }; 9]
  for edit draft in song {
    draft.sort = match dice.below(6) {
      0 => :lyrics(dice.below(2) == 0)
      1 => :note
      2 => :plain_line
      else => :line(Signs {
        opens: dice.below(3) == 0,
        closes: dice.below(3) == 0,
        has_segno: dice.below(3) == 0,
        leap: Leap.all[dice.below(3)],
      })
    }

    draft.bulk = if dice.below(6) == 0 { :huge } else { Bulk.all[dice.below(3)] }
    draft.is_marked = dice.below(3) == 0
  }

  for edit draft in song {
    (draft.dynamic, draft.rest) = (Dynamic.all[dice.below(6)], dice.below(4))
    if edit draft.sort is :line(signs) {
      (signs.first_ending, signs.coda) = (dice.below(2) == 0, dice.below(2) == 0)
      if signs.leap == :onward and dice.below(4) > 0 {
        signs.leap = if dice.below(3) == 0 { :fine } else { :to_coda }
      }
    }
  }

  song
}

// The same song, with about a quarter of its blocks ticked for a new page.
pub fn with_ticks(take song: Drafts, seed: Int) -> Drafts {
  var dice = random.new(u64(seed))
  for edit draft in song { draft.is_ticked = dice.below(4) == 0 }
  song
}

pub fn without_ticks(take song: Drafts) -> Drafts {
  for edit draft in song { draft.is_ticked = false }
  song
}

// Half of a generated song's blocks start a new page, which leaves the builder little to choose.
pub fn ticked_and_not(songs: [Drafts]) -> List<Drafts> { songs.map(without_ticks) + songs }

// Generated songs seldom have a jump, and about a third of the seeded ones do.
pub fn and_seeded(songs: [Drafts], seed: Int) -> List<Drafts> {
  ticked_and_not(songs + [with_ticks(drafts_from(seed), seed + 1)])
}

// Two of these blocks fill a page of B5, so the song has turns, and only the builder places them.
pub fn in_half_pages(take song: Drafts) -> Drafts {
  for edit draft in song { (draft.bulk, draft.is_ticked) = (:large, false) }
  song
}

// The songs are "Song 1", "Song 2" and so on.
pub fn book_from(songs: [Drafts], format: Format) -> Book {
  Book {
    title: "",
    format,
    songs: List.filled_by(songs.size, at => Song {
      id: 100 * at,
      title: "Song {at + 1}",
      blocks: List.filled_by(
        songs[at].size,
        place => songs[at][place].block(100 * at + 1 + place, names_in(songs[at])[place]),
      ),
    }),
  }
}

pub fn names_in(song: [Draft]) -> List<Text> {
  var names = List<Text>(), counts = Map<Text, Int>()
  for draft in song {
    noun = match draft.sort {
      :lyrics(_) => "Lyrics"
      :note => "Note"
      else => "Line"
    }

    counts.get_or_insert(noun, 0) += 1
    names.push("{noun} {counts.get(noun) else 0}")
  }

  names
}
