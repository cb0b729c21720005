// A galley is a printer's name for text that's been set but not yet cut into pages. Here it's one
// song, reduced to its heights and prices. This file says what a way to cut it is, and what that
// costs, and breaks.stet finds the cheapest.

// The gap between blocks that looks best, in millimeters.
pub const ideal_gap = 10

// A blank page before a song looks about as bad as one that's two thirds empty.
const blank_before_song_price = 100

// No paper is a meter tall.
pub type Millimeters = Int where 0 <= it <= 1000

// The book lies open at two facing pages, so only going from a right page to a left one is a turn.
pub type Side = left | right

// A page holds the blocks in `from..to`. It's blank if there are none.
pub data Page { key number: Size, from: Size, to: Size, cost: Cost }

// One block, and what it would cost to turn the page just before it. That one leaf can make several
// forbidden turns, since repeats and jumps turn it too.
pub data Slug {
  height: Millimeters,
  forbidden_turns: Size,
  turn_price: Size,
  is_ticked: Bool = false,
}

// The song's last page decides which side the next song starts on, so each side has a price.
pub data Sequel { from_left: Size = 0, from_right: Size = 0 }

// `room` is the height of a page inside its margins.
pub data Galley {
  slugs: List<Slug>,
  room: Millimeters,
  least_gap: Millimeters,
  page_price: Size,
  sequel: Sequel,
} where slugs.size >= 1 and room >= 1

// A tick for a new page gives way if its block has another above it. These are counted apart, so
// that no tick can ever pay for a forbidden turn, and no saving for either.
pub data Cost { forbidden_turns: Int = 0, ticks_giving_way: Int = 0, price: Int = 0 }

// Ranks compare by their first parts, then by their second, and then by their third.
pub fn Cost.rank(self) -> (Int, Int, Int) { (@forbidden_turns, @ticks_giving_way, @price) }

pub fn side_of(page_number: Size) -> Side {
  // As in any book, the odd pages are on the right.
  claim (result == :right) == (page_number % 2 == 1)

  if page_number % 2 == 0 { :left } else { :right }
}

// Pages 2 and 3 are the first spread, and the title page is spread 0.
pub fn spread_of(page_number: Size) -> Size { page_number / 2 }

pub fn Side.other(self) -> Side {
  if self == :left { :right } else { :left }
}

pub fn Galley.height(self, from: Size, to: Size) -> Int {
  require from <= to <= @slugs.size
  claim 0 <= result <= (to - from) * 1000
  claim never panics

  @slugs[from..to].sum(slug => slug.height)
}

// A block that's taller than a page is given one to itself, since it can't be cut.
pub fn Galley.has_room_for(self, from: Size, to: Size) -> Bool {
  require from < to <= @slugs.size

  to == from + 1 or @height(from, to) + (to - from - 1) * @least_gap <= @room
}

// A right page may be left blank, to move a turn or to start a song on the left.
pub fn Galley.can_hold(self, side: Side, from: Size, to: Size) -> Bool {
  // Refusing a page that fits would hide the very layouts that the builder is judged against.
  claim if from < to <= @slugs.size {
    result
      == (to - from == 1
        or @slugs[from..to].sum(slug => slug.height) + (to - from - 1) * @least_gap <= @room)
  } else {
    result == (from == to and to < @slugs.size and side == :right)
  }

  claim never panics

  if to < from or to > @slugs.size or from >= @slugs.size { return false }
  if to == from { return side == :right }
  @has_room_for(from, to)
}

// Whether these pages are numbered from `first`, and hold the blocks before `end` once each, whole
// and in order.
pub spec fn Galley.is_cut_up_to(self, end: Int, pages: [Page], first: Size) -> Bool {
  (if pages.is_empty() { end == 0 } else { pages[0].from == 0 and pages[pages.size - 1].to == end })
    and (every at in 1..pages.size { pages[at].from == pages[at - 1].to })
    and every at in 0..pages.size {
      pages[at].number == first + at
        and @can_hold(side_of(pages[at].number), pages[at].from, pages[at].to)
        and pages[at].cost == @cost(side_of(pages[at].number), pages[at].from, pages[at].to)
    }
}

pub spec fn Galley.is_cut_into(self, pages: [Page], first: Size) -> Bool {
  @is_cut_up_to(@slugs.size, pages, first)
}

// Whether the singers turn the page in the middle of the song, to reach a page that starts there.
pub fn is_turned_to(side: Side, from: Size) -> Bool { side == :left and from > 0 }

// Crowded pages are a little worse, and so are half-empty ones, apart from a song's last.
fn Galley.spacing_price(self, from: Size, to: Size) -> Int {
  require from <= to <= @slugs.size and from < @slugs.size
  spec wanted = @height(from, to) + (to - from - 1) * ideal_gap
  claim 0 <= result < 1 << 60
  claim if from < to and wanted > @room { result > 0 }
  claim if from < to and (wanted == @room or (wanted < @room and to == @slugs.size)) { result == 0 }
  claim if from == to { result > 0 }

  // Even an empty page looks less bad than an awkward turn sounds (pricing.stet).
  claim if wanted <= @room { result <= 250 }
  claim never panics

  if to == 0 { return blank_before_song_price }
  spare = @room - @height(from, to) - max(to - from - 1, 0) * ideal_gap
  if spare < 0 { return -spare * 2 }
  if to == @slugs.size { return 0 }
  percent_empty = spare * 100 / @room
  percent_empty * percent_empty / 40
}

fn Galley.sequel_price(self, side: Side, to: Size) -> Int {
  if to < @slugs.size { return 0 }
  if side == :left { @sequel.from_right } else { @sequel.from_left }
}

// What one page costs, with the turn that leads to it.
pub fn Galley.cost(self, side: Side, from: Size, to: Size) -> Cost {
  require from <= to <= @slugs.size and from < @slugs.size
  spec is_turn = side == :left and from != 0
  spec ends_song = to == @slugs.size
  claim result.forbidden_turns == if is_turn { @slugs[from].forbidden_turns } else { 0 }
  claim result.ticks_giving_way
    == if from == to { 0 } else { @slugs[from + 1..to].count(slug => slug.is_ticked) }

  // Each thing is paid for once. The next song starts on the other side from this one's last page.
  claim result.price
    == @page_price
      + @spacing_price(from, to)
      + (if is_turn { @slugs[from].turn_price } else { 0 })
      + (if ends_song and side == :left { @sequel.from_right } else { 0 })
      + (if ends_song and side == :right { @sequel.from_left } else { 0 })
  claim never panics

  price = @page_price + @spacing_price(from, to) + @sequel_price(side, to)
  ticks_giving_way = @slugs[min(from + 1, to)..to].count(slug => slug.is_ticked)
  if not is_turned_to(side, from) { return Cost { ticks_giving_way, price } }
  slug = @slugs[from]
  Cost { forbidden_turns: slug.forbidden_turns, ticks_giving_way, price: price + slug.turn_price }
}

pub spec fn total_forbidden(pages: [Page]) -> Int { pages.sum(page => page.cost.forbidden_turns) }
pub spec fn total_giving_way(pages: [Page]) -> Int { pages.sum(page => page.cost.ticks_giving_way) }
pub spec fn total_price(pages: [Page]) -> Int { pages.sum(page => page.cost.price) }

pub spec fn total_cost(pages: [Page]) -> (Int, Int, Int) {
  (total_forbidden(pages), total_giving_way(pages), total_price(pages))
}

// No other way to cut the song has fewer forbidden turns, or as few and keeps more ticks, or does
// as well at both for a lower price.
pub spec fn Galley.has_nothing_cheaper(self, pages: [Page], first: Size) -> Bool {
  every rival: List<Page> {
    if @is_cut_into(rival, first) { total_cost(pages) <= total_cost(rival) }
  }
}
