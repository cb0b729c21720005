// Turns a song into a galley, by measuring its blocks and putting a price on each possible turn.
import ./book { Block, Format, Song }
import ./detour { Detour, forbids_turning_from }
import ./galley { Galley, Sequel, Slug }
import ./jumps { detours_in, is_detour_in }
import ./measure
import ./rustle { Rustle, tolerable_rustle, is_forward_turn_forbidden, point_before, point_leaving }

const price_per_rustle = 20
const awkward_price = 1000

// A detour is paid for once for each leaf that the singers have to turn, and so is its rustle.
const leaf_price = 1200

// A detour, and the price of each of its leaves.
data Toll { detour: Detour, price: Size } where price >= leaf_price

fn noise_price(heard: Rustle) -> Size {
  claim result == heard * price_per_rustle + if heard > 20 { awkward_price } else { 0 }

  heard * price_per_rustle + if heard > tolerable_rustle { awkward_price } else { 0 }
}

fn toll_for(song: Song, detour: Detour) -> Toll {
  require detour.from < song.blocks.size
  claim result.detour == detour
  claim result.price == leaf_price + noise_price(point_leaving(song, detour.from).rustle())

  Toll { detour, price: leaf_price + noise_price(point_leaving(song, detour.from).rustle()) }
}

fn turn_price(song: Song, tolls: [Toll], at: Size) -> Size {
  proved require every detour: Detour {
    is_detour_in(song.blocks, detour) == any toll in tolls { toll.detour == detour }
  }

  spec for_noise = noise_price(point_before(song, at).rustle())
  claim if hides_a_detour(song, at) {
    result >= for_noise + leaf_price
  } else {
    result == for_noise
  }

  for_detours = tolls.sum(toll => if toll.detour.is_cut_at(at) { toll.price } else { 0 })

  // Every toll has a price, so the sum is 0 just when no detour is cut.
  prove hides_a_detour(song, at) == any toll in tolls { toll.detour.is_cut_at(at) }
  prove if every toll in tolls { not toll.detour.is_cut_at(at) } { for_detours == 0 }
  noise_price(point_before(song, at).rustle()) + for_detours
}

// Whether the point before this block is between the detour's ends, whichever way it goes.
spec fn lies_within(detour: Detour, at: Size) -> Bool {
  min(detour.from, detour.to) < at <= max(detour.from, detour.to)
}

spec fn hides_a_detour(song: Song, at: Size) -> Bool {
  any detour: Detour {
    is_detour_in(song.blocks, detour) and lies_within(detour, at)
  }
}

// Whether the prices favor rests, loud singing and detours in view, whatever the figures may be.
spec fn has_fair_prices(slugs: [Slug], song: Song) -> Bool {
  opaque

  every at, slug in slugs {
    heard = point_before(song, at).rustle()
    (slug.turn_price == 0) == (heard == 0 and not hides_a_detour(song, at))
      and every other, rival in slugs {
        is_worse = point_before(song, other).rustle() > heard
          or (heard <= 20 and hides_a_detour(song, other))
        if is_worse and not hides_a_detour(song, at) { slug.turn_price < rival.turn_price }
      }
  }
}

// A turn before this block counts once if it's at a mark, and once more for each marked detour that
// would turn the same leaf, back or ahead.
fn forbidden_turns(blocks: [Block], detours: [Detour], at: Size) -> Size {
  proved require every detour: Detour { detours.has(detour) == is_detour_in(blocks, detour) }
  spec forward = if is_forward_turn_forbidden(blocks, at) { 1 } else { 0 }
  claim result == forward + detours.count(it => crosses_from_a_mark(blocks, it, at))
  claim (result > 0) == continues_passage(blocks, at)

  on_detours = detours.count(it => it.is_cut_at(at) and forbids_turning_from(blocks[it.from]))
  on_detours + if is_forward_turn_forbidden(blocks, at) { 1 } else { 0 }
}

// Whether a detour leaves a marked line, and goes over the point before this block.
spec fn crosses_from_a_mark(blocks: [Block], detour: Detour, at: Size) -> Bool {
  is_detour_in(blocks, detour)
    and blocks[detour.from].forbids_turn
    and blocks[detour.from].kind is :music(_)
    and lies_within(detour, at)
}

// A passage is a run of blocks that marks and marked detours hold together. This says whether a
// block is in the same one as the block before it, so that a turn between them breaks a mark.
pub spec fn continues_passage(blocks: [Block], at: Size) -> Bool {
  is_forward_turn_forbidden(blocks, at)
    or any detour: Detour { crosses_from_a_mark(blocks, detour, at) }
}

// Whether a galley has the song's own no-turn points, new pages and heights, and fair prices, in
// this format.
pub spec fn is_galley_of(galley: Galley, song: Song, format: Format) -> Bool {
  galley.slugs.size == song.blocks.size
    and galley.room == measure.room_on(format.paper)
    and galley.least_gap == format.least_gap
    and galley.page_price == format.priority.page_price
    and has_fair_prices(galley.slugs, song)
    and every at, slug in galley.slugs {
      (slug.forbidden_turns > 0) == continues_passage(song.blocks, at)
        and slug.forbidden_turns == forbidden_turns(song.blocks, detours_in(song.blocks), at)
        and slug.height == min(measure.room_taken(song, at, format.paper), galley.room + 1)
        and slug.is_ticked == song.blocks[at].starts_page
    }
}

pub fn galley_of(song: Song, format: Format, sequel: Sequel) -> Galley {
  claim is_galley_of(result, song, format)

  room = measure.room_on(format.paper)
  heights = measure.heights_in(song, format.paper)
  detours = detours_in(song.blocks)
  tolls = detours.map(detour => toll_for(song, detour))

  // Every block that's too tall for a page is the same to the builder, whatever its height.
  slugs = List.filled_by(song.blocks.size, at => Slug {
    height: min(heights[at], room + 1),
    forbidden_turns: forbidden_turns(song.blocks, detours, at),
    turn_price: turn_price(song, tolls, at),
    is_ticked: song.blocks[at].starts_page,
  })

  Galley {
    slugs,
    room,
    least_gap: format.least_gap,
    page_price: format.priority.page_price,
    sequel,
  }
}
