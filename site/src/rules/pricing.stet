// Turns a song into a galley, by measuring its blocks and putting a price on each possible turn.
import ./book { Format, Song }
import ./galley { Galley, Sequel, Slug }
import ./measure
import ./repeats { Repeat, repeats_in }
import ./rustle { tolerable_rustle, is_forbidden_before, point_before }

const price_per_rustle = 20
const awkward_price = 1000

// A repeat is paid for once for each leaf that the singers have to turn back.
const turning_back_price = 1200

fn turn_price(song: Song, repeats: [Repeat], at: Size) -> Size {
  heard = point_before(song, at).rustle()
  surcharge = if heard > tolerable_rustle { awkward_price } else { 0 }
  repeats_cut = repeats.count(repeat => repeat.is_cut_at(at))
  heard * price_per_rustle + surcharge + repeats_cut * turning_back_price
}

// Whether a galley has the song's own no-turn points and heights of blocks, on the format's paper.
pub spec fn is_galley_of(galley: Galley, song: Song, format: Format) -> Bool {
  galley.slugs.size == song.blocks.size
    and galley.room == measure.room_on(format.paper)
    and galley.least_gap == format.least_gap
    and every at, slug in galley.slugs {
      slug.is_turn_forbidden == is_forbidden_before(song.blocks, at)
        and slug.height == min(measure.room_taken(song, at, format.paper), galley.room + 1)
    }
}

pub fn galley_of(song: Song, format: Format, sequel: Sequel) -> Galley {
  claim is_galley_of(result, song, format)

  room = measure.room_on(format.paper)
  heights = measure.heights_in(song, format.paper)
  repeats = repeats_in(song.blocks)

  // Every block that's too tall for a page is the same to the builder, whatever its height.
  slugs = List.filled_by(song.blocks.size, at => Slug {
    height: min(heights[at], room + 1),
    is_turn_forbidden: is_forbidden_before(song.blocks, at),
    turn_price: turn_price(song, repeats, at),
  })

  Galley {
    slugs,
    room,
    least_gap: format.least_gap,
    page_price: format.priority.page_price,
    sequel,
  }
}
