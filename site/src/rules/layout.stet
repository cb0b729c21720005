// Lays out a whole book. The brief's rules about pages and turns are claimed here.
import ./book { Book, Format, Song }
import ./breaks { Breaks }
import ./detour { Detour }
import ./galley { Galley, Page, Sequel, side_of, total_forbidden }
import ./jumps { is_detour_in }
import ./pricing { galley_of, is_galley_of, continues_passage }
import ./rustle

// Page 1 is the title page.
pub const first_music_page = 2

// A song and its pages. One can't be made unless its blocks are whole and in order.
pub type Setting {
  pub readonly song: Song,
  pub readonly format: Format,
  pub readonly galley: Galley,
  pub readonly first_page: Size,
  pub readonly pages: List<Page>,
}
  claim is_galley_of(@galley, @song, @format)
  claim @galley.is_cut_into(@pages, @first_page)
  claim @galley.has_nothing_cheaper(@pages, @first_page)

// Each song is priced with what it would cost the rest of the book to follow it on either side, so
// they're solved from the last to the first. Only the price differs by side, since a blank page can
// put any break on the other one.
fn solve(book: Book) -> List<Breaks> {
  claim result.size == book.songs.size
  claim every at, song in book.songs { is_galley_of(result[at].galley, song, book.format) }

  var solved = List<Breaks>(), sequel = Sequel {}
  for at in reverse 0..book.songs.size {
    invariant every done, breaks in solved {
      is_galley_of(breaks.galley, book.songs[at + done], book.format)
    }

    breaks = Breaks(galley_of(book.songs[at], book.format, sequel))
    sequel = Sequel { from_left: breaks.price_from(:left), from_right: breaks.price_from(:right) }
    solved.insert(0, breaks)
  }

  solved
}

// Every song is there, in order, and each starts on the page after the one before it ends.
pub fn lay_out(book: Book) -> List<Setting> {
  claim result.size == book.songs.size
  claim every at, setting in result {
    setting.song == book.songs[at] and setting.format == book.format
  }

  claim if result.size > 0 { result[0].first_page == first_music_page }
  claim every at in 1..result.size {
    result[at].first_page == result[at - 1].first_page + result[at - 1].pages.size
  }

  var settings = List<Setting>(), first_page: Size = first_music_page
  for at, breaks in solve(book) {
    pages = breaks.pages(first_page)
    next_page = first_page + pages.size
    settings.push(Setting {
      song: book.songs[at],
      format: book.format,
      galley: breaks.galley,
      first_page,
      pages,
    })

    first_page = next_page
  }

  settings
}

// How another song would be set from `first_page`, with the songs that follow this one after it.
pub fn Setting.with_song(self, song: Song, first_page: Size) -> Setting {
  breaks = Breaks(galley_of(song, @format, @galley.sequel))
  Setting {
    song,
    format: @format,
    galley: breaks.galley,
    first_page,
    pages: breaks.pages(first_page),
  }
}

// The number of the page that has this block.
pub fn Setting.page_of(self, block: Size) -> Size {
  require block < @song.blocks.size
  claim @first_page <= result < @first_page + @pages.size
  claim every page in @pages { (page.from <= block < page.to) == (page.number == result) }

  at = @pages.find_where(page => block < page.to) else panic("the last page ends the song")
  prove every later in at + 1..@pages.size { block < @pages[later].from }

  @pages[at].number
}

pub fn Setting.is_too_tall(self, block: Size) -> Bool { @galley.slugs[block].height > @galley.room }

// Whether a turn just before this block would break a mark, singing on, going back or jumping.
pub fn Setting.continues_passage(self, block: Size) -> Bool {
  require block < @song.blocks.size
  claim result == continues_passage(@song.blocks, block)

  @galley.slugs[block].forbidden_turns > 0
}

pub fn Setting.has_forbidden_turn(self) -> Bool {
  @pages.any(page => page.cost.forbidden_turns > 0)
}

// This is the flag that the brief speaks of.
pub fn Setting.is_impossible(self) -> Bool {
  @has_forbidden_turn() or @galley.slugs.any(slug => slug.height > @galley.room)
}

pub proof fn only_flagged_songs_turn_at_a_mark(setting: Setting, page: Page) {
  require setting.pages.has(page) and not setting.is_impossible()
  claim if page.number % 2 == 0 and page.from > 0 {
    not setting.song.blocks[page.from - 1].forbids_turn
      and not rustle.is_forward_turn_forbidden(setting.song.blocks, page.from)
      and not rustle.is_between_mark_and_singing(setting.song.blocks, page.from)
  }
}

// The audience hears a leaf whichever way it goes, for a repeat or for a jump.
pub proof fn only_flagged_songs_turn_on_a_detour_from_a_mark(setting: Setting, detour: Detour) {
  require is_detour_in(setting.song.blocks, detour) and not setting.is_impossible()

  spec last = setting.song.blocks[detour.from]
  claim if last.forbids_turn and last.kind is :music(_) {
    setting.page_of(detour.to) / 2 == setting.page_of(detour.from) / 2
  }

  spec upper = min(detour.from, detour.to)
  spec lower = max(detour.from, detour.to)
  spec left_page = setting.page_of(lower) / 2 * 2
  if last.forbids_turn and last.kind is :music(_) and setting.page_of(upper) < left_page {
    spec page = setting.pages[left_page - setting.first_page]

    // The turn that reaches the lower line's spread would be inside the detour.
    prove upper < page.from <= lower
    prove not continues_passage(setting.song.blocks, page.from)
  }
}

pub proof fn only_flagged_songs_overflow(setting: Setting, page: Page) {
  require setting.pages.has(page) and not setting.is_impossible()

  spec galley = setting.galley
  claim galley.height(page.from, page.to) + (page.to - page.from - 1) * galley.least_gap
    <= galley.room
}

// Flagging every song would keep the brief's rule, so this says that the builder doesn't give up.
pub proof fn no_forbidden_turn_could_be_avoided(setting: Setting, rival: List<Page>) {
  require setting.has_forbidden_turn() and setting.galley.is_cut_into(rival, setting.first_page)
  claim any page in rival {
    page.number % 2 == 0 and continues_passage(setting.song.blocks, page.from)
  }

  prove every page in setting.pages { page.cost.forbidden_turns >= 0 }
  prove any page in rival { page.cost.forbidden_turns > 0 }
}

// Whether two galleys have the same blocks and marks, whatever their ticks and prices.
spec fn has_same_marks(one: Galley, other: Galley) -> Bool {
  one.room == other.room
    and one.least_gap == other.least_gap
    and one.slugs.size == other.slugs.size
    and every at, slug in one.slugs {
      slug.height == other.slugs[at].height
        and slug.forbidden_turns == other.slugs[at].forbidden_turns
    }
}

// However a song is ticked, it has no more forbidden turns than with any other ticks, or with none.
pub proof fn ticks_cause_no_forbidden_turn(setting: Setting, other: Setting) {
  require has_same_marks(setting.galley, other.galley) and setting.first_page == other.first_page
  claim total_forbidden(setting.pages) <= total_forbidden(other.pages)

  // The other's pages, costed with this song's ticks, are one of the ways that it was compared
  // with.
  spec galley = setting.galley
  spec rival = other.pages.map(page => Page {
    ..page,
    cost: galley.cost(side_of(page.number), page.from, page.to),
  })

  prove galley.is_cut_into(rival, setting.first_page)
  prove total_forbidden(rival) == total_forbidden(other.pages)
}
