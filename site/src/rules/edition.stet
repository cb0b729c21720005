// A book that has been laid out and reported on, which is all that the views need.
import ./book { Book }
import ./endings { Endings, endings_in }
import ./forward_turns { Turn, is_made }
import ./galley { Page, spread_of }
import ./layout { Setting, lay_out }
import ./report { Report, is_report_of, report_on }

pub type Chapter {
  pub readonly setting: Setting,
  pub readonly report: Report,
  pub readonly endings: List<Endings>,
}
  claim is_report_of(@report, @setting)

// One can't be made unless it has the book's own songs, in order and on consecutive pages.
pub type Edition { pub readonly book: Book, pub readonly chapters: List<Chapter> }
  claim @chapters.size == @book.songs.size
  claim every at, chapter in @chapters {
    chapter.setting.song == @book.songs[at] and chapter.setting.format == @book.format
  }
  claim if @chapters.size > 0 { @chapters[0].setting.first_page == 2 }
  claim every at in 1..@chapters.size {
    @chapters[at].setting.first_page
      == @chapters[at - 1].setting.first_page + @chapters[at - 1].setting.pages.size
  }

// `chapter` is a position in the edition's list.
pub data Sheet { chapter: Size, page: Page }

pub fn Edition.new(book: Book) -> Edition {
  claim result.book == book
  claim every at, setting in lay_out(book) { result.chapters[at].setting == setting }

  Edition {
    book,
    chapters: lay_out(book).map(setting => Chapter {
      setting,
      report: report_on(setting),
      endings: endings_in(setting.song.blocks),
    }),
  }
}

// A blank page can come before the song, and the contents don't point to that.
pub fn Chapter.title_page(self) -> Size {
  claim any page in @setting.pages { page.number == result and page.from == 0 and page.to > 0 }

  @setting.page_of(0)
}

pub fn Chapter.last_page(self) -> Size {
  claim result == @setting.pages[@setting.pages.size - 1].number

  @setting.first_page + @setting.pages.size - 1
}

proof fn later_songs_have_later_pages(edition: Edition, earlier: Int, later: Int) {
  require 0 <= earlier < later < edition.chapters.size
  decreases later

  spec setting = edition.chapters[earlier].setting
  claim setting.first_page + setting.pages.size <= edition.chapters[later].setting.first_page

  if earlier + 1 < later { later_songs_have_later_pages(edition, earlier, later - 1) }
}

// The proof is shown and printed up to this page, so no song may have a page after it.
pub fn Edition.last_page(self) -> Size {
  claim every chapter in @chapters {
    every page in chapter.setting.pages { 2 <= page.number <= result }
  }

  claim if @chapters.is_empty() {
    result == 1
  } else {
    any page in @chapters[@chapters.size - 1].setting.pages { page.number == result }
  }

  prove every at in 0..@chapters.size - 1 {
    @chapters[at].setting.first_page + @chapters[at].setting.pages.size
      <= @chapters[@chapters.size - 1].setting.first_page
  } by {
    later_songs_have_later_pages(self, at, @chapters.size - 1)
  }

  @chapters.last()?.last_page() else 1
}

pub fn Edition.last_spread(self) -> Size {
  claim result * 2 <= @last_page() <= result * 2 + 1

  spread_of(@last_page())
}

// This is none for the title page, and past the end of the book.
pub fn Edition.sheet(self, number: Size) -> Sheet? {
  // Each page of each song is found by its own number, so none can be left out or shown twice.
  claim every chapter, it in @chapters {
    every page in it.setting.pages {
      (page.number == number) == (result == Sheet { chapter, page })
    }
  }

  claim if result is some(sheet) {
    sheet.chapter < @chapters.size and @chapters[sheet.chapter].setting.pages.has(sheet.page)
  }

  chapter = try @chapters.find_where(it => it.setting.first_page <= number <= it.last_page())
  prove every later in chapter + 1..@chapters.size { number < @chapters[later].setting.first_page }

  setting = @chapters[chapter].setting
  Sheet { chapter, page: setting.pages[number - setting.first_page] }
}

// A song's first page is never turned to, so the page before a turn is the same song's.
proof fn turn_leaves_own_page(setting: Setting, turn: Turn) {
  require is_made(setting, turn)
  claim setting.first_page < turn.to_page < setting.first_page + setting.pages.size
  claim setting.pages[turn.to_page - 1 - setting.first_page].number == turn.to_page - 1
}

// The turn that follows a right page. It's none if no song goes on overleaf.
pub fn Edition.turn_after(self, number: Size) -> Turn? {
  claim if result is some(turn) {
    turn.to_page == number + 1 and any chapter in @chapters { is_made(chapter.setting, turn) }
  }

  claim every chapter in @chapters {
    every turn: Turn {
      if is_made(chapter.setting, turn) and turn.to_page == number + 1 { result is not none }
    }
  }

  found = @sheet(number)
  prove every at, chapter in @chapters {
    every turn: Turn {
      if is_made(chapter.setting, turn) and turn.to_page == number + 1 {
        found is some(it) and it.chapter == at
      }
    }
  } by {
    turn_leaves_own_page(chapter.setting, turn)
  }

  sheet = try found
  @chapters[sheet.chapter].report.turns.first_where(turn => turn.to_page == number + 1)
}
