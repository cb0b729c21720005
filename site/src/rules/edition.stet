// A book that has been laid out and reported on, which is all that the views need.
import ./book { Book }
import ./galley { Page }
import ./layout { Setting, lay_out }
import ./report { Report, Turn, report_on, spread_of }

pub data Chapter { setting: Setting, report: Report }
pub data Edition { book: Book, chapters: List<Chapter> }

// `chapter` is a position in the edition's list.
pub data Sheet { chapter: Size, page: Page }

pub fn Edition.new(book: Book) -> Edition {
  Edition {
    book,
    chapters: lay_out(book).map(setting => Chapter { setting, report: report_on(setting) }),
  }
}

// A blank page can come before the song, and the contents don't point to that.
pub fn Chapter.title_page(self) -> Size { @setting.page_of(0) }
pub fn Chapter.last_page(self) -> Size { @setting.first_page + @setting.pages.size - 1 }

pub fn Edition.last_page(self) -> Size { @chapters.last()?.last_page() else 1 }
pub fn Edition.last_spread(self) -> Size { spread_of(@last_page()) }

// This is none for the title page, and past the end of the book.
pub fn Edition.sheet(self, number: Size) -> Sheet? {
  chapter = try @chapters.find_where(it => it.setting.first_page <= number <= it.last_page())
  setting = @chapters[chapter].setting
  Sheet { chapter, page: setting.pages[number - setting.first_page] }
}

// The turn that follows a right page. It's none if no song goes on overleaf.
pub fn Edition.turn_after(self, number: Size) -> Turn? {
  sheet = try @sheet(number)
  @chapters[sheet.chapter].report.turns.first_where(turn => turn.to_page == number + 1)
}
