// What's on the editor's desk: the book, and the place at which it lies open.
import ./rules/edition { Edition }
import ./rules/sample { sample_book }

pub var book = sample_book()
pub live edition = Edition(@book)

var wanted_spread: Size = 1

// An edit can make the book shorter than the place that was open.
pub live spread = min(@wanted_spread, @edition.last_spread())

pub fn open_at(target: Int) { @wanted_spread = target.clamp(0, @edition.last_spread()) }
