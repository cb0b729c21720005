// What's on the editor's desk: the book, what's chosen in it, and the place at which it lies open.
import extra/undo
import ./rules/book { Book, Song }
import ./rules/edition { Chapter, Edition }
import ./rules/edits
import ./rules/report { spread_of }
import ./rules/sample { sample_book }

pub var book = sample_book()
var history = undo.History<Book>.new(200)

// The field that the latest change was typed into. More typing there joins the same step of Undo.
var typing_in: Text? = none

var song_id: Int? = none
var wanted_spread: Size = 1

pub live edition = Edition(@book)
pub live can_undo = @history.can_undo()
pub live can_redo = @history.can_redo()

// The first song stands in if the chosen one has gone.
pub live song_at = @book.songs.find_where(song => song.id == @song_id) else 0
pub live chapter: Chapter? = @edition.chapters.get(@song_at)

// An edit can make the book shorter than the place that was open.
pub live spread = min(@wanted_spread, @edition.last_spread())

fn is_in_sight(it: Chapter) -> Bool {
  spread_of(it.title_page()) <= @spread <= spread_of(it.last_page())
}

// The pages move under an edit, and the proof moves with them to keep the chosen song in sight.
fn follow() {
  chosen = @chapter else return
  if @spread == 0 or is_in_sight(chosen) { return }
  @wanted_spread = @spread.clamp(spread_of(chosen.title_page()), spread_of(chosen.last_page()))
}

// Turning to another song's pages chooses that song.
pub fn open_at(target: Int) {
  @wanted_spread = target.clamp(0, @edition.last_spread())
  if @chapter is some(chosen) and is_in_sight(chosen) { return }
  if @edition.chapters.first_where(it => is_in_sight(it)) is some(seen) {
    @song_id = seen.setting.song.id
  }
}

pub fn choose_song(id: Int) {
  @song_id = id
  if @chapter is some(chosen) { @wanted_spread = spread_of(chosen.title_page()) }
}

// Every change to the book comes through here. `field` names the field that's being typed in.
pub fn change(make_change: fn(edit Book), field: Str? = none) {
  var changed = @book
  make_change(edit changed)
  if changed == @book { return }
  @song_id = @chapter?.setting.song.id
  before = replace(edit @book, changed)
  if field is none or @typing_in != field { @history.record(before) }
  @typing_in = field
  follow()
}

pub fn undo_change() {
  @history.undo(edit @book)
  @typing_in = none
  follow()
}

pub fn redo_change() {
  @history.redo(edit @book)
  @typing_in = none
  follow()
}

pub fn change_song(id: Int, make_change: fn(edit Song), field: Str? = none) {
  at = @book.songs.find_where(song => song.id == id) else return
  change(it => make_change(edit it.songs[at]), field)
}

pub fn add_song() {
  song = edits.new_song(edits.fresh_id(@book))
  change(it => it.songs.push(song))
  choose_song(song.id)
}

pub fn remove_song(id: Int) {
  at = @song_at
  change(it => it.songs.retain(song => song.id != id))
  if (@book.songs.get(at) else @book.songs.last()) is some(next) { choose_song(next.id) }
}
