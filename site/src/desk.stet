// The book as it now is, its Undo, and the commands that the page can give.
//
// A new command that edits the book calls `change`. One that chooses something or turns the pages
// calls `shown.update`. Neither needs anything else to be called before or after it.
import json
import storage
import extra/undo
import ./rules/book { Block, Book, Kind, Line, Song }
import ./rules/edits
import ./rules/sample { sample_book }
import ./shown

live saved =
  storage.slot("songbook", sample_book(), from_text: read_saved, on.outside_change: take_over())

pub var book = @saved.value
var history = undo.History<Book>.new(200)

// The field that the latest change was typed into. More typing there joins the same step of Undo,
// until the focus moves.
var typing_in: Text? = none

pub live is_saved_book_unreadable = @saved.is_unreadable
pub live can_undo = @history.can_undo()
pub live can_redo = @history.can_redo()

// The chosen song as it now is. The one in shown.chapter can be a number behind this.
pub live current_song: Song? = @book.songs.get(shown.song_at)

fn read_saved(text: Str) -> Book? { (try json.try_decode<Book>(text)).with_distinct_ids() }

// Another tab has changed the book. Undo here would erase that work, so its history goes.
fn take_over() {
  @book = @saved.value
  @history.clear()
  @typing_in = none
  shown.stop_waiting()
}

pub fn open_at(spread: Int) { shown.update(sight => sight.open_at(shown.edition, spread)) }
pub fn choose_song(id: Int) { shown.update(sight => sight.choose_song(shown.edition, id)) }

pub fn choose_block(song: Int, block: Int?) {
  shown.update(sight => sight.choose_block(shown.edition, song, block))
}

fn settle(field: Str? = none) {
  @typing_in = field
  @saved.set(@book)
}

pub fn end_typing() { @typing_in = none }

// Every edit of the book comes through here. `field` names the field that's being typed in, and
// `block` is the one that's being changed.
pub fn change(make_change: fn(edit Book), field: Str? = none, block: Int? = none) {
  var changed = @book
  make_change(edit changed)
  if changed == @book { return }
  shown.update_by_edit(() => put_on_desk(changed, field), block)
}

fn put_on_desk(take changed: Book, field: Str?) {
  before = replace(edit @book, changed)
  if field is none or @typing_in != field { @history.record(before) }
  settle(field)
}

// Takes one step of Undo, or else of Redo. The page asks entry.retrace, which calls this.
pub fn step_through_history(is_undo: Bool) {
  shown.update(sight => {
    before = copy @book
    has_stepped = if is_undo { @history.undo(edit @book) } else { @history.redo(edit @book) }
    if not has_stepped { return }
    settle()
    sight.follow_change_from(shown.edition, before)
  })
}

// This is a step even if the books are alike, since the editor is promised an Undo.
pub fn open_book(next: Book) {
  shown.update(sight => {
    @history.record(replace(edit @book, next.with_distinct_ids()))
    settle()
    sight.start_over(shown.edition)
  })
}

pub fn change_song(id: Int, make_change: fn(edit Song), field: Str? = none) {
  at = @book.songs.find_where(song => song.id == id) else return
  change(it => make_change(edit it.songs[at]), field)
}

pub fn add_song() {
  song = edits.new_song(edits.fresh_id(@book))
  change(it => it.songs.push(song))
  choose_song(song.id)
}

pub fn remove_song(id: Int) {
  at = shown.song_at
  change(it => it.songs.retain(song => song.id != id))
  if (@book.songs.get(at) else @book.songs.last()) is some(next) { choose_song(next.id) }
}

pub fn retitle(title: Str) {
  change(it => it.title = title, "book title")
  open_at(0)
}

// The rest of these change the chosen song.
pub fn change_block(id: Int, make_change: fn(edit Block), field: Str? = none) {
  song = shown.song_at
  at = @current_song?.blocks.find_where(block => block.id == id) else return
  change(it => make_change(edit it.songs[song].blocks[at]), field, id)
}

pub fn change_line(id: Int, make_change: fn(edit Line)) {
  change_block(id, block => if edit block.kind is :music(line) { make_change(edit line) })
}

// The new block goes after the chosen one, and is chosen in its place.
pub fn add_block(kind_after: fn([Block]) -> Kind) {
  song = copy (@current_song else return)
  at = edits.place_after(song, shown.block_id)
  block = Block { id: edits.fresh_id(@book), kind: kind_after(song.blocks[..at]) }
  change_song(song.id, it => it.blocks.insert(at, block))
  choose_block(song.id, block.id)
}
