// What's on the editor's desk: the book, what's chosen in it, and the place at which it lies open.
import json
import storage
import extra/undo
import ./rules/book { Block, Book, Kind, Line, Song }
import ./rules/edition { Chapter, Edition }
import ./rules/edits
import ./rules/report { spread_of }
import ./rules/sample { sample_book }

live saved =
  storage.slot("songbook", sample_book(), from_text: read_saved, on.outside_change: take_over())

pub var book = @saved.value
var history = undo.History<Book>.new(200)

// The field that the latest change was typed into. More typing there joins the same step of Undo,
// until the focus moves.
var typing_in: Text? = none

var song_id: Int? = none
pub var block_id: Int? = none
var wanted_spread: Size = 1

// Which way the book was last turned, so that the proof can show the leaf falling.
pub type Turning = still | onward | back
pub var turning = Turning.still

// A press enters a number that's being typed, and a new layout could move or remove what's being
// pressed. So the book changes at once, but the old layout is held until the click has landed.
pub var is_pressing = false
var held: Edition? = none

pub live edition = @held else Edition(@book)
pub live is_saved_book_unreadable = @saved.is_unreadable
pub live can_undo = @history.can_undo()
pub live can_redo = @history.can_redo()

// The first song stands in if the chosen one has gone.
pub live song_at = @book.songs.find_where(song => song.id == @song_id) else 0
pub live chosen_song: Song? = @book.songs.get(@song_at)
pub live chapter: Chapter? = @edition.chapters.get(@song_at)
pub live block_at = position_of(@block_id)

// An edit can make the book shorter than the place that was open.
pub live spread = min(@wanted_spread, @edition.last_spread())

fn read_saved(text: Str) -> Book? { (try json.try_decode<Book>(text)).with_distinct_ids() }

// Another tab has changed the book. Undo here would erase that work, so its history goes.
fn take_over() {
  @book = @saved.value
  @history.clear()
  (@typing_in, @held) = (none, none)
}

// Where a block is in the chosen song.
fn position_of(id: Int?) -> Size? {
  @chapter?.setting.song.blocks.find_where(block => block.id == id)
}

fn is_in_sight(it: Chapter) -> Bool {
  spread_of(it.title_page()) <= @spread <= spread_of(it.last_page())
}

fn turn_to(target: Size) {
  if target != @spread {
    @turning = if target > @spread { :onward } else { :back }
  }

  @wanted_spread = target
}

// The pages move under an edit, and the proof moves with them to keep a block in sight, or else the
// chosen song.
fn follow(block: Int?) {
  chosen = @chapter else return
  if position_of(block) is some(at) { return turn_to(spread_of(chosen.setting.page_of(at))) }
  turn_to(@spread.clamp(spread_of(chosen.title_page()), spread_of(chosen.last_page())))
}

pub fn set_pressing(is_pressing: Bool) { @is_pressing = is_pressing }

// Lays out the book as it now is, if an older layout has been held. Whatever a click goes on to
// do begins with this.
pub fn catch_up() {
  if @held is none { return }
  @held = none
  follow(@block_id)
}

// Turning to another song's pages chooses that song.
pub fn open_at(target: Int) {
  catch_up()
  turn_to(target.clamp(0, @edition.last_spread()))
  if @chapter is some(chosen) and is_in_sight(chosen) { return }
  if @edition.chapters.first_where(it => is_in_sight(it)) is some(seen) {
    @song_id = seen.setting.song.id
  }
}

pub fn choose_song(id: Int) {
  catch_up()
  (@song_id, @block_id) = (id, none)
  if @chapter is some(chosen) { turn_to(spread_of(chosen.title_page())) }
}

pub fn choose_block(song: Int, block: Int?) {
  catch_up()
  (@song_id, @block_id) = (song, block)
  follow(block)
}

fn settle(field: Str? = none, block: Int? = none) {
  @typing_in = field
  @saved.set(@book)
  if @held is none { follow(block else @block_id) }
}

pub fn end_typing() { @typing_in = none }

// Every edit of the book comes through here. `field` names the field that's being typed in, and
// `block` is the one that's being changed.
pub fn change(make_change: fn(edit Book), field: Str? = none, block: Int? = none) {
  var changed = @book
  make_change(edit changed)
  if changed == @book { return }
  @song_id = @chapter?.setting.song.id
  if @is_pressing { @held = @edition } else { catch_up() }
  before = replace(edit @book, changed)
  if field is none or @typing_in != field { @history.record(before) }
  settle(field, block)
}

// Undo may change a song other than the chosen one, and the editor should see that it has.
fn show_change_from(before: Book) {
  if @book.songs.first_where(song => not before.songs.has(song)) is some(changed) {
    @song_id = changed.id
  }

  settle()
}

pub fn undo_change() {
  catch_up()
  before = copy @book
  if @history.undo(edit @book) { show_change_from(before) }
}

pub fn redo_change() {
  catch_up()
  before = copy @book
  if @history.redo(edit @book) { show_change_from(before) }
}

// This is a step even if the books are alike, since the editor is promised an Undo.
pub fn open_book(next: Book) {
  catch_up()
  @history.record(replace(edit @book, next.with_distinct_ids()))
  (@song_id, @block_id, @wanted_spread) = (none, none, 1)
  settle()
}

pub fn change_song(id: Int, make_change: fn(edit Song), field: Str? = none) {
  at = @book.songs.find_where(song => song.id == id) else return
  change(it => make_change(edit it.songs[at]), field)
}

pub fn add_song() {
  song = edits.new_song(edits.fresh_id(@book))
  change(it => it.songs.push(song))
  choose_song(song.id)
}

pub fn remove_song(id: Int) {
  at = @song_at
  change(it => it.songs.retain(song => song.id != id))
  if (@book.songs.get(at) else @book.songs.last()) is some(next) { choose_song(next.id) }
}

pub fn retitle(title: Str) {
  change(it => it.title = title, "book title")
  turn_to(0)
}

// The rest of these change the chosen song.
pub fn change_block(id: Int, make_change: fn(edit Block), field: Str? = none) {
  song = @song_at
  at = position_of(id) else return
  change(it => make_change(edit it.songs[song].blocks[at]), field, id)
}

pub fn change_line(id: Int, make_change: fn(edit Line)) {
  change_block(id, block => if edit block.kind is :music(line) { make_change(edit line) })
}

// The new block goes after the chosen one, and is chosen in its place.
pub fn add_block(kind_after: fn([Block]) -> Kind) {
  song = copy (@chosen_song else return)
  at = edits.place_after(song, @block_id)
  block = Block { id: edits.fresh_id(@book), kind: kind_after(song.blocks[..at]) }
  change_song(song.id, it => it.blocks.insert(at, block))
  choose_block(song.id, block.id)
}
