// Where the editor is looking: the chosen song and block, and the pages at which the book is open.
import ./book { Book }
import ./edition { Chapter, Edition }
import ./galley { spread_of }

// Which way the book was last turned, so that the proof can show the leaf falling.
pub type Turning = still | onward | back

pub type Sight {
  song_id: Int? = none,
  pub readonly block_id: Int? = none,
  wanted_spread: Size = 1,
  pub readonly turning: Turning = :still,
}

pub fn Sight.new() -> Sight { Sight {} }

// The first song stands in if none has been chosen, or if the chosen one has gone.
pub fn Sight.song_at(self, edition: Edition) -> Size {
  edition.book.songs.find_where(song => song.id == @song_id) else 0
}

// Where a block is in the chosen song.
pub fn Sight.position_of(self, edition: Edition, id: Int?) -> Size? {
  edition.book.songs.get(@song_at(edition))?.blocks.find_where(block => block.id == id)
}

// An edit can make the book shorter than the place that was open.
pub fn Sight.spread(self, edition: Edition) -> Size { min(@wanted_spread, edition.last_spread()) }

fn Sight.turn_to(edit self, edition: Edition, target: Size) {
  from = @spread(edition)
  if target != from {
    @turning = if target > from { :onward } else { :back }
  }

  @wanted_spread = target
}

// The pages move under an edit, and the proof moves with them. It keeps `block` in sight, or
// without one the chosen block, or else the chosen song.
pub fn Sight.follow(edit self, edition: Edition, block: Int? = none) {
  chosen = edition.chapters.get(@song_at(edition)) else return
  target = if @position_of(edition, block else @block_id) is some(at) {
    spread_of(chosen.setting.page_of(at))
  } else {
    @spread(edition).clamp(spread_of(chosen.title_page()), spread_of(chosen.last_page()))
  }

  @turn_to(edition, target)
}

// Undo may change a song other than the chosen one, and the editor should see that it has.
pub fn Sight.follow_change_from(edit self, edition: Edition, before: Book) {
  if edition.book.songs.first_where(song => not before.songs.has(song)) is some(changed) {
    @song_id = changed.id
  }

  @follow(edition)
}

// A song that was only standing in has to stay chosen when an edit moves it.
pub fn Sight.keep_song(edit self, edition: Edition) {
  @song_id = edition.book.songs.get(@song_at(edition))?.id
}

pub fn Sight.start_over(edit self, edition: Edition) {
  (@song_id, @block_id, @wanted_spread) = (none, none, 1)
  @follow(edition)
}

fn is_on_spread(chapter: Chapter, spread: Size) -> Bool {
  spread_of(chapter.title_page()) <= spread <= spread_of(chapter.last_page())
}

// Turning to another song's pages chooses that song.
pub fn Sight.open_at(edit self, edition: Edition, target: Int) {
  spread = target.clamp(0, edition.last_spread())
  @turn_to(edition, spread)
  if edition.chapters.get(@song_at(edition)) is some(chosen) and is_on_spread(chosen, spread) {
    return
  }

  if edition.chapters.first_where(it => is_on_spread(it, spread)) is some(seen) {
    @song_id = seen.setting.song.id
  }
}

pub fn Sight.choose_song(edit self, edition: Edition, id: Int) {
  (@song_id, @block_id) = (id, none)
  chosen = edition.chapters.get(@song_at(edition)) else return
  @turn_to(edition, spread_of(chosen.title_page()))
}

pub fn Sight.choose_block(edit self, edition: Edition, song: Int, block: Int?) {
  (@song_id, @block_id) = (song, block)
  @follow(edition)
}
