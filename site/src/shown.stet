// What the screen shows of the book: its layout, the chosen song and block, and the open pages.
//
// A press enters a number that's being typed, and a new layout could move or remove what's being
// pressed. So the book on the desk changes at once, but its layout waits for the click to land.
// Only this file can move the sight, so no command can act on a layout that's behind.
import ./desk
import ./entry
import ./rules/edition { Chapter, Edition }
import ./rules/sight { Sight }

var sight = Sight()
var before_press: Edition? = none

pub live edition = @before_press else Edition(desk.book)
pub live song_at = @sight.song_at(@edition)
pub live chapter: Chapter? = @edition.chapters.get(@song_at)
pub live block_id = @sight.block_id
pub live block_at = @sight.position_of(@edition, @block_id)
pub live spread = @sight.spread(@edition)
pub live turning = @sight.turning

// Runs a command, once the layout is that of the book as it now is. The sight becomes what the
// command leaves it as, so one command can follow another, but can't be inside it.
pub fn update(command: fn(edit Sight)) {
  catch_up()
  var moved = @sight
  command(edit moved)
  @sight = moved
}

// Runs an edit, and follows `block` to its new page. An edit that a press made is shown later.
pub fn update_by_edit(make_edit: fn(), block: Int?) {
  @sight.keep_song(@edition)
  if entry.is_pressing {
    @before_press = @edition
    return make_edit()
  }

  update(sight => {
    make_edit()
    sight.follow(@edition, block)
  })
}

// A press may end with no command, so entry.stet calls this too.
pub fn catch_up() {
  if @before_press.take() is not none { @sight.follow(@edition) }
}

// Another tab's book is shown at once, and the sight stays where it is.
pub fn stop_waiting() { @before_press = none }
