// The chosen song's title, credit and tempo. They show the current song, which can be a number
// ahead of its layout.
import icons { Icon }
import ../desk
import ../shown

pub view HeadingFields() {
  // This view starts over for each song, and the list may still be scrolled down from the last one.
  task start_at_the_top {
    await next_draw()
    if shown.block_at is none { Window.scroll_into_view("song-title") }
  }

  song = desk.current_song else return

  <header>
    <div class="title-row">
      <input
        id="song-title"
        aria-label="Song title"
        placeholder="Untitled song"
        value={song.title}
        on.input={desk.change_song(song.id, it => it.title = copy value, "title {song.id}")}
      />
      <button
        class="icon ghost"
        aria-label="Delete this song"
        data-tip="Delete this song"
        on.click={desk.remove_song(song.id)}
      >
        <Icon name={icons.trash}/>
      </button>
    </div>
    <label>
      "Credit"
      <input
        value={song.credit}
        on.input={desk.change_song(song.id, it => it.credit = copy value, "credit {song.id}")}
      />
    </label>
    <label>
      "Beats a minute"
      <input
        type="number"
        min="30"
        max="240"
        value={song.tempo}
        on.change={desk.change_song(song.id, it => it.tempo = value)}
      />
    </label>
  </header>
}
