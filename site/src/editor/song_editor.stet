// The chosen song: its heading, and its blocks.
import icons { Icon }
import ../desk
import ../rules/book { Song }

pub view SongEditor() {
  <section class="song-editor" aria-label="Song">
    if desk.chapter is some(chapter) {
      song = chapter.setting.song
      <HeadingFields key={song.id} song={song}/>
    } else {
      <p class="empty">"This book has no songs yet. Add one, and enter its lines here."</p>
    }
  </section>
}

view HeadingFields(song: Song) {
  <header>
    <div class="title-row">
      <input
        id="song-title"
        aria-label="Song title"
        placeholder="Untitled song"
        value={song.title}
        on.input={desk.change_song(song.id, it => it.title = copy value, "title {song.id}")}
      />
      <button
        class="icon ghost"
        aria-label="Delete this song"
        data-tip="Delete this song"
        on.click={desk.remove_song(song.id)}
      >
        <Icon name={icons.trash}/>
      </button>
    </div>
    <label>
      "Credit"
      <input
        value={song.credit}
        on.input={desk.change_song(song.id, it => it.credit = copy value, "credit {song.id}")}
      />
    </label>
    <label>
      "Beats a minute"
      <input
        type="number"
        min="30"
        max="240"
        value={song.tempo}
        on.change={desk.change_song(song.id, it => it.tempo = value)}
      />
    </label>
  </header>
}
