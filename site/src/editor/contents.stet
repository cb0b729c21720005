// The book's songs in order, and the choices that apply to all of them.
import icons { Icon }
import extra/sortable { Sortable }
import ../desk
import ../rules/book { Paper, Priority }
import ../rules/edition { Chapter }
import ../rules/wording
import ../shown

pub view Contents(on.choose) {
  fn add_song() {
    desk.add_song()
    on.choose()
    Window.focus("song-title")
    Window.scroll_into_view("song-{desk.book.songs[shown.song_at].id}")
  }

  <section class="contents" aria-label="Book">
    <h2>"Songs"</h2>
    <Sortable
      items={shown.edition.chapters}
      id={chapter => chapter.setting.song.id}
      name={chapter => wording.song_name(chapter.setting.song)}
      label="Songs"
      class="songs"
      on.move={desk.change(it => value.apply(edit it.songs, song => song.id))}
    >
      view row(chapter) { <SongRow chapter={chapter} on.choose={on.choose()}/> }
    </Sortable>
    <button class="add" on.click={add_song()}><Icon name={icons.plus}/>"Add a song"</button>
    <FormatFields/>
  </section>
}

view SongRow(chapter: Chapter, on.choose) {
  song = chapter.setting.song
  problems = chapter.report.problems()

  <button
    id="song-{song.id}"
    class="plain song"
    aria-current={shown.chapter?.setting.song.id == song.id}
    on.click={
      desk.choose_song(song.id)
      on.choose()
    }
  >
    <span class="name">{wording.song_name(song)}</span>
    <small>
      <span class="pages">{wording.page_range(chapter.title_page(), chapter.last_page())}</span>
      if chapter.setting.is_impossible() {
        <span class="badge danger">"Impossible to fit"</span>
      } else if problems > 0 {
        <span class="badge warning">"{problems} to check"</span>
      }
    </small>
  </button>
}

view FormatFields() {
  format = desk.book.format

  <div class="format">
    <h2>"The book"</h2>
    <label>
      "Book title"
      <input value={desk.book.title} on.input={desk.retitle(value)}/>
    </label>
    <label>
      "Paper"
      <select value={format.paper} on.change={desk.change(it => it.format.paper = value)}>
        for paper in Paper.all {
          <option value={paper.name}>"{paper.label}, {paper.width} × {paper.height} mm"</option>
        }
      </select>
    </label>
    <label>
      "Least gap between lines (mm)"
      <input
        type="number"
        min="2"
        max="10"
        value={format.least_gap}
        on.change={desk.change(it => it.format.least_gap = value)}
      />
    </label>
    <label>
      "Favor"
      <select value={format.priority} on.change={desk.change(it => it.format.priority = value)}>
        for priority in Priority.all { <option value={priority.name}>{priority.label}</option> }
      </select>
    </label>
  </div>
}
