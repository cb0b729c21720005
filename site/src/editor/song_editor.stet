// The chosen song: its heading, and its blocks.
import icons { Icon }
import extra/sortable { Sortable }
import ../desk
import ../rules/book { Block, Kind, Song }
import ../rules/edits
import ../rules/order { order_of }
import ../rules/wording
import ../shown
import ./block_row { BlockRow }
import ./tips { Tips }

pub view SongEditor() {
  <section class="song-editor" aria-label="Song">
    if desk.chosen_song is some(entered) and shown.chapter is some(chapter) {
      song = chapter.setting.song
      <HeadingFields key={song.id} song={entered}/>
      <Sortable
        items={song.blocks}
        id={block => block.id}
        name={block => "{wording.noun_for(block.kind)} {block.text}"}
        label="Lines and blocks"
        class="blocks"
        by_handle_only
        on.move={desk.change_song(song.id, it => it.blocks = moved(it.blocks, value))}
      >
        view row(block) {
          if song.blocks.find_where(other => other.id == block.id) is some(at) {
            <BlockRow chapter={chapter} at={at}/>
          }
        }
      </Sortable>
      <footer>
        <Tips chapter={chapter}/>
        <SingingOrder blocks={song.blocks}/>
        <AddButtons song={song}/>
      </footer>
    } else {
      <p class="empty">"This book has no songs yet. Add one, and enter its lines here."</p>
    }
  </section>
}

fn moved(take blocks: List<Block>, move: sortable.Move<Int>) -> List<Block> {
  move.apply(edit blocks, block => block.id)
  blocks
}

view SingingOrder(blocks: List<Block>) {
  live order = order_of(blocks)

  if not @order.is_empty() {
    <p class="order">"Sung: {wording.order_text(blocks, @order)}"</p>
  }
}

view AddButtons(song: Song) {
  fn add(kind_after: fn([Block]) -> Kind) {
    desk.add_block(kind_after)
    Window.focus("block-text")
  }

  <div class="add-buttons">
    <small>
      if shown.block_at is some(at) {
        "After {wording.block_name(song.blocks, at)}"
      } else {
        "At the end"
      }
    </small>
    <button
      class="primary"
      aria-label="Add a line"
      on.click={add(above => :music(edits.line_after(above)))}
    >
      <Icon name={icons.plus}/>"Line"
    </button>
    <button aria-label="Add lyrics" on.click={add(_ => :verse(true))}>
      <Icon name={icons.plus}/>"Lyrics"
    </button>
    <button aria-label="Add a note" on.click={add(_ => :note)}>
      <Icon name={icons.plus}/>"Note"
    </button>
  </div>
}

view HeadingFields(song: Song) {
  // This view starts over for each song, and the list may still be scrolled down from the last one.
  task start_at_the_top {
    await next_draw()
    if shown.block_at is none { Window.scroll_into_view("song-title") }
  }

  <header>
    <div class="title-row">
      <input
        id="song-title"
        aria-label="Song title"
        placeholder="Untitled song"
        value={song.title}
        on.input={desk.change_song(song.id, it => it.title = copy value, "title {song.id}")}
      />
      <button
        class="icon ghost"
        aria-label="Delete this song"
        data-tip="Delete this song"
        on.click={desk.remove_song(song.id)}
      >
        <Icon name={icons.trash}/>
      </button>
    </div>
    <label>
      "Credit"
      <input
        value={song.credit}
        on.input={desk.change_song(song.id, it => it.credit = copy value, "credit {song.id}")}
      />
    </label>
    <label>
      "Beats a minute"
      <input
        type="number"
        min="30"
        max="240"
        value={song.tempo}
        on.change={desk.change_song(song.id, it => it.tempo = value)}
      />
    </label>
  </header>
}
