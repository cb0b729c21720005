// The chosen song as it was laid out: its heading's fields, and its blocks.
import icons { Icon }
import extra/sortable { Sortable }
import ../desk
import ../rules/book { Block, Kind, Song }
import ../rules/edits
import ../rules/order { order_of }
import ../rules/wording
import ../shown
import ./block_row { BlockRow }
import ./heading_fields { HeadingFields }
import ./remarks { Remarks }

pub view SongEditor() {
  <section class="song-editor" aria-label="Song">
    if shown.chapter is some(chapter) {
      song = chapter.setting.song
      <HeadingFields key={song.id}/>
      <Sortable
        items={song.blocks}
        id={block => block.id}
        name={block => "{wording.noun_for(block.kind)} {block.text}"}
        label="Lines and blocks"
        class="blocks"
        by_handle_only
        on.move={desk.change_song(song.id, it => it.blocks = moved(it.blocks, value))}
      >
        view row(block) {
          if song.blocks.find_where(other => other.id == block.id) is some(at) {
            <BlockRow chapter={chapter} at={at}/>
          }
        }
      </Sortable>
      <footer>
        <Remarks chapter={chapter}/>
        <SingingOrder blocks={song.blocks}/>
        <AddButtons song={song}/>
      </footer>
    } else {
      <p class="empty">"This book has no songs yet. Add one, and enter its lines here."</p>
    }
  </section>
}

fn moved(take blocks: List<Block>, move: sortable.Move<Int>) -> List<Block> {
  move.apply(edit blocks, block => block.id)
  blocks
}

view SingingOrder(blocks: List<Block>) {
  live order = order_of(blocks)

  if not @order.is_empty() {
    <p class="order">"Sung: {wording.order_text(blocks, @order)}"</p>
  }
}

view AddButtons(song: Song) {
  fn add(kind_after: fn([Block]) -> Kind) {
    desk.add_block(kind_after)
    Window.focus("block-text")
  }

  <div class="add-buttons">
    <small>
      if shown.block_at is some(at) {
        "After {wording.block_name(song.blocks, at)}"
      } else {
        "At the end"
      }
    </small>
    <button
      class="primary"
      aria-label="Add a line"
      on.click={add(above => :music(edits.line_after(above)))}
    >
      <Icon name={icons.plus}/>"Line"
    </button>
    <button aria-label="Add lyrics" on.click={add(_ => :verse(true))}>
      <Icon name={icons.plus}/>"Lyrics"
    </button>
    <button aria-label="Add a note" on.click={add(_ => :note)}>
      <Icon name={icons.plus}/>"Note"
    </button>
  </div>
}
