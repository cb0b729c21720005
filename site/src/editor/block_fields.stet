// The fields of the chosen block. Each change takes effect at once, so there's nothing to save.
// They show the current song, which can be a number ahead of its layout.
import icons { Icon }
import ../desk
import ../rules/book { Dynamic, Leap, Line }
import ../rules/edits

fn set_text(id: Int, text: Str) { desk.change_block(id, it => it.text = text, "text {id}") }

pub view BlockFields(at: Size, name: Str) {
  song = desk.current_song else return
  block = song.blocks.get(at) else return

  <div class="fields">
    if block.kind is :music(line) {
      <label class="across">
        "Words" <input id="block-text" value={block.text} on.input={set_text(block.id, value)}/>
      </label>
      <LineFields id={block.id} line={line}/>
    } else {
      <label class="across">
        "Text"
        <textarea
          id="block-text"
          value={block.text}
          on.input={set_text(block.id, value)}
        ></textarea>
      </label>
    }
    if block.kind is :verse(needs_music) {
      <div class="across">
        <Checkbox
          is_on={needs_music}
          on.change={desk.change_block(block.id, it => it.kind = :verse(value))}
        >
          "Sung to the music above"
        </Checkbox>
      </div>
    }
    if at > 0 {
      <Checkbox
        is_on={block.starts_page}
        on.change={desk.change_block(block.id, it => it.starts_page = value)}
      >
        "Starts a new page"
      </Checkbox>
    }
    <button
      class="ghost small delete"
      disabled={song.blocks.size == 1}
      on.click={desk.change_song(song.id, it => edits.remove_block(edit it, block.id))}
    >
      <Icon name={icons.trash}/>"Delete {name}"
    </button>
  </div>
}

view LineFields(id: Int, line: Line) {
  <label>
    "Height (mm)"
    <input
      type="number"
      min="12"
      max="200"
      value={line.height}
      on.change={desk.change_line(id, it => it.height = value)}
    />
  </label>
  <label>
    "Closing rest (beats)"
    <input
      type="number"
      min="0"
      max="32"
      value={line.closing_rest}
      on.change={desk.change_line(id, it => it.closing_rest = value)}
    />
  </label>
  <label>
    "Ends"
    <select value={line.dynamic} on.change={desk.change_line(id, it => it.dynamic = value)}>
      for dynamic in Dynamic.all {
        <option value={dynamic.name}>"{dynamic.name}, {dynamic.word}"</option>
      }
    </select>
  </label>
  <label>
    "Then"
    <select value={line.leap} on.change={desk.change_line(id, it => it.leap = value)}>
      for leap in Leap.all { <option value={leap.name}>{leap.label}</option> }
    </select>
  </label>
  <Checkbox
    is_on={line.opens_repeat}
    on.change={desk.change_line(id, it => it.opens_repeat = value)}
  >
    "Opens a repeat"
  </Checkbox>
  <Checkbox
    is_on={line.closes_repeat}
    on.change={desk.change_line(id, it => it.closes_repeat = value)}
  >
    "Closes a repeat"
  </Checkbox>
  <Checkbox is_on={line.has_segno} on.change={desk.change_line(id, it => it.has_segno = value)}>
    "Has the segno"
  </Checkbox>
  <Checkbox
    is_on={line.starts_first_ending}
    on.change={desk.change_line(id, it => it.starts_first_ending = value)}
  >
    "Starts a first ending"
  </Checkbox>
  <Checkbox is_on={line.starts_coda} on.change={desk.change_line(id, it => it.starts_coda = value)}>
    "Starts the coda"
  </Checkbox>
}

view Checkbox(is_on: Bool, on.change: Bool, children: view()) {
  <label><input type="checkbox" checked={is_on} on.change={on.change(checked)}/>children()</label>
}
