// The bar along the top, and the keyboard's shortcuts for what's on it.
import browser
import icons { Icon }
import uploads
import widgets/menus
import widgets/shortcuts
import ./desk
import ./entry
import ./help { Help }
import ./keeping
import ./proof/printout
import ./rules/edits
import ./rules/sample { sample_book }
import ./shown

pub type Action = undo | redo | turn_back | turn_on | save | help

pub const commands: List<shortcuts.Command<Action>> = [
  shortcuts.Command { id: Action.undo, label: "Undo", keys: "mod+z" },
  shortcuts.Command { id: Action.redo, label: "Redo", keys: "mod+shift+z" },
  shortcuts.Command { id: Action.turn_back, label: "Turn back", keys: "," },
  shortcuts.Command { id: Action.turn_on, label: "Turn the page", keys: "." },
  shortcuts.Command { id: Action.save, label: "Save to a file", keys: "mod+s" },
  shortcuts.Command { id: Action.help, label: "How it works", keys: "?" },
]

var shows_help = false

// A field would keep these keys for the browser's own undo, which knows only of what was typed.
pub fn as_shortcut(key: KeyEvent) -> KeyEvent {
  is_for_book = shortcuts.keys_of(key) is some("mod+z" | "mod+shift+z")
  KeyEvent { ..key, in_text_field: key.in_text_field and not is_for_book }
}

// The browser offers that undo in its menus too, and runs it for keys that are pressed in a dialog.
task take_over_browsers_undo {
  document.on_beforeinput(event => {
    if event.input_type is not "historyUndo" | "historyRedo" { return }
    event.prevent_default()
    if document.query_selector("dialog[open]") is not none { return }
    perform(if event.input_type == "historyUndo" { :undo } else { :redo })
  })
}

// A number that's still being typed is the latest change, as it is when a click leaves its field.
// If it would be refused, it never reaches the book, so dropping it is all there is to undo.
action retrace(is_undo: Bool) {
  queue if running

  undoes_slip = is_undo and entry.has_slip
  await entry.finish_number()
  if undoes_slip { return }
  desk.retrace(is_undo)
}

pub fn perform(chosen: Action) {
  match chosen {
    :undo | :redo => retrace(chosen == :undo)
    :turn_back => desk.open_at(shown.spread - 1)
    :turn_on => desk.open_at(shown.spread + 1)
    :save => keeping.download()
    :help => @shows_help = true
  }
}

pub view Toolbar() {
  <header class="toolbar">
    <h1><Icon name={icons.book_open}/>"Tacet"</h1>
    <p class="wide-only">
      "A songbook whose page turns nobody hears. "
      <button class="link" on.click={perform(:help)}>"How?"</button>
    </p>
    <div class="buttons">
      <button
        class="icon ghost"
        aria-label="Undo"
        data-tip="Undo"
        disabled={not desk.can_undo and not entry.has_slip}
        on.click={perform(:undo)}
      >
        <Icon name={icons.undo_2}/>
      </button>
      <button
        class="icon ghost"
        aria-label="Redo"
        data-tip="Redo"
        disabled={not desk.can_redo}
        on.click={perform(:redo)}
      >
        <Icon name={icons.redo_2}/>
      </button>
      <uploads.FileButton
        class="ghost"
        aria-label="Open a file"
        accept=".json"
        multiple={false}
        on.files={for file in value { keeping.open_file(file) }}
      >
        <Icon name={icons.folder_open}/><span class="wide-only">"Open"</span>
      </uploads.FileButton>
      <button class="ghost" aria-label="Save to a file" on.click={perform(:save)}>
        <Icon name={icons.download}/><span class="wide-only">"Save"</span>
      </button>
      <button aria-label="Print the proof" on.click={printout.print_proof()}>
        <Icon name={icons.printer}/><span class="wide-only">"Print the proof"</span>
      </button>
      <MoreMenu/>
    </div>
  </header>
  if @shows_help {
    <Help commands={commands} on.close={@shows_help = false}/>
  }
}

view MoreMenu() {
  <menus.Menu class="icon ghost" aria-label="More">
    view label() { <Icon name={icons.ellipsis}/> }
    <menus.MenuItem on.click={keeping.replace_book(edits.new_book(), "This is a new book.")}>
      "New book"
    </menus.MenuItem>
    <menus.MenuItem on.click={keeping.replace_book(sample_book(), "This is the sample.")}>
      "Sample book"
    </menus.MenuItem>
    <menus.MenuItem on.click={perform(:help)}>"How it works"</menus.MenuItem>
  </menus.Menu>
}
