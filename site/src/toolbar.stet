// The bar along the top, and the keyboard's shortcuts for what's on it.
import icons { Icon }
import uploads
import widgets/menus
import widgets/shortcuts
import ./desk
import ./entry
import ./help { Help }
import ./keeping
import ./proof/printout
import ./rules/edits
import ./rules/sample { sample_book }
import ./shown

pub type Action = undo | redo | turn_back | turn_on | save | help

pub const commands: List<shortcuts.Command<Action>> = [
  shortcuts.Command { id: Action.undo, label: "Undo", keys: "mod+z" },
  shortcuts.Command { id: Action.redo, label: "Redo", keys: "mod+shift+z" },
  shortcuts.Command { id: Action.turn_back, label: "Turn back", keys: "," },
  shortcuts.Command { id: Action.turn_on, label: "Turn the page", keys: "." },
  shortcuts.Command { id: Action.save, label: "Save to a file", keys: "mod+s" },
  shortcuts.Command { id: Action.help, label: "How it works", keys: "?" },
]

var shows_help = false

pub fn perform(chosen: Action) {
  match chosen {
    :undo | :redo => entry.retrace(chosen == :undo)
    :turn_back => desk.open_at(shown.spread - 1)
    :turn_on => desk.open_at(shown.spread + 1)
    :save => keeping.download()
    :help => @shows_help = true
  }
}

pub view Toolbar() {
  <header class="toolbar">
    <h1><Icon name={icons.book_open}/>"Tacet"</h1>
    <p class="wide-only">
      "A songbook whose page turns nobody hears. "
      <button class="link" on.click={perform(:help)}>"How?"</button>
    </p>
    <div class="buttons">
      <button
        class="icon ghost"
        aria-label="Undo"
        data-tip="Undo"
        disabled={not entry.can_undo}
        on.click={perform(:undo)}
      >
        <Icon name={icons.undo_2}/>
      </button>
      <button
        class="icon ghost"
        aria-label="Redo"
        data-tip="Redo"
        disabled={not desk.can_redo}
        on.click={perform(:redo)}
      >
        <Icon name={icons.redo_2}/>
      </button>
      <uploads.FileButton
        class="ghost"
        aria-label="Open a file"
        accept=".json"
        multiple={false}
        on.files={for file in value { keeping.open_file(file) }}
      >
        <Icon name={icons.folder_open}/><span class="wide-only">"Open"</span>
      </uploads.FileButton>
      <button class="ghost" aria-label="Save to a file" on.click={perform(:save)}>
        <Icon name={icons.download}/><span class="wide-only">"Save"</span>
      </button>
      <button aria-label="Print the proof" on.click={printout.print_proof()}>
        <Icon name={icons.printer}/><span class="wide-only">"Print the proof"</span>
      </button>
      <MoreMenu/>
    </div>
  </header>
  if @shows_help {
    <Help commands={commands} on.close={@shows_help = false}/>
  }
}

view MoreMenu() {
  <menus.Menu class="icon ghost" aria-label="More">
    view label() { <Icon name={icons.ellipsis}/> }
    <menus.MenuItem on.click={keeping.replace_book(edits.new_book(), "This is a new book.")}>
      "New book"
    </menus.MenuItem>
    <menus.MenuItem on.click={keeping.replace_book(sample_book(), "This is the sample.")}>
      "Sample book"
    </menus.MenuItem>
    <menus.MenuItem on.click={perform(:help)}>"How it works"</menus.MenuItem>
  </menus.Menu>
}
