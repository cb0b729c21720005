// The bar along the top, and the keyboard's shortcuts for what's on it.
import icons { Icon }
import widgets/shortcuts
import ./desk

pub type Action = undo | redo | turn_back | turn_on

pub const commands: List<shortcuts.Command<Action>> = [
  shortcuts.Command { id: Action.undo, label: "Undo", keys: "mod+z" },
  shortcuts.Command { id: Action.redo, label: "Redo", keys: "mod+shift+z" },
  shortcuts.Command { id: Action.turn_back, label: "Turn back", keys: "," },
  shortcuts.Command { id: Action.turn_on, label: "Turn the page", keys: "." },
]

pub fn perform(chosen: Action) {
  match chosen {
    :undo => desk.undo_change()
    :redo => desk.redo_change()
    :turn_back => desk.open_at(desk.spread - 1)
    :turn_on => desk.open_at(desk.spread + 1)
  }
}

pub view Toolbar() {
  <header class="toolbar">
    <h1><Icon name={icons.book_open}/>"Tacet"</h1>
    <p class="wide-only">"A songbook whose page turns nobody hears"</p>
    <div class="buttons">
      <button
        class="icon ghost"
        aria-label="Undo"
        data-tip="Undo"
        disabled={not desk.can_undo}
        on.click={perform(:undo)}
      >
        <Icon name={icons.undo_2}/>
      </button>
      <button
        class="icon ghost"
        aria-label="Redo"
        data-tip="Redo"
        disabled={not desk.can_redo}
        on.click={perform(:redo)}
      >
        <Icon name={icons.redo_2}/>
      </button>
    </div>
  </header>
}
