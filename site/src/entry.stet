// What's being typed or pressed. Code that needs to know asks this file, and doesn't follow presses
// for itself.
//
// A number takes effect when its field is left, so that 250 doesn't pass through 25. A key or the
// browser can give a command without leaving the field. So if such a command uses the whole book,
// as Save does, it begins with `await finish_number()`.
import browser
import widgets/shortcuts
import widgets/toasts
import ./desk
import ./shown

data RefusedNumber { label: Text, is_blank: Bool }

// A press drops this from its field, but it's kept here until the click has landed.
var refused: RefusedNumber? = none

pub var is_pressing = false

// This goes up at each click, tap and key, so that code can tell whether there's been one.
pub var touches = 0

pub live can_undo = desk.can_undo or @refused is not none

type Press = begins | ends | is_as_before

// A mouse leaves a field as it goes down. A finger leaves it later, at the mousedown of its tap. A
// screen reader may click with no pointer. A key or an input ends a press whose release never came.
// `other` is anything else after which the focused number may be different.
table Happening | press: Press  | is_touch: Bool | reads_number: Bool {
  pointer_down  | :begins       | true           | true
  mouse_down    | :begins       | false          | true
  release       | :ends         | false          | false
  click         | :is_as_before | true           | false
  key           | :ends         | true           | true
  input         | :ends         | false          | true
  other         | :is_as_before | false          | true
}

task listen {
  window.on_pointerdown(_ => hear(:pointer_down), capture: true)
  window.on_mousedown(_ => hear(:mouse_down), capture: true)
  window.on_pointerup(_ => hear(:release), capture: true)
  window.on_mouseup(_ => hear(:release), capture: true)
  window.on_pointercancel(_ => hear(:release), capture: true)
  window.on_click(_ => hear(:click), capture: true)
  window.on_keydown(event => hear(if event.repeat { :other } else { :key }), capture: true)
  window.on_focusout(_ => if not @is_pressing { hear(:other) }, capture: true)

  // A menu that a press opens may keep its release from the page.
  window.on_contextmenu(_ => hear(:release), capture: true)

  // A number's arrows give input while they're still pressed.
  window.on_input(_ => hear(if focused_number() is none { :input } else { :other }), capture: true)
}

fn hear(happening: Happening) {
  if happening.reads_number { @refused = refused_in_field() }
  if happening.is_touch { @touches += 1 }
  match happening.press {
    :begins => {
      end_press.stop()
      @is_pressing = true
    }
    :ends => end_press()
    :is_as_before => {}
  }
}

// The click comes straight after the release, and before any timer.
action end_press() {
  restart if running

  @is_pressing = false
  await sleep(0s)
  hear(:other)
  shown.catch_up()
}

fn focused_number() -> HTMLInputElement? {
  field = try document.active_element
  if field.matches("input[type=number]") { field.as<HTMLInputElement>() } else { none }
}

// The browser's own verdict won't do. It passes a blank and 40.0, and after Enter it may go on
// failing a number that has been mended.
fn refused_in_field() -> RefusedNumber? {
  field = try focused_number()
  is_out_of_range = field.validity.range_underflow or field.validity.range_overflow
  if field.value.to_int() is not none and not is_out_of_range { return none }
  label = field.closest("label")?.text_content else panic("each number's field is in its label")
  RefusedNumber {
    label: label.trim(),
    is_blank: field.value.is_empty() and not field.validity.bad_input,
  }
}

// Enters the number that's still being typed, or drops it if it's refused.
pub fn finish_number() { _ = await enter_or_drop() }

// Returns whether a refused number was dropped.
fn enter_or_drop() -> Bool {
  shown.catch_up()
  dropped = @refused.take()

  // Stet gives a notice for any other text that it drops.
  if dropped is some(it) and it.is_blank {
    toasts.show("{it.label}: This can't be left empty.", kind: :error)
  }

  if focused_number() is some(field) {
    await leave_and_return(field)

    // Code's first leaving only gets a number refused, as Enter does. The second drops it.
    if dropped is not none { await leave_and_return(field) }
  }

  dropped is not none
}

fn leave_and_return(field: HTMLInputElement) {
  field.blur()
  await next_draw()
  field.focus()
}

task finish_before_printing_or_leaving {
  loop {
    await Window.wait_for(["beforeprint", "beforeunload"])
    await finish_number()
  }
}

// Undo or Redo. A number that's still being typed is the latest change, as it is when a click
// leaves its field. A refused one never reaches the book, so dropping it is all there is to undo.
pub action retrace(is_undo: Bool) {
  queue if running

  has_dropped = await enter_or_drop()
  if not (is_undo and has_dropped) { desk.step_through_history(is_undo) }
}

// A field would keep these keys for the browser's own undo, which knows only of what was typed.
pub fn as_shortcut(key: KeyEvent) -> KeyEvent {
  is_for_book = shortcuts.keys_of(key) is some("mod+z" | "mod+shift+z")
  KeyEvent { ..key, in_text_field: key.in_text_field and not is_for_book }
}

// The browser offers that undo in its menus too, and runs it for keys that are pressed in a dialog.
task take_over_browsers_undo {
  document.on_beforeinput(event => {
    if event.input_type is not "historyUndo" | "historyRedo" { return }
    event.prevent_default()
    if document.query_selector("dialog[open]") is not none { return }
    retrace(event.input_type == "historyUndo")
  })
}
