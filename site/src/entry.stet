// A number takes effect when its field is left, so that 250 doesn't pass through 25. This enters or
// drops one that's still being typed, before something happens that wouldn't leave the field, and
// follows a press, which may be what leaves it.
import browser
import widgets/toasts
import ./shown

pub var is_pressing = false

// A number that would be refused.
data Slip { label: Text, is_blank: Bool }

// A press drops the slip that's in a field, but it's kept here until the click has landed.
var slip: Slip? = none
pub live has_slip = @slip is not none

fn focused_number() -> HTMLInputElement? {
  field = try document.active_element
  if field.matches("input[type=number]") { field.as<HTMLInputElement>() } else { none }
}

// The browser's own verdict won't do. It passes a blank and 40.0, and after Enter it may go on
// failing a number that has been mended.
fn slip_in_field() -> Slip? {
  field = try focused_number()
  is_out_of_range = field.validity.range_underflow or field.validity.range_overflow
  if field.value.to_int() is not none and not is_out_of_range { return none }
  label = field.closest("label")?.text_content else panic("each number's field is in its label")
  Slip { label: label.trim(), is_blank: field.value.is_empty() and not field.validity.bad_input }
}

fn look_for_slip() { @slip = slip_in_field() }

task follow_slips {
  window.on_input(_ => look_for_slip(), capture: true)
  window.on_keydown(_ => look_for_slip(), capture: true)
  window.on_focusout(_ => if not @is_pressing { look_for_slip() }, capture: true)
}

pub fn finish_number() {
  shown.catch_up()
  dropped = @slip.take()

  // Stet gives a notice for any other text that it drops.
  if dropped is some(it) and it.is_blank {
    toasts.show("{it.label}: This can't be left empty.", kind: :error)
  }

  field = focused_number() else return
  await leave_and_return(field)

  // Code's first leaving only gets a number refused, as Enter does. The second drops it.
  if dropped is not none { await leave_and_return(field) }
}

fn leave_and_return(field: HTMLInputElement) {
  field.blur()
  await next_draw()
  field.focus()
}

task finish_before_printing_or_leaving {
  loop {
    await Window.wait_for(["beforeprint", "beforeunload"])
    await finish_number()
  }
}

// A mouse leaves the field as it goes down. A finger leaves it later, at the mousedown of its tap.
task follow_presses {
  window.on_pointerdown(_ => press(), capture: true)
  window.on_mousedown(_ => press(), capture: true)
  window.on_pointerup(_ => release(), capture: true)
  window.on_mouseup(_ => release(), capture: true)
  window.on_pointercancel(_ => release(), capture: true)

  // A menu that a press opens may keep its release from the page, so these end it too. A
  // number's arrows give input while they're still pressed.
  window.on_contextmenu(_ => release(), capture: true)
  window.on_input(_ => if focused_number() is none { release() }, capture: true)
  window.on_keydown(event => if not event.repeat { release() }, capture: true)
}

fn press() {
  release.stop()
  look_for_slip()
  @is_pressing = true
}

// The click comes straight after the release, and before any timer.
action release() {
  restart if running

  @is_pressing = false
  await sleep(0s)
  look_for_slip()
  shown.catch_up()
}
