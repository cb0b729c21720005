// A number takes effect when its field is left, so that 250 doesn't pass through 25. This enters
// one that's still being typed, before something happens that wouldn't leave the field, and tells
// the desk of a press, which may be what leaves it.
import browser
import ./desk

fn focused_number() -> Element? {
  field = try document.active_element
  if field.matches("input[type=number]") { field } else { none }
}

pub fn finish_number() {
  desk.catch_up()
  field = focused_number() else return
  field.blur()
  await next_draw()
  field.focus()
}

task finish_before_printing_or_leaving {
  loop {
    await Window.wait_for(["beforeprint", "beforeunload"])
    await finish_number()
  }
}

// A mouse leaves the field as it goes down. A finger leaves it later, at the mousedown of its tap.
task follow_presses {
  window.on_pointerdown(_ => press(), capture: true)
  window.on_mousedown(_ => press(), capture: true)
  window.on_pointerup(_ => release(), capture: true)
  window.on_mouseup(_ => release(), capture: true)
  window.on_pointercancel(_ => release(), capture: true)

  // A menu that a press opens may keep its release from the page, so these end it too. A
  // number's arrows give input while they're still pressed.
  window.on_contextmenu(_ => release(), capture: true)
  window.on_input(_ => if focused_number() is none { release() }, capture: true)
  window.on_keydown(event => if not event.repeat { release() }, capture: true)
}

fn press() {
  release.stop()
  desk.set_pressing(true)
}

// The click comes straight after the release, and before any timer.
action release() {
  restart if running

  desk.set_pressing(false)
  await sleep(0s)
  desk.catch_up()
}
