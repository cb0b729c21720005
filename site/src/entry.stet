// A number takes effect when its field is left, so that 250 doesn't pass through 25. This enters
// one that's still being typed, before something happens that wouldn't leave the field.
import browser

pub fn finish_number() {
  field = document.active_element else return
  if not field.matches("input[type=number]") { return }
  field.blur()
  await next_draw()
  field.focus()
}

task finish_before_printing_or_leaving {
  loop {
    await Window.wait_for(["beforeprint", "beforeunload"])
    await finish_number()
  }
}
