// Saves the book to a file, opens one, and asks before a book is replaced.
import browser
import json
import widgets/dialog
import widgets/toasts
import ./desk
import ./entry
import ./rules/book { Book }
import ./rules/edits

type Answer = save_first | replace | cancel

var is_asking = false
var answer = Answer.cancel

fn save_to_file() {
  name = if desk.book.title.is_blank() { "songbook" } else { desk.book.title.trim() }
  Files.download(File([json.pretty(json.encode(desk.book))], "{name}.json"))
}

pub action download() {
  queue if running

  await entry.finish_number()
  save_to_file()
}

fn ask() -> Answer {
  @is_asking = true
  await until not @is_asking
  @answer
}

fn reply(given: Answer) { (@answer, @is_asking) = (given, false) }

// Undo is forgotten at a reload, so it's no reason not to ask.
fn replace_if_agreed(next: Book, notice: Str) {
  claim before desk.open_book(_) {
    last edits.is_worked_on returned false
      or last ask returned :replace
      or (last ask returned :save_first and save_to_file returned _)
  }

  if edits.is_worked_on(desk.book) {
    match await ask() {
      :cancel => return
      :save_first => save_to_file()
      :replace => {}
    }
  }

  desk.open_book(next)
  toasts.show(
    "{notice} Until you reload or close this page, Undo brings back the book that you had."
  )
}

pub action replace_book(next: Book, notice: Text) {
  queue if running

  await entry.finish_number()
  await replace_if_agreed(next, notice)
}

fn refuse(why: Str) {
  toasts.show("That file isn't a songbook. {why}", kind: :error, duration: 0s)
}

// Save has no limit on size, so this can't have one either.
pub action open_file(file: File) {
  queue if running

  text = await Files.read_text(file) else return refuse("It isn't text.")
  opened = json.decode<Book>(text) catch problem { return refuse("{problem}") }
  replace_book(opened, "Opened {opened.songs.size.with_noun("song", "songs")}.")
}

// This reads the desk as it is now, since another tab may change the book while it's up.
pub view Question() {
  if not @is_asking { return }

  title = if desk.book.title.is_blank() {
    "the untitled book"
  } else {
    "“{desk.book.title.trim()}”"
  }

  <dialog.AlertDialog
    class="question"
    aria-labelledby="question-title"
    aria-describedby="question-detail"
    on.close={reply(:cancel)}
  >
    <h2 id="question-title">"Replace {title}?"</h2>
    <p id="question-detail">
      "It has {desk.book.songs.size.with_noun("song", "songs")}. Undo can bring it back, but not after you reload or close this page."
    </p>
    <footer>
      // This has the focus, so that a stray Enter loses nothing.
      <button autofocus on.click={reply(:cancel)}>"Cancel"</button>
      <button on.click={reply(:replace)}>"Replace"</button>
      <button class="primary" on.click={reply(:save_first)}>"Save to a file, then replace"</button>
    </footer>
  </dialog.AlertDialog>
}
