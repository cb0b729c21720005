// Saves the book to a file, and opens one.
import browser
import json
import widgets/toasts
import ./desk
import ./entry
import ./rules/book { Book }

pub action download() {
  queue if running

  await entry.finish_number()
  name = if desk.book.title.is_blank() { "songbook" } else { desk.book.title.trim() }
  Files.download(File([json.pretty(json.encode(desk.book))], "{name}.json"))
}

// Undo brings back the book that was there, so there's no need to ask first.
pub fn replace_book(next: Book, notice: Str) {
  desk.open_book(next)
  toasts.show(
    "{notice} Until you reload or close this page, Undo brings back the book that you had."
  )
}

fn refuse(why: Str) {
  toasts.show("That file isn't a songbook. {why}", kind: :error, duration: 0s)
}

// Save has no limit on size, so this can't have one either.
pub action open_file(file: File) {
  queue if running

  text = await Files.read_text(file) else return refuse("It isn't text.")
  opened = json.decode<Book>(text) catch problem { return refuse("{problem}") }
  replace_book(opened, "Opened {opened.songs.size.with_noun("song", "songs")}.")
}
