// What Undo, Redo and Save do with a refused number that's still in its field.
import json
import random
import test_tabs { BrowserTab, css, open_tab }
import ./helpers { Number, choose_song, click_by_hand, enter, with_book, with_new_book }
import ./rules/book { Book }
import ./rules/edits

with test_tabs

const height = "Height (mm)"

// Line 4 is left open.
fn new_book_with_marks(lines: [Int]) -> BrowserTab {
  tab = with_new_book()
  for line in lines { tab.click("No turn after Line {line}") }
  tab.click("Edit Line 4")
  tab
}

fn mistype_height(tab: BrowserTab) {
  tab.click(height)
  tab.press("end")
  tab.press("0")
}

fn marks(tab: BrowserTab) -> List<Int> {
  [1, 2, 3].filter(line => tab.attribute("No turn after Line {line}", "aria-pressed") == "true")
}

fn has_notice(tab: BrowserTab, label: Str) -> Bool {
  tab.count(css("[role=alert], .toast"), showing: label) > 0
}

table Command | button: Str      | keys: Str {
  undo        | "Undo"           | "ctrl+z"
  redo        | "Redo"           | "ctrl+shift+z"
  save        | "Save to a file" | "ctrl+s"
}

type Means = keys | mouse | finger

fn give(tab: BrowserTab, command: Command, means: Means) {
  match means {
    :keys => tab.press(command.keys)
    :mouse => click_by_hand(tab, command.button)
    :finger => tab.tap(command.button)
  }
}

test "Undo takes back a refused number, and only the next one lifts a mark" {
  means = each(Means.all)
  tab = new_book_with_marks([1, 2, 3])
  mistype_height(tab)
  give(tab, :undo, means)
  expect tab.value(height) == "40" and marks(tab) == [1, 2, 3]
  give(tab, :undo, means)
  expect tab.value(height) == "40" and marks(tab) == [1, 2]
  give(tab, :redo, means)
  expect tab.value(height) == "40" and marks(tab) == [1, 2, 3]
}

test "Undo takes back just the mistake, in each of the numbers" {
  (label, typed, kept) = each(
    (height, "", "40"),
    (height, "52.5", "40"),
    ("Closing rest (beats)", "33", "0"),
    ("Beats a minute", "300", "80"),
    ("Least gap between lines (mm)", "12", "4"),
  )

  tab = new_book_with_marks([1])
  tab.type(label, typed)
  tab.press("ctrl+z")
  expect tab.value(label) == kept and marks(tab) == [1]
}

test "a refused number is still the latest change after Enter" {
  tab = new_book_with_marks([1])
  mistype_height(tab)
  tab.press("enter")
  expect tab.value(height) == "400" and has_notice(tab, height)
  tab.press("ctrl+z")
  expect tab.value(height) == "40" and marks(tab) == [1]
}

test "a refused number that Tab has dropped is no step of Undo" {
  tab = new_book_with_marks([1])
  mistype_height(tab)
  tab.press("tab")
  expect tab.value(height) == "40" and marks(tab) == [1]
  tab.press("ctrl+z")
  expect marks(tab) == []
}

test "Undo takes back a refused number before the height that it was made in" {
  tab = new_book_with_marks([])
  enter(tab, height, "70")
  mistype_height(tab)
  expect tab.value(height) == "700"
  for kept in ["70", "40"] {
    tab.press("ctrl+z")
    expect tab.value(height) == kept and tab.texts(css(".chosen .facts span")) == ["{kept} mm"]
  }
}

test "taking back a refused number leaves its song chosen and its line open" {
  tab = open_tab("/")
  tab.click("No turn after Line 2")
  kept = tab.stored(:local, "songbook")
  choose_song(tab, "Sind surmani")
  tab.click("Edit Line 1")
  mistype_height(tab)
  expect tab.value(height) == "480"
  tab.press("ctrl+z")
  expect tab.value("Song title") == "Sind surmani" and tab.texts(css(".chosen b")) == ["Line 1"]
  expect tab.value(height) == "48" and tab.stored(:local, "songbook") == kept
}

test "the Undo button takes back a refused number when there's nothing else to undo" {
  means = each(Means.mouse, :finger)
  tab = open_tab("/")
  tab.click("Edit Line 1")
  expect tab.is_disabled("Undo")
  mistype_height(tab)
  expect tab.value(height) == "400" and tab.is_enabled("Undo")
  give(tab, :undo, means)
  expect tab.value(height) == "40" and tab.is_disabled("Undo")
}

test "the keys for Redo drop a refused number with a notice, and then redo" {
  tab = new_book_with_marks([1])
  tab.press("ctrl+z")
  mistype_height(tab)
  expect tab.value(height) == "400" and marks(tab) == [] and not has_notice(tab, height)
  tab.press("ctrl+shift+z")
  expect tab.value(height) == "40" and marks(tab) == [1] and has_notice(tab, height)
}

test "what could be redone still can be, once a refused number has been taken back" {
  tab = new_book_with_marks([1])
  tab.press("ctrl+z")
  mistype_height(tab)
  tab.press("ctrl+z")
  tab.press("ctrl+shift+z")
  expect tab.value(height) == "40" and marks(tab) == [1]
}

test "the keys for Save drop a refused number with a notice, and then save" {
  tab = new_book_with_marks([1])
  mistype_height(tab)
  tab.press("ctrl+s")
  saved = json.decode<Book>(tab.downloads()[0].text())
  expect saved.songs[0].blocks.map(block => block.line()?.height else 0) == [40, 40, 40, 40]
  expect tab.value(height) == "40" and has_notice(tab, height)
}

// A browser gives this event before it hides the editor, which set_printing doesn't.
test "the browser's own Print drops a refused number too, with a notice" {
  tab = new_book_with_marks([1])
  mistype_height(tab)
  tab.fire_event(height, "beforeprint")
  expect tab.value(height) == "40" and has_notice(tab, height)
}

// The browser finds nothing wrong with a number such as 12.0, though the book won't take it.
type Mistake = too_low | too_high | blank | fraction | needless_point | unfinished

fn mistyped(number: Number, mistake: Mistake) -> Text {
  match mistake {
    :too_low => "{number.least - 1}"
    :too_high => "{number.most + 1}"
    :blank => ""
    :fraction => "{number.least}.5"
    :needless_point => "{number.least}.0"
    :unfinished => "{number.least}e"
  }
}

fn kept_book(tab: BrowserTab) -> Book {
  json.decode<Book>(tab.stored(:local, "songbook") else panic("the book has been stored"))
}

// These two are in the order of Number.
fn numbers_shown(tab: BrowserTab) -> List<Text> { Number.all.map(it => tab.value(it.label)) }

fn numbers_in(book: Book) -> List<Text> {
  song = book.songs[0]
  line = song.blocks[3].line() else panic("a new book has four lines")
  ["{line.height}", "{line.closing_rest}", "{song.tempo}", "{book.format.least_gap}"]
}

fn dismiss_notices(tab: BrowserTab) {
  while tab.is_visible("Dismiss") { tab.click(css("[role=alert] button, .toast button")) }
}

test "after Undo, Redo or Save, the fields show the book, and no number is dropped silently" {
  set_time_limit(120s)
  (number, command) = (each(Number.all), each(Command.all))
  tab = new_book_with_marks([])
  for at, mistake in Mistake.all {
    for is_confirmed in [false, true] {
      // There's always something to undo and something to redo.
      tab.click("No turn after Line 1")
      tab.click("No turn after Line 2")
      tab.press("ctrl+z")
      dismiss_notices(tab)
      expect not has_notice(tab, number.label)

      tab.type(number.label, mistyped(number, mistake))
      if is_confirmed { tab.press("enter") }
      give(tab, command, Means.all[(at + Int(number)) % Means.all.size])
      expect numbers_shown(tab) == numbers_in(kept_book(tab))
      expect command == :undo or has_notice(tab, number.label)
    }
  }
}

// The numbers are in the order of Number, and the marks are for Lines 1 to 3.
data Version { numbers: List<Int> = [40, 0, 80, 4], marked: List<Bool> = [false, false, false] }

// What's been typed in a field that hasn't been left.
type Typing = nothing | accepted(Number, Int) | refused

// What the editor has done, as README.md tells it.
type Model {
  now: Version = Version {},
  past: List<Version> = [],
  future: List<Version> = [],
  typing: Typing = :nothing,
}

fn Model.change(edit self, make_change: fn(edit Version)) {
  before = copy @now
  make_change(edit @now)
  if @now == before { return }
  @past.push(before)
  @future.clear()
}

fn Model.leave_field(edit self) {
  if replace(edit @typing, :nothing) is :accepted(number, typed) {
    @change(it => it.numbers[Int(number)] = typed)
  }
}

fn Model.obey(edit self, command: Command) {
  is_refused_latest = @typing is :refused
  @leave_field()
  match command {
    :undo if is_refused_latest => {}
    :undo => if @past.pop() is some(earlier) { @future.push(replace(edit @now, earlier)) }
    :redo => if @future.pop() is some(later) { @past.push(replace(edit @now, later)) }
    :save => {}
  }
}

// Types a number or a mistake, perhaps over another, and then perhaps presses Enter or Tab.
fn type_at_random(tab: BrowserTab, edit model: Model, edit rng: random.Rng) {
  number = Number.all[rng.below(Number.all.size)]
  for _ in 0..=rng.below(2) {
    if rng.below(3) == 0 {
      typed = if rng.below(2) == 0 { number.least } else { number.most }
      tab.type(number.label, "{typed}")
      model.typing = :accepted(number, typed)
    } else {
      tab.type(number.label, mistyped(number, Mistake.all[rng.below(Mistake.all.size)]))
      model.typing = :refused
    }

    match rng.below(5) {
      0 | 1 => {
        tab.press("enter")
        if model.typing is not :refused { model.leave_field() }
      }
      2 => {
        tab.press("tab")
        model.leave_field()
      }
      else => {}
    }
  }
}

test "Undo takes back only the last thing that was done, whatever is typed, marked or pressed" {
  set_time_limit(120s)
  var rng = random.new(each(1..=6)), model = Model {}
  tab = with_book(edits.new_book())
  tab.click("Edit Line 4")
  for _ in 0..30 {
    if rng.below(3) == 0 {
      at = rng.below(3)
      tab.click("No turn after Line {at + 1}")
      model.leave_field()
      model.change(it => it.marked[at] = not it.marked[at])
    }

    if rng.below(3) > 0 { type_at_random(tab, edit model, edit rng) }
    expect tab.is_enabled("Undo") == (model.typing is :refused or not model.past.is_empty())
    expect tab.is_enabled("Redo") == not model.future.is_empty()

    command = [Command.undo, :undo, :undo, :redo, :redo, :save][rng.below(6)]
    means = Means.all[rng.below(Means.all.size)]
    give(tab, command, if tab.is_enabled(command.button) { means } else { :keys })
    model.obey(command)

    numbers = model.now.numbers.map(it => "{it}")
    expect numbers_in(kept_book(tab)) == numbers and numbers_shown(tab) == numbers
    expect marks(tab) == [1, 2, 3].filter(line => model.now.marked[line - 1])
    expect tab.texts(css(".chosen b")) == ["Line 4"]
  }
}
