// Wraps text without asking the browser, so that a book has the same pages on every device. Widths
// are in hundredths of the font's size, and are a little generous for Times.

const narrow = "fijlrtI.,;:!'’()- "
const wide = "mwMW@%—…"

fn width_of_char(letter: Char) -> Int {
  if narrow.chars.has(letter) { return 34 }
  if wide.chars.has(letter) { return 100 }
  match letter {
    'a'..='z' | '0'..='9' | 'à'..='ÿ' | 'š' | 'ž' => 50
    else => if letter >= '\u{2000}' { 125 } else { 75 }
  }
}

pub fn width_of(text: Str) -> Int { text.chars.list().sum(width_of_char) }

// Cuts up a word that's too long for any row.
fn pieces(word: Str, width: Int) -> List<Text> {
  var done = List<Text>(), piece = ""
  for letter in word.chars {
    if not piece.is_empty() and width_of(piece) + width_of_char(letter) > width {
      done.push(replace(edit piece, ""))
    }

    piece.push_char(letter)
  }

  done + [piece]
}

fn wrap_paragraph(paragraph: Str, width: Int) -> List<Text> {
  var rows = List<Text>(), row = ""
  for word in paragraph.words() {
    for piece in pieces(word, width) {
      if row.is_empty() {
        row = piece
      } else if width_of("{row} {piece}") <= width {
        row.add(" {piece}")
      } else {
        rows.push(replace(edit row, piece))
      }
    }
  }

  rows + [row]
}

// The editor's own line breaks are kept. Even an empty text takes one row.
pub fn wrap(text: Str, width: Int) -> List<Text> {
  var rows = List<Text>()
  for paragraph in text.trim().split('\n') { rows.append(wrap_paragraph(paragraph, width)) }
  rows
}

// The size of font at which one row fits a width, up to `largest`. All three are in millimeters.
pub fn size_to_fit(text: Str, width: F64, largest: F64) -> F64 {
  min(largest, width * 100.0 / F64(max(width_of(text), 1)))
}
