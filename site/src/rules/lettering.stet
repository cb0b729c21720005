// Wraps text without asking the browser, so that a book has the same pages on every device. Widths
// are in hundredths of the font's size, and are a little generous for Times.

const space_width = 34

fn width_of_char(letter: Char) -> Int {
  match letter {
    'f' | 'i' | 'j' | 'l' | 'r' | 't' | 'I' => 34
    ' ' | '.' | ',' | ';' | ':' | '!' | '\'' | '’' | '(' | ')' | '-' => space_width
    'm' | 'w' | 'M' | 'W' | '@' | '%' | '—' | '…' => 100
    'a'..='z' | '0'..='9' | 'à'..='ÿ' | 'š' | 'ž' => 50
    else => if letter >= '\u{2000}' { 125 } else { 75 }
  }
}

pub fn width_of(text: Str) -> Int {
  var width = 0
  for letter in text.chars { width += width_of_char(letter) }
  width
}

// Cuts up a word that's too long for any row.
fn pieces(word: Str, width: Int) -> List<Text> {
  var done = List<Text>(), piece = "", used = 0
  for letter in word.chars {
    if used > 0 and used + width_of_char(letter) > width {
      done.push(replace(edit piece, ""))
      used = 0
    }

    piece.push_char(letter)
    used += width_of_char(letter)
  }

  done + [piece]
}

fn wrap_paragraph(paragraph: Str, width: Int) -> List<Text> {
  // Nearly every row of a verse fits as it is, and the whole book is measured at each keystroke.
  if width_of(paragraph) <= width { return [paragraph] }

  var rows = List<Text>(), row = "", used = 0
  for word in paragraph.words() {
    for piece in pieces(word, width) {
      needed = width_of(piece)
      if used > 0 and used + space_width + needed <= width {
        row.add(" {piece}")
        used += space_width + needed
      } else {
        if used > 0 { rows.push(row) }
        (row, used) = (piece, needed)
      }
    }
  }

  rows + [row]
}

// The editor's own line breaks are kept. Even an empty text takes one row.
pub fn wrap(text: Str, width: Int) -> List<Text> {
  var rows = List<Text>()
  for paragraph in text.trim().split('\n') { rows.append(wrap_paragraph(paragraph, width)) }
  rows
}

// The size of font at which one row fits a width, up to `largest`. All three are in millimeters.
pub fn size_to_fit(text: Str, width: F64, largest: F64) -> F64 {
  min(largest, width * 100.0 / F64(max(width_of(text), 1)))
}
