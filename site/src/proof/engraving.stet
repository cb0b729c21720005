// Works out the shapes that stand in for a line of music. The notes are made up, and only the
// height, the words and the signs are the editor's. Lengths are in millimeters.
import random
import ../rules/book { Line }
import ../rules/lettering { width_of }

// Above the top staff, there's room for the dynamic and the signs.
const headroom = 4.0
const clef_width = 11.0
pub const rest_width = 18.0

pub data Word { x: F64, text: Text }

// `space` is the distance between two of a staff's lines. The texts are SVG paths.
pub data Engraving {
  staff_tops: List<F64>,
  space: F64,
  rules: Text,
  heads: Text,
  stems: Text,
  words: List<Word>,
  font_size: F64,
  words_drop: F64,
}

// Where the words and the notes go along the line, which is the same for every staff.
data Phrase { words: List<Word>, notes: List<F64>, bars: List<F64>, font_size: F64 }

fn syllables_in(word: Str) -> Int {
  var count = 0, was_vowel = false
  for letter in word.chars {
    is_vowel = "aeiouyõäöüAEIOUÕÄÖÜ".chars.has(letter)
    if is_vowel and not was_vowel { count += 1 }
    was_vowel = is_vowel
  }

  count.clamp(1, 6)
}

fn share_of(word: Str) -> F64 { F64(width_of(word) + 70 * syllables_in(word)) }

fn phrase(text: Str, start: F64, end: F64) -> Phrase {
  words = (if text.is_blank() { "la lala lala la lala" } else { text }).words().list()
  scale = (end - start) / words.map(share_of).sum()
  var result = Phrase { words: [], notes: [], bars: [], font_size: min(3.9, scale * 100.0) }
  var x = start, notes_in_bar = 0
  for word in words {
    if notes_in_bar >= 3 {
      result.bars.push(x)
      notes_in_bar = 0
    }

    width = share_of(word) * scale
    count = syllables_in(word)
    inset = min(4.0, 35.0 * scale)
    if not text.is_blank() { result.words.push(Word { x: x + inset, text: word }) }
    for at in 0..count {
      result.notes.push(x + inset + 1.5 + (width - inset) * F64(at) / F64(count))
    }

    notes_in_bar += count
    x += width
  }

  result
}

fn coordinates(x: F64, y: F64) -> Text { "{x.to_fixed(2)} {y.to_fixed(2)}" }

fn Engraving.add_staff(edit self, top: F64, width: F64, bars: [F64]) {
  for rule in 0..5 {
    @rules.add("M{coordinates(0.0, top + F64(rule) * @space)}H{width}")
  }

  for x in bars { @rules.add("M{coordinates(x, top)}v{@space * 4.0}") }
}

// A step is half a space, counted down from the staff's top line.
fn Engraving.add_note(edit self, x: F64, top: F64, step: Int) {
  y = top + F64(step) * @space / 2.0
  (reach, rise) = (@space * 0.58, @space * 0.22)
  arc = "a{coordinates(@space * 0.62, @space * 0.42)} -22 0 1 "
  @heads.add("M{coordinates(x - reach, y + rise)}{arc}{coordinates(2.0 * reach, -2.0 * rise)}")
  @heads.add("{arc}{coordinates(-2.0 * reach, 2.0 * rise)}z")
  direction = if step > 3 { 1.0 } else { -1.0 }
  @stems.add(
    "M{coordinates(x + direction * (reach - 0.08), y - direction * rise)}v{-direction * 3.0 * @space}"
  )
}

// The same seed always gives the same tune, so a line keeps its look as it moves between pages.
pub fn engrave(line: Line, text: Str, width: F64, seed: Int) -> Engraving {
  staves = max((line.height - 2) / 16, 1)
  slot = (F64(line.height) - headroom) / F64(staves)
  space = min(1.75, slot / 8.0)
  end = width - if line.closing_rest > 0 { rest_width } else { 4.0 }
  laid = phrase(text, clef_width, end)
  var engraving = Engraving {
    staff_tops: List.filled_by(
      staves,
      at => headroom + F64(at) * slot + (slot - space * 8.0) / 3.0,
    ),
    space,
    rules: "",
    heads: "",
    stems: "",
    words: laid.words,
    font_size: min(laid.font_size, space * 2.4),
    words_drop: space * 7.2,
  }

  var tune = random.new(u64.wrap(seed))
  bars = laid.bars + if line.closing_rest > 0 { [end, width] } else { [width] }
  for top in copy engraving.staff_tops {
    engraving.add_staff(top, width, bars)
    var step = 2 + tune.below(4)
    for x in laid.notes {
      step = (step + tune.below(5) - 2).clamp(1, 7)
      engraving.add_note(x, top, step)
    }
  }

  engraving
}

pub fn Engraving.top(self) -> F64 { @staff_tops[0] }
pub fn Engraving.bottom(self) -> F64 { @staff_tops[@staff_tops.size - 1] + 4.0 * @space }
