import ./book { Line }
import ./examples { music, note, plain, verse }

fn found(blocks: [Block]) -> List<Text> {
  repeats_in(blocks).map(repeat => "{repeat.reason.name} {repeat.from} to {repeat.to}")
}

test "a repeat goes back to the nearest opening sign" {
  opens = music(Line { opens_repeat: true })
  closes = music(Line { closes_repeat: true })
  expect found([opens, closes, opens, plain(), closes]) == ["repeat 1 to 0", "repeat 4 to 2"]
  expect found([plain(), music(Line { opens_repeat: true, closes_repeat: true })])
    == ["repeat 1 to 1"]
}

test "with no sign before it, a repeat goes to the first line of music" {
  expect found([note(), plain(), music(Line { closes_repeat: true })]) == ["repeat 2 to 1"]
  expect found([plain(), music(Line { leap: :dal_segno }), music(Line { has_segno: true })])
    == ["dal_segno 1 to 0"]
}

test "one line can close a repeat and then leap" {
  signs = [plain(), music(Line { has_segno: true }), music(Line { opens_repeat: true })]
  expect found(signs + [music(Line { closes_repeat: true, leap: :dal_segno })])
    == ["repeat 3 to 2", "dal_segno 3 to 1"]
  expect found(signs + [music(Line { leap: :da_capo })]) == ["da_capo 3 to 0"]
}

test "a verse looks back only if it needs music, and there's some above it" {
  expect found([verse(true), plain(), verse(false), verse(true)]) == ["verse 3 to 1"]
}
