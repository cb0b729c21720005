import ./book { Line }
import ./examples { music, note, plain, verse }

fn verdicts(blocks: List<Block>, tempo: Tempo = 60) -> List<Verdict> {
  song = Song { id: 0, title: "", tempo, blocks }
  List.filled_by(blocks.size, at => point_before(song, at).verdict())
}

test "a short rest hides part of a turn, and a faster tempo shortens the rest" {
  expect Ending { dynamic: :pp, rest: 0, tempo: 60 }.rustle() == 100
  expect Ending { dynamic: :pp, rest: 1, tempo: 60 }.rustle() == 50
  expect Ending { dynamic: :pp, rest: 1, tempo: 120 }.rustle() == 75
  expect Ending { dynamic: :pp, rest: 4, tempo: 120 }.rustle() == 0
  expect Ending { dynamic: :mf, rest: 1, tempo: 60 }.rustle() == 22
}

test "each dynamic lets its own share of a turn be heard" {
  expect Dynamic.all.map(dynamic => Ending { dynamic, rest: 0, tempo: 60 }.rustle())
    == [100, 85, 65, 45, 15, 5]
}

test "a turn is judged by the line that it follows" {
  blocks = [music(Line { closing_rest: 2 }), music(Line { dynamic: :ff }), plain(), plain()]
  expect verdicts(blocks) == [:pause, :rest, :covered, :awkward]
}

test "a note between two lines doesn't make a pause, but one outside the music does" {
  expect verdicts([note(), plain(), note(), plain(), verse(false), note()])
    == [:pause, :pause, :awkward, :awkward, :pause, :pause]
}

test "a no-turn mark reaches past notes, but not past lyrics that end the song" {
  marked = Block { ..plain(), forbids_turn: true }
  expect verdicts([marked, note(), note(), plain(), plain()])
    == [:pause, :forbidden, :forbidden, :forbidden, :awkward]
  expect verdicts([marked, verse(false), verse(false)]) == [:pause, :forbidden, :pause]
}

test "a no-turn mark reaches past unsung lyrics to the next thing that's sung, and no further" {
  marked = Block { ..plain(), forbids_turn: true }
  expect verdicts([marked, verse(false), note(), verse(false), verse(true), plain()])
    == [:pause, :forbidden, :forbidden, :forbidden, :forbidden, :awkward]
}
