fn silence_in(ending: Ending) -> Text {
  chords = chords_round(ending)
  (chords[2].start - chords[1].start - chords[1].length).to_fixed(1)
}

test "the choir is silent for the line's rest, up to three seconds" {
  expect silence_in(Ending { dynamic: :p, rest: 0, tempo: 60 }) == "0.0"
  expect silence_in(Ending { dynamic: :p, rest: 3, tempo: 120 }) == "1.5"
  expect silence_in(Ending { dynamic: :p, rest: 32, tempo: 30 }) == "3.0"
}

test "each dynamic is louder than the one before" {
  for at in 1..Dynamic.all.size {
    expect volume_of(Dynamic.all[at]) > volume_of(Dynamic.all[at - 1])
  }
}
