// A few seconds of imaginary singing round a page turn. Times are in seconds from its start.
import ../rules/book { Dynamic }
import ../rules/rustle { Ending }

// The line ends, and the pages start to turn, after this long.
pub const turn_at = 2.4

// Nobody wants to sit through the whole of a long rest.
const longest_rest = 3.0

pub data Chord { start: F64, length: F64, pitches: List<F64>, volume: F64 }

table volume_of(dynamic: Dynamic) -> F64 {
  :pp => 0.06
  :p  => 0.11
  :mp => 0.19
  :mf => 0.3
  :f  => 0.65
  :ff => 1.0
}

// These are in D major, in hertz from the basses up.
const tonic = [146.8, 220.0, 293.7, 370.0]
const subdominant = [98.0, 246.9, 293.7, 392.0]
const dominant = [110.0, 220.0, 277.2, 329.6]

// Two chords end the line, and after its rest two more begin the next.
pub fn chords_round(ending: Ending) -> List<Chord> {
  volume = volume_of(ending.dynamic)
  length = turn_at / 2.0
  resume_at = turn_at + min(F64(ending.rest_ms()) / 1000.0, longest_rest)
  [
    Chord { start: 0.0, length, pitches: tonic, volume },
    Chord { start: length, length, pitches: subdominant, volume },
    Chord { start: resume_at, length, pitches: dominant, volume },
    Chord { start: resume_at + length, length, pitches: tonic, volume },
  ]
}
