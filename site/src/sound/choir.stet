// Plays a page turn as the audience might hear it, and turns the proof's page at the same moment.
import browser
import random
import ../desk
import ../entry
import ../rules/rustle { Ending, turn_ms }
import ../shown
import ./sketch { Chord, chords_round, turn_at }

const voice_gain = 0.07
const rustle_gain = 0.3

// A choir is never quite in tune. These are in cents.
const detunings = [-11, 0, 9]

// A browser allows sound only after a click, so this is made for the first turn that's played.
var audio: AudioContext? = none

pub action play_turn(ending: Ending) {
  skip if running

  chords = chords_round(ending)
  if @audio is none and window.supports("AudioContext") { @audio = AudioContext() }
  if @audio is some(context) {
    now = context.current_time + 0.05
    for chord in chords { sing(context, chord, now) }
    turn_pages(context, now + turn_at)
  }

  // A turn can choose another song, so it's only for someone who is still listening at these pages.
  (spread, touches) = (shown.spread, entry.touches)
  await pause(turn_at)
  if shown.spread == spread and entry.touches == touches { desk.open_at(spread + 1) }
  await pause(chords[chords.size - 1].start + chords[0].length - turn_at)
}

fn pause(seconds: F64) {
  await sleep(Duration.from_ms((seconds * 1000.0).to_int_clamped(0, 60_000)))
}

fn sing(context: AudioContext, chord: Chord, now: F64) {
  (start, end) = (now + chord.start, now + chord.start + chord.length)
  vowel = BiquadFilterNode(context, q: 4, frequency: 650.0 + 500.0 * chord.volume, type: :lowpass)
  breath = GainNode(context, gain: 0)
  breath.gain.set_target_at_time(chord.volume * voice_gain, start, 0.07)
  breath.gain.set_target_at_time(0.0, end, 0.09)
  vowel.connect(breath)
  breath.connect(context.destination)
  for pitch in chord.pitches {
    for cents in detunings {
      voice = OscillatorNode(context, detune: cents, frequency: pitch, type: :sawtooth)
      voice.connect(vowel)
      voice.start(start)
      voice.stop(end + 0.6)
    }
  }
}

fn turn_pages(context: AudioContext, start: F64) {
  paper = AudioBufferSourceNode(context, buffer: rustling(context.sample_rate))
  distance = BiquadFilterNode(context, q: 0.6, frequency: 2800, type: :bandpass)
  paper.connect(distance)
  distance.connect(context.destination)
  paper.start(start)
}

// Thousands of pages make a hiss that swells and fades, with the crackle of the nearest in it.
fn rustling(sample_rate: F64) -> AudioBuffer {
  length = (sample_rate * F64(turn_ms) / 1000.0).to_int_clamped(1, 1_000_000)
  var samples = List<F32>(), noise = random.new(1869), crackle = 0.0
  for at in 0..length {
    progress = F64(at) / F64(length)
    swell = 6.75 * progress * (1.0 - progress) * (1.0 - progress)
    crackle = if noise.below(700) == 0 { noise.float() } else { crackle * 0.996 }
    samples.push(F32((noise.float() * 2.0 - 1.0) * swell * (0.35 + crackle) * rustle_gain))
  }

  buffer = AudioBuffer(length: length, sample_rate: sample_rate)
  buffer.copy_to_channel(samples, 0)
  buffer
}
