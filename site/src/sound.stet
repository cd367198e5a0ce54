// Whistles, bleats and chimes, which are all made from oscillators.
import browser
import storage
import ./rules/event { Happening }
import ./rules/whistle { Whistle }

live preference = storage.slot("sound", true)
pub live is_on = @preference.value

// A browser allows sound only after a click or a key press, so this is made for the first one.
var audio: AudioContext? = none

pub fn toggle() { @preference.set(not @is_on) }

// A note glides through its pitches, which are in hertz, and its times are in seconds.
data Note {
  pitches: List<F64>,
  delay: F64 = 0.0,
  length: F64,
  volume: F64 = 0.07,
  is_reedy: Bool = false,
}

fn play(note: Note) {
  if not @is_on { return }
  if @audio is none and window.supports("AudioContext") { @audio = AudioContext() }
  context = @audio else return
  start = context.current_time + note.delay

  tone = OscillatorNode(
    context,
    frequency: note.pitches[0],
    type: if note.is_reedy { :sawtooth } else { :sine },
  )
  tone.frequency.set_value_at_time(note.pitches[0], start)
  for i, pitch in note.pitches[1..] {
    tone.frequency.linear_ramp_to_value_at_time(
      pitch,
      start + note.length * F64(i + 1) / F64(note.pitches.size - 1),
    )
  }

  volume = GainNode(context, gain: 0.0)
  volume.gain.set_value_at_time(0.0, start)
  volume.gain.linear_ramp_to_value_at_time(note.volume, start + 0.025)
  volume.gain.linear_ramp_to_value_at_time(note.volume * 0.6, start + note.length * 0.7)
  volume.gain.linear_ramp_to_value_at_time(0.0, start + note.length)
  tone.connect(volume)
  volume.connect(context.destination)
  tone.start(start)
  tone.stop(start + note.length)
}

pub fn blow(whistle: Whistle) {
  match whistle {
    :left => {
      play(Note { pitches: [1500.0, 2100.0], length: 0.11 })
      play(Note { pitches: [2100.0, 2200.0, 1400.0], delay: 0.13, length: 0.22 })
    }
    :right => play(Note { pitches: [1700.0, 1350.0, 1900.0, 2500.0], length: 0.32 })
    :lie_down => play(Note { pitches: [2000.0, 2300.0, 2250.0, 1500.0], length: 0.38 })
  }
}

fn bleat(pitch: F64) {
  quaver = List.filled_by(12, i => pitch * (1.0 - 0.008 * F64(i) + 0.09 * F64(i % 2)))
  play(Note { pitches: quaver, length: 0.55, volume: 0.035, is_reedy: true })
}

fn chime(pitches: [F64]) {
  for i, pitch in pitches {
    play(Note { pitches: [pitch], delay: 0.11 * F64(i), length: 0.25, volume: 0.05 })
  }
}

pub fn announce(what: Happening) {
  match what {
    :challenged(ewe) => bleat(330.0 - 1.7 * F64(ewe.stubbornness))
    :learned(lesson) if lesson.amount > 0 => chime([784.0])
    :settled(verdict) if verdict.outcome == :ewe_gave_way => chime([523.0, 659.0, 784.0])
    :settled(verdict) if verdict.outcome == :dog_backed_down => chime([330.0, 262.0])
    else => {}
  }
}

pub fn celebrate() { chime([523.0, 659.0, 784.0, 1047.0, 784.0, 1047.0]) }
