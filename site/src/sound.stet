// The performer's music box. Each limb has a note, so that each pose is a chord.
import browser
import storage

import ./rules/show { Coins, Verdict }

// A pentatonic scale, in semitones from middle C, in which no chord can sound wrong.
const limb_notes = [12.0, 16.0, 7.0, 4.0, -12.0, -3.0, -5.0, 21.0]

live setting = storage.slot("theater-in-a-coat-sound", true)
pub live is_on = @setting.value

// A browser allows sound only after a press, so this is made for the first note.
var audio: AudioContext? = none

pub fn toggle() { @setting.set(not @is_on) }

pub fn overture() {
  for order, note in [0.0, 4.0, 7.0, 12.0, 7.0, 12.0] { pluck(note, delay: 0.16 * F64(order)) }
}

pub fn accompany(verdict: Verdict) {
  for order, limb in verdict.pose.raised() {
    pluck(limb_notes[Int(limb)], delay: 0.3 + 0.08 * F64(order))
  }

  // Two notes a semitone apart make a twitch sound sour.
  if not verdict.twitches.is_empty() {
    pluck(-6.0, delay: 0.4)
    pluck(-7.0, delay: 0.4)
  }
}

pub fn clink(coins: Coins) {
  for coin in 0..coins { pluck(28.0 + 3.5 * F64(coin), delay: 0.3 + 0.25 * F64(coin)) }
}

fn pluck(semitones: F64, delay: F64) {
  if not @is_on { return }
  if @audio is none and window.supports("AudioContext") { @audio = AudioContext() }
  context = @audio else return
  start = context.current_time + delay
  tone = OscillatorNode(context, frequency: 261.63 * (semitones / 12.0).exp2(), type: :triangle)
  volume = GainNode(context)
  volume.gain.set_value_at_time(0.09, start)
  volume.gain.exponential_ramp_to_value_at_time(0.001, start + 1.3)
  tone.connect(volume)
  volume.connect(context.destination)
  tone.start(start)
  tone.stop(start + 1.3)
}
