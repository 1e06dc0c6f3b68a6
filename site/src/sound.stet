// The pressroom's noises, all of which are synthesized.
import browser
import random
import storage
import ./rules/shift { Event, Shift }
import ./rules/spinner { full_pace }

data Motor { tone: OscillatorNode, volume: GainNode }

// A browser allows sound only after a click or a key press, so these are made when a shift starts.
var audio: AudioContext? = none
var motor: Motor? = none

live muted = storage.slot("flying-splice.muted", false)
pub live is_muted = @muted.value

pub fn toggle() { @muted.set(not @is_muted) }

pub fn switch_on() {
  if @audio is not none or not window.supports("AudioContext") { return }
  context = AudioContext()
  tone = OscillatorNode(context, type: :sawtooth)
  muffler = BiquadFilterNode(context, frequency: 700)
  volume = GainNode(context, gain: 0)
  tone.connect(muffler)
  muffler.connect(volume)
  volume.connect(context.destination)
  tone.start()
  @audio = context
  @motor = Motor { tone, volume }
}

// The motor's whine climbs with the fresh roll's speed.
pub fn follow_motor(shift: Shift) {
  share = F64(shift.spinner.pace) / F64(full_pace)
  is_audible = shift.is_armed() and not @is_muted
  set_motor(50.0 + 170.0 * share * share, if is_audible { 0.05 * min(share, 1.0) } else { 0.0 })
}

pub fn stop_motor() { set_motor(50.0, 0.0) }

fn set_motor(frequency: F64, loudness: F64) {
  (some(context), some(Motor { tone, volume })) = (@audio, @motor) else return
  tone.frequency.set_target_at_time(frequency, context.current_time, 0.03)
  Speaker.set_loudness(context, volume, loudness)
}

// The folder's knife keeps the beat.
pub fn cut_page(number: Int) {
  note(if number % 2 == 0 { 95.0 } else { 70.0 }, 0.07, 0.12)
}

pub fn play(event: Event, shift: Shift) {
  match event {
    :patch_passed => note(1320.0, 0.04, 0.08)
    :missed => hiss(0.15, 0.15)
    :stuck => {
      note(130.0, 0.25, 0.5)
      hiss(0.06, 0.25)
    }
    :held => tune([659.0, 880.0])
    :ended => if shift.is_wrecked() { hiss(2.0, 0.4) } else { tune([523.0, 659.0, 784.0, 1047.0]) }
  }
}

fn tune(frequencies: [F64]) {
  for beat, frequency in frequencies { note(frequency, 0.5, 0.15, delay: 0.11 * F64(beat)) }
}

fn note(frequency: F64, seconds: F64, loudness: F64, delay: F64 = 0.0) {
  context = @audio else return
  sound(
    context,
    OscillatorNode(context, frequency: frequency, type: :triangle),
    seconds,
    loudness,
    delay,
  )
}

fn hiss(seconds: F64, loudness: F64) {
  context = @audio else return
  var rng = random.new(1)
  samples = List.filled_by(8000, _ => F32(rng.float() * 2.0 - 1.0))
  buffer = AudioBuffer(length: samples.size, sample_rate: 12_000)
  buffer.copy_to_channel(Float32Array(samples), 0)
  sound(
    context,
    AudioBufferSourceNode(context, buffer: buffer, loop_value: true),
    seconds,
    loudness,
    0.0,
  )
}

fn sound(
  context: AudioContext,
  source: AudioScheduledSourceNode,
  seconds: F64,
  loudness: F64,
  delay: F64,
) {
  if @is_muted { return }
  Speaker.play(context, source, seconds, loudness, delay)
}

// All that can be heard goes through this port, so that a test can listen.
pub port Speaker {
  play(
    context: AudioContext,
    source: AudioScheduledSourceNode,
    seconds: F64,
    loudness: F64,
    delay: F64,
  )

  set_loudness(context: AudioContext, volume: GainNode, loudness: F64)
}

pub data BrowserSpeaker {}

pub BrowserSpeaker is Speaker {
  // Plays a source, and fades it away.
  fn play(
    self,
    context: AudioContext,
    source: AudioScheduledSourceNode,
    seconds: F64,
    loudness: F64,
    delay: F64,
  ) {
    start = context.current_time + delay
    volume = GainNode(context)
    volume.gain.set_value_at_time(loudness, start)
    volume.gain.exponential_ramp_to_value_at_time(0.001, start + seconds)
    source.connect(volume)
    volume.connect(context.destination)
    source.start(start)
    source.stop(start + seconds)
  }

  fn set_loudness(self, context: AudioContext, volume: GainNode, loudness: F64) {
    volume.gain.set_target_at_time(loudness, context.current_time, 0.03)
  }
}
