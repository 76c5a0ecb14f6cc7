// Plays synthesized sounds through Web Audio. It's behind a port, so that tests can listen in.
import browser
import ./cells { Voice }
import ./hits { Note }
import ./synth { render, sample_rate }

// Times are in seconds, on the clock of `seconds_now`.
pub port Speaker {
  // Opens the audio output. Call it from a click or a key press, since a browser allows no sound
  // until then.
  open()

  // While this is on, the browser takes the page to be playing, even through a long silence.
  // Otherwise it would slow the timers of a hidden tab.
  keep_awake(is_on: Bool)

  // Does the slow part of playing a sound ahead of time.
  prepare(voice: Voice, note: Note)
  play(voice: Voice, note: Note, time: F64)

  // Withdraws the sounds that are due at this time or later, and lets the others ring.
  take_back(from: F64)

  // Stops all that's sounding, or waiting to.
  hush()
}

pub fn seconds_now() -> F64 { F64(Clock.monotonic_micros()) / 1_000_000.0 }

// How far the two clocks may drift apart, in seconds, before they're lined up again.
const most_drift = 0.04

// No sound lasts this many seconds.
const longest_sound = 2.0

// How many seconds a new limiter gets to open in.
const warm_up = 0.06

// Chromium counts any level above 1/4096 as sound. A steady one can't be heard.
const hum_level = 0.0005

// No sound may start before `ready_at`, which is on the audio clock.
data Output { audio: AudioContext, limiter: DynamicsCompressorNode, ready_at: F64 }
data Sound { time: F64, source: AudioBufferSourceNode }

var output: Output? = none
var bus: GainNode? = none
var hum: ConstantSourceNode? = none
var buffers = Map<(Voice, Note), AudioBuffer>()
var recent = List<Sound>()
var clock_offset = 0.0

pub data WebSpeaker {}

pub WebSpeaker is Speaker {
  fn open(self) { open_output() }
  fn keep_awake(self, is_on: Bool) { set_hum(is_on) }
  fn prepare(self, voice: Voice, note: Note) { prepare_sound(voice, note) }
  fn play(self, voice: Voice, note: Note, time: F64) { start_sound(voice, note, time) }
  fn take_back(self, from: F64) { stop_sounds(from) }
  fn hush(self) { close_bus() }
}

fn open_output() {
  if @output is none and window.supports("AudioContext") { @output = new_output() }
  audio = @output?.audio else return
  if audio.state != :running { wake(audio) }
}

// The limiter keeps crowded steps from clipping. Chromium's starts out closed, and only opens while
// it's fed, so it first gets a trace of a signal and a quick release.
fn new_output() -> Output {
  audio = AudioContext()
  limiter = DynamicsCompressorNode(audio, threshold: -6.0, knee: 4.0, ratio: 12.0, attack: 0.001)
  limiter.connect(audio.destination)

  ready_at = audio.current_time + warm_up
  limiter.release.value = 0.0
  limiter.release.set_value_at_time(0.25, ready_at)
  feed = ConstantSourceNode(audio, offset: 0.000001)
  feed.connect(limiter)
  feed.start()
  feed.stop(ready_at)
  Output { audio, limiter, ready_at }
}

fn set_hum(is_on: Bool) {
  if @hum.take() is some(humming) { humming.stop() }
  if is_on and @output?.audio is some(audio) {
    source = ConstantSourceNode(audio, offset: hum_level)
    source.connect(audio.destination)
    source.start()
    @hum = source
  }
}

fn prepare_sound(voice: Voice, note: Note) {
  if @output is not none { _ = buffer_for(voice, note) }
}

fn start_sound(voice: Voice, note: Note, time: F64) {
  Output { audio, limiter, ready_at } = @output else return
  source = AudioBufferSourceNode(audio, buffer: buffer_for(voice, note))
  source.connect(open_bus(audio, limiter))
  source.start(max(audio_time(audio, time), ready_at))
  now = seconds_now()
  @recent.retain(sound => sound.time + longest_sound > now)
  @recent.push(Sound { time, source })
}

fn stop_sounds(from: F64) {
  for sound in @recent {
    if sound.time >= from { sound.source.stop() }
  }
}

fn close_bus() {
  closing = @bus.take() else return
  closing.gain.set_target_at_time(0.0, closing.context.current_time, 0.01)
}

action wake(audio: AudioContext) {
  restart if running

  await audio.resume() catch e { Log.line("the sound couldn't be started: {e}") }
}

fn buffer_for(voice: Voice, note: Note) -> AudioBuffer {
  if @buffers.get((voice, note)) is some(known) { return known }
  samples = render(voice, note)
  buffer = AudioBuffer(length: samples.size, sample_rate: sample_rate)
  buffer.copy_to_channel(samples, 0)
  @buffers[(voice, note)] = buffer
  buffer
}

// All sounds since the last hush go through one volume control, so that they can be cut together.
fn open_bus(audio: AudioContext, limiter: DynamicsCompressorNode) -> GainNode {
  if @bus is some(bus) { return bus }
  volume = GainNode(audio, gain: 0.7)
  volume.connect(limiter)
  @bus = volume
  volume
}

// The audio clock ticks coarsely, so reading it afresh for each sound would make the rhythm uneven.
fn audio_time(audio: AudioContext, time: F64) -> F64 {
  offset = audio.current_time - seconds_now()
  if (offset - @clock_offset).abs() > most_drift { @clock_offset = offset }
  time + @clock_offset
}
