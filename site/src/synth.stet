// Works out each voice's sound, sample by sample. A hit sounds the same every time.
import math { tau }
import random
import ./cells { Voice }
import ./hits { Note }
import ./scale { pitches }

pub const sample_rate = 44_100

// Every sound fades in and out over these many seconds, so that it doesn't click.
const attack = 0.001
const release = 0.03

table seconds_of(voice: Voice) -> F64 {
  :bell or :keys          => 1.1
  :bass or :kick or :open => 0.4
  :clap or :snare         => 0.25
  :hat                    => 0.09
}

pub fn render(voice: Voice, note: Note) -> List<F32> {
  seconds = seconds_of(voice)
  hertz = pitches(voice, note).map(pitch => 440.0 * F64(2.0).pow(F64(pitch - 69) / 12.0))
  var samples = List<F32>(), rng = random.new(6), last_noise = 0.0
  loop {
    time = F64(samples.size) / F64(sample_rate)
    if time >= seconds { return samples }
    noise = rng.float() * 2.0 - 1.0

    // The difference between neighboring samples is bright, and their sum is dull.
    (bright, dull) = ((noise - last_noise) / 2.0, (noise + last_noise) / 2.0)
    last_noise = noise
    level = match voice {
      :bell => bell(time, hertz[0])
      :keys =>
        tine(time, hertz[0]) + tine(time, hertz[1]) + tine(time, hertz[2]) + tine(time, hertz[3])
      :bass => bass(time, hertz[0])
      :open => cymbal(time, bright) * decay(time, 0.13)
      :hat => cymbal(time, bright) * decay(time, 0.02)
      :clap => clap(time, dull)
      :snare => snare(time, noise)
      :kick => kick(time)
    }

    samples.push(F32(level * min(time / attack, 1.0) * min((seconds - time) / release, 1.0)))
  }
}

fn wave(time: F64, hertz: F64, bend: F64 = 0.0) -> F64 { (tau * hertz * time + bend).sin() }

fn decay(time: F64, seconds: F64) -> F64 { (-time / seconds).exp() }

// The pitched voices bend one wave by another, which dies away first and leaves a pure tone.
fn bell(time: F64, hertz: F64) -> F64 {
  bend = 1.4 * decay(time, 0.12) * wave(time, hertz * 3.5)
  0.22 * decay(time, 0.3) * wave(time, hertz, bend: bend)
}

fn tine(time: F64, hertz: F64) -> F64 {
  bend = 1.3 * decay(time, 0.25) * wave(time, hertz)
  0.075 * decay(time, 0.45) * wave(time, hertz, bend: bend)
}

fn bass(time: F64, hertz: F64) -> F64 {
  bend = (0.9 + 2.0 * decay(time, 0.07)) * wave(time, hertz)
  0.3 * decay(time, 0.3) * (1.8 * wave(time, hertz, bend: bend)).tanh()
}

// The pitch falls from about 200 Hz to 48.
fn kick(time: F64) -> F64 {
  bend = 24.0 * (1.0 - decay(time, 0.025))
  0.65 * (1.6 * decay(time, 0.1) * wave(time, 48.0, bend: bend)).tanh()
}

fn snare(time: F64, noise: F64) -> F64 {
  0.3 * decay(time, 0.035) * wave(time, 190.0) + 0.32 * decay(time, 0.055) * noise
}

// Three quick slaps, and then a tail.
fn clap(time: F64, noise: F64) -> F64 {
  slap = min((time / 0.01).floor(), 3.0)
  0.6 * noise * decay(time - slap * 0.01, if slap < 3.0 { 0.004 } else { 0.05 })
}

fn cymbal(time: F64, noise: F64) -> F64 {
  0.2 * noise + 0.03 * wave(time, 7900.0, bend: 3.0 * wave(time, 1230.0))
}
