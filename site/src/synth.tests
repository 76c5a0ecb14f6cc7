import ./hits { note_count }

test "every sound can be heard, doesn't clip, and starts and ends without a click" {
  for voice in Voice.all {
    for note in 0..(if voice.is_pitched { note_count } else { 1 }) {
      samples = render(voice, note)
      expect samples.any(it => it.abs() > 0.1) and samples.all(it => it.abs() < 0.7)
      expect samples[0] == 0.0 and samples[samples.size - 1].abs() < 0.001
    }
  }
}

test "the bell's A is at 440 Hz, and its E at 659" {
  (note, hertz) = each((0, 440), (4, 659))
  half_second = render(:bell, note)[sample_rate / 2..sample_rate]
  var crossings = 0
  for i in 1..half_second.size {
    if (half_second[i - 1] < 0.0) != (half_second[i] < 0.0) { crossings += 1 }
  }

  expect (crossings - hertz).abs() <= 1
}

// How strongly a sound has one pitch in it.
fn strength(samples: [F32], pitch: Int) -> F64 {
  hertz = 27.5 * F64(2.0).pow(F64(pitch - 21) / 12.0)  // A piano's lowest A is pitch 21.
  var across = 0.0, up = 0.0
  for i in 0..samples.size by 4 {
    angle = tau * hertz * F64(i) / F64(sample_rate)
    across += F64(samples[i]) * angle.cos()
    up += F64(samples[i]) * angle.sin()
  }

  (across * across + up * up).sqrt() / F64(samples.size / 4)
}

test "every note and chord sounds the pitches that its MIDI has" {
  for voice in Voice.all.filter(it => it.is_pitched) {
    for note in 0..note_count {
      samples = render(voice, note)
      for pitch in pitches(voice, note) {
        expect strength(samples, pitch) > 0.005
        for other in [pitch - 1, pitch + 1].filter(it => not pitches(voice, note).has(it)) {
          expect strength(samples, pitch) > 2.0 * strength(samples, other)
        }
      }
    }
  }
}
