import ./hits { note_count }

test "every sound can be heard, doesn't clip, and starts and ends without a click" {
  for voice in Voice.all {
    for note in 0..(if voice.is_pitched { note_count } else { 1 }) {
      samples = render(voice, note)
      expect samples.any(it => it.abs() > 0.1) and samples.all(it => it.abs() < 0.7)
      expect samples[0] == 0.0 and samples[samples.size - 1].abs() < 0.001
    }
  }
}

test "the bell's A is at 440 Hz, and its E at 659" {
  (note, hertz) = each((0, 440), (4, 659))
  half_second = render(:bell, note)[sample_rate / 2..sample_rate]
  var crossings = 0
  for i in 1..half_second.size {
    if (half_second[i - 1] < 0.0) != (half_second[i] < 0.0) { crossings += 1 }
  }

  expect (crossings - hertz).abs() <= 1
}
