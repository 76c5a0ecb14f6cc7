import ./sample_bars { bar_of, kick, snare }

test "removing a hit opens the way for a condition that it blocked" {
  var song = Song { bar: bar_of([(kick, [:unless(snare)]), (snare, [])]), tempo: 100, swing: 50 }
  listener = Hit { conditions: [:unless(kick)] }
  expect song.put(snare, listener) fails Circle { .. }
  song.put(kick, none)
  song.put(snare, listener)
  song.put(kick, Hit {})
  expect song.bar.order == [kick, snare]
}
