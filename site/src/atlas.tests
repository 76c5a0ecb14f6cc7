import ./model
import ./presets { Preset }
import ./random_songs { random_track }
import ./sample_bars { short_track }

test "every point of a tile leads to its pass, and the margins to none" (preset: Preset) {
  atlas = Atlas.of(Piece.of(preset.song().bar), each(false, true))
  for pass in 1..=atlas.last_pass() {
    (x, y) = atlas.corner(pass)
    expect atlas.pass_at(x, y) == pass
    expect atlas.pass_at(x + tile_width - 1, y + tile_height - 1) == pass
  }

  expect atlas.pass_at(left_margin - 1, 20) is none
  expect atlas.pass_at(50, atlas.height()) is none
}

expect [12, 13, 30, 31].map(times => weight_of(times, 60))
  == [:rare, :occasional, :occasional, :usual]

test "the band over a row belongs to no pass" {
  atlas = Atlas.of(Piece.of(short_track()), false)
  expect atlas.corner(25) == (36, 92)
  expect [65, 66, 91, 92].map(y => atlas.pass_at(36, y) else 0) == [1, 0, 0, 25]
}

test "each pass lies under its own section's title, and each start is marked" (seed: u32) {
  bar = random_track(seed).bar
  atlas = Atlas.of(Piece.of(bar), each(false, true))
  var pass = 1
  for stretch in atlas.stretches(bar.sections) {
    expect stretch.first_pass == pass
    expect atlas.corner(pass + stretch.passes - 1).1 == atlas.corner(pass).1
    for i in 0..stretch.passes {
      (position, gone) = model.locate(bar, pass) else panic("a track has sections")
      expect stretch.title == "{position + 1}. {bar.sections[position].name}"
      expect (gone == 0) == (stretch.is_start and i == 0)
      pass += 1
    }
  }

  expect pass == atlas.last_pass() + 1
}
