import ./presets { Preset }

test "every point of a tile leads to its pass, and the margins to none" (preset: Preset) {
  atlas = Atlas.of(Piece.of(preset.song().bar), each(false, true))
  for pass in 1..=atlas.last_pass() {
    (x, y) = atlas.corner(pass)
    expect atlas.pass_at(x, y) == pass
    expect atlas.pass_at(x + tile_width - 1, y + tile_height - 1) == pass
  }

  expect atlas.pass_at(left_margin - 1, 20) is none
  expect atlas.pass_at(50, atlas.height()) is none
}

expect [12, 13, 30, 31].map(times => weight_of(times, 60))
  == [:rare, :occasional, :occasional, :usual]
