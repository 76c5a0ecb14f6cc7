import ./piece { Piece }

expect Preset.all.map(preset => Piece.of(preset.song().bar).last_new_pass())
  == [420, 12, 840, 36, 1]

test "every hit in every preset gets to play" (preset: Preset) {
  piece = Piece.of(preset.song().bar)
  expect not piece.bar.order.any(cell => piece.is_impossible(cell))
}

test "the clockwork's four bells meet just once" {
  piece = Piece.of(Preset.clockwork.song().bar)
  passes = List.filled_by(840, i => i + 1)
  expect passes.count(pass => [1, 4, 7, 11].all(step => piece.at(pass)[at(:bell, step)])) == 1
}
