import codec
import ./helpers { bar_of, hat, kick, only }

expect variable_length(0) == [0]
expect variable_length(128) == [0x81, 0]
expect variable_length(0x100000) == [0xC0, 0x80, 0]

test "a piece of two passes is written byte for byte" {
  piece = Piece.of(bar_of([(kick, []), (hat, [only(2, 2)])]))
  expected = [
    "4d546864 00000006 0000 0001 00c8 4d54726b 0000002e",
    "00 ff5103 07a120 00c00b 00c104 00c226",
    "00 992464 19 992400",    // The kick is at tick 0,
    "8607 992464 19 992400",  // and again at 800.
    "816b 992a64 19 992a00",  // The swung hat is at 1,060.
    "00 ff2f00",
  ]
  expect codec.hex(midi_file(piece, 120, 60)) == expected.join("").replace(" ", "")
}
