// Songs from before there were sections. The digests here were taken from the page of that time.
import codec
import sha256
import ./census { Census }
import ./link { read_link, write_link }
import ./midi { midi_file }
import ./piece { Piece }
import ./presets { Preset }
import ./random_songs { random_song }
import ./song { Song }

// Each song's link, and the cycle, the flags and the MIDI file that it opens with.
fn digest(songs: [Song]) -> Text {
  var bytes = List<u8>()
  for song in songs {
    link = write_link(song)
    opened = read_link(link) else panic("unreadable")
    piece = Piece.of(opened.bar)
    flags = Census.of(piece).flagged.map(it => "{it.first_pass} {it.times} {it.surprise}")
    bytes.extend("{link} {piece.cycle_start} {piece.cycle} {flags.join(",")}")
    bytes.extend(midi_file(piece, opened.tempo, opened.swing))
  }

  codec.hex(sha256.sha256(bytes))[..16]
}

test "songs with no sections are linked, flagged and exported exactly as they were" {
  presets: List<Preset> = [:sixth_time, :first_steps, :clockwork, :blank]
  expect (digest(presets.map(it => it.song())), digest(List.filled_by(60, random_song)))
    == ("a41a81f5644ff0d1", "3eb4650125529478")
}
