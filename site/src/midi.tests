import codec
import test_tabs { open_tab }
import ./cells { cell_at }
import ./hits { Hit }
import ./model
import ./random_songs { random_song, random_track }
import ./sample_bars { bar_of, fill, hat, intro, kick, only, only_in, short_track }
import ./sample_links { snares_link }
import ./song { Song }
import ./speaker { Speaker }
import ./tab_helpers { MuteSpeaker, click_each }

expect variable_length(0) == [0]
expect variable_length(128) == [0x81, 0]
expect variable_length(0x100000) == [0xC0, 0x80, 0]

test "a piece of two passes is written byte for byte" {
  piece = Piece.of(bar_of([(kick, []), (hat, [only(2, 2)])]))
  expected = [
    "4d546864 00000006 0000 0001 00c8 4d54726b 0000002f",
    "00 ff5103 07a120 00c00b 00c104 00c226",
    "00 992464 19 992400",    // The kick is at tick 0,
    "8607 992464 19 992400",  // and again at 800.
    "816b 992a64 19 992a00",  // The swung hat is at 1,060.
    "8403 ff2f00",            // The second pass ends at 1,600.
  ]
  expect codec.hex(midi_file(piece, 120, 60)) == expected.join("").replace(" ", "")
}

// A tick, a velocity, a channel and a pitch. Sorted, a note's end comes before the next one's
// start.
type Event = (Int, Int, Int, Int)

data Track {
  beat_micros: Int = 0,
  events: List<Event> = [],
  markers: List<(Int, Text)> = [],
  ticks: Int = 0,
}

fn read_number(file: [u8], edit at: Int) -> Int {
  var number = 0
  loop {
    number = number * 128 + file[at] % 128
    at += 1
    if file[at - 1] < 128 { return number }
  }
}

// Reads a file as other music software would.
fn read_track(file: [u8]) -> Track {
  expect file.be32(18) == u32(file.size - 22)
  var track = Track {}, at = 22
  while at < file.size {
    track.ticks += read_number(file, edit at)
    at += match file[at..] {
      [0xFF, 0x51, 3, high, middle, low, ..] => {
        track.beat_micros = (Int(high) * 256 + middle) * 256 + low
        6
      }
      [0xC0..=0xCF, _, ..] => 2
      [0x90..=0x9F, pitch, force, ..] => {
        track.events.push((track.ticks, Int(force), Int(file[at] % 16), Int(pitch)))
        3
      }
      [0xFF, 0x06, ..] => {
        var start = at + 2
        size = read_number(file, edit start)
        track.markers.push((track.ticks, file[start..start + size].utf8() else panic("not text")))
        start + size - at
      }
      [0xFF, 0x2F, 0] => 3
      else => panic("an unknown message")
    }
  }

  track
}

test "the silent passes at the end of a cycle are kept" {
  piece = Piece.of(bar_of([(kick, [only(1, 4)])]))
  expect read_track(midi_file(piece, 120, 50)).ticks == 4 * 800
}

// Am7, Bm7♭5, Cmaj7, Dm7, Em7, Fmaj7 and G7 from the A below middle C, and Am7 an octave up.
const chords = [
  [57, 60, 64, 67], [57, 59, 62, 65], [59, 60, 64, 67], [57, 60, 62, 65], [59, 62, 64, 67],
  [57, 60, 64, 65], [59, 62, 65, 67], [69, 72, 76, 79],
]

fn channel_and_pitches(row: Int, note: Int) -> (Int, List<Int>) {
  match row {
    0 => (0, [[69, 71, 72, 74, 76, 77, 79, 81][note]])
    1 => (1, chords[note][..])
    2 => (2, [[33, 35, 36, 38, 40, 41, 43, 45][note]])
    else => (9, [[46, 42, 39, 38, 36][row - 3]])
  }
}

test "any song's file has the notes of its sections, or else its lead-in and cycle" (seed: u32) {
  song = each(random_song(seed), random_track(seed))
  hits = song.bar.hits
  lead_in = if song.bar.sections.is_empty() { model.lead_in(song.bar) } else { 0 }
  passes = lead_in + model.cycle(song.bar)
  var expected = List<Event>(), marked = List<(Int, Text)>()
  for pass in 1..=passes {
    if model.locate(song.bar, pass) is some((position, 0)) {
      marked.push((800 * (pass - 1), song.bar.sections[position].name))
    }

    for cell in model.playing(song.bar, pass) {
      tick = 800 * (pass - 1) + 50 * (cell % 16) + if cell % 2 == 1 { song.swing - 50 } else { 0 }
      (channel, chord) = channel_and_pitches(cell / 16, hits[cell].note)
      for pitch in chord {
        expected.extend([(tick, 100, channel, pitch), (tick + 25, 0, channel, pitch)])
      }
    }
  }

  track = read_track(midi_file(Piece.of(song.bar), song.tempo, song.swing))
  expect track.events.sorted() == expected.sorted()
  expect track.events == track.events.sorted_by(it => (it.0, it.1))
  expect track.beat_micros == 60_000_000 / song.tempo
  expect track.ticks == 800 * passes and track.markers == marked
}

test "a track's file has its sections once through, each marked, and nothing for a lead-in" {
  var song = Song { bar: short_track(), tempo: 120, swing: 50 }
  song.put(cell_at(:bell, 8), Hit { conditions: [:after_hit(fill), only_in(intro)] })
  track = read_track(midi_file(Piece.of(song.bar), 120, 50))
  struck = track.events.filter(it => it.1 > 0)
  expect (struck.count(it => it.3 == 36), struck.count(it => it.3 == 38)) == (24, 26)
  expect struck.all(it => it.2 == 9) and track.ticks == 28 * 800
  expect track.markers == [(0, "Intro"), (4 * 800, "Verse"), (20 * 800, "Drop")]
}

test "a silent section is marked, even with a name of over 127 bytes" {
  name = "👩‍🎤".repeat(20)
  bar = Bar.empty().with_sections([intro, Section { id: 1, name }])
  expect read_track(midi_file(Piece.of(bar), 120, 50)).markers == [(0, "Intro"), (3200, name)]
}

test "the file has a slid row on its new steps" with test_tabs, Speaker = MuteSpeaker {} {
  tab = open_tab(snares_link)
  click_each(tab, ["Snare 5", "Slide row right", "Save MIDI"])
  struck = read_track(tab.downloads()[0].body).events.filter(it => it.1 > 0)
  ticks = model.passes(5, 28).map(pass => 800 * (pass - 1) + 250) + [800 * 19, 800 * 27]
  expect struck.size == 26 and struck == ticks.sorted().map(tick => (tick, 100, 9, 38))
}
