import ./presets { Preset }
import ./random_songs { random_song, random_track }
import ./sample_bars { drop, except, only, verse }

test "every preset reads back" (preset: Preset) {
  expect read_song(write_song(preset.song())) == preset.song()
}

test "any song reads back, from text that a link needn't escape" (seed: u32) {
  song = each(random_song(seed), random_track(seed))
  text = write_song(song)
  expect read_song(text) == song
  expect text.bytes.all(byte => byte is '0'..='9' | 'a'..='z' | '-' | '_' | '.')
}

test "each letter keeps its meaning" {
  text = "90-66-32_4_o25_x66_w1_u2_h3_r4_s_i5_b_e"
  song = read_song(text) else panic("unreadable")
  conditions: List<Condition> = [
    only(2, 5), except(6, 6), :along_with(1), :unless(2), :after_hit(3), :after_rest(4),
    :after_silence, :only_in(Ticks { bits: 5 }), :section_start, :section_end,
  ]
  expect (song.tempo, song.swing) == (90, 66)
  expect song.bar.hits.get(32) == Hit { note: 4, conditions }
  expect write_song(song) == text
}

test "damaged text and circles are refused" {
  expect read_song(each("", "90", "9-50", "90-99", "90-50-")) is none
  hits = each(
    "128_0",
    "1_8",
    "1_0-1_0",
    "1_0_",
    "1_0_é",
    "1_0_o43",
    "1_0_o19",
    "1_0_o03",
    "1_0_q2",
    "1_0_w128",
    "1_0_i65536",
    "1_0_b1",
    "1_0_u2-2_0_h1",
  )
  expect read_song("90-50-{hits}") is none
}

test "a section's parts keep their meaning" {
  text = "90-50.2_8_16_c_44726f70.1_16_0_k_5665727365"
  song = read_song(text) else panic("unreadable")
  expect song.bar.sections == [drop, Section { ..verse, keeps_counting: true }]
  expect write_song(song) == text
}

test "damaged sections are refused" {
  expect read_song("90-50.0_8_0_c_41") is not none
  sections = each(
    "",
    "0_8_0_c",
    "0_8_0_c_41_",
    "16_8_0_c_41",
    "0_0_0_c_41",
    "0_65_0_c_41",
    "0_8_256_c_41",
    "0_8_0_x_41",
    "0_8_0_c_",
    "0_8_0_c_20",
    "0_8_0_c_4",
    "0_8_0_c_ff",
    "0_8_0_c_{"41".repeat(21)}",
    "0_8_0_c_41.0_8_0_c_42",
  )
  expect read_song("90-50.{sections}") is none
}
