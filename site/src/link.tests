import ./random_songs { random_song, random_track }
import ./sample_bars { short_track }

test "a link that has been copied keeps its meaning" {
  song = read_song("90-50-112_0_x66-100_0_u112") else panic("unreadable")
  expect write_link(song) == "v90-50-112_0_x66-100_0_u112z"
  expect read_link(each("v90-50-112_0_x66-100_0_u112z", "90-50-112_0_x66-100_0_u112")) == song
}

test "an older link to a track keeps its meaning" {
  link = "120-50-112_0-66_0-100_0-111_0_e-92_0_o88-48_0_b_i4"
    + ".0_4_192_c_496e74726f.1_16_0_c_5665727365.2_8_16_c_44726f70"
  song = Song { bar: short_track(), tempo: 120, swing: 50 }
  expect read_link(link) == song and write_song(song) == link
}

test "any song's link opens only when it's whole" (seed: u32) {
  song = each(random_song(seed), random_track(seed))
  text = write_link(song)
  for size in 0..text.size { expect read_link(text[..size]) is none }
  expect read_link(text) == song
}
