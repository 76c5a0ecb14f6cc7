import ./random_songs { random_song, random_track }

test "a link that has been copied keeps its meaning" {
  song = read_song("90-50-112_0_x66-100_0_u112") else panic("unreadable")
  expect write_link(song) == "v90-50-112_0_x66-100_0_u112z"
  expect read_link(each("v90-50-112_0_x66-100_0_u112z", "90-50-112_0_x66-100_0_u112")) == song
}

test "any song's link opens only when it's whole" (seed: u32) {
  song = each(random_song(seed), random_track(seed))
  text = write_link(song)
  for size in 0..text.size { expect read_link(text[..size]) is none }
  expect read_link(text) == song
}
