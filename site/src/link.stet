// The part of a link that follows the #.
import ./notation { is_same_song, read_song, write_song }
import ./song { Song }

pub fn write_link(song: Song) -> Text { write_song(song) }

pub fn read_link(text: Str) -> Song? { read_song(text) }

pub proof fn whole_link_opens_its_song(song: Song) {
  claim read_link(write_link(song)) is some(found) and is_same_song(found, song)
}

pub proof fn cut_link_opens_nothing(song: Song, cut: Str) {
  require cut.bytes.is_prefix_of(write_link(song)) and cut != write_link(song)
  claim read_link(cut) is none
}

pub proof fn older_link_opens_as_before(text: Str) {
  claim if read_song(text) is some(song) { identical(read_link(text), some(song)) }
}
