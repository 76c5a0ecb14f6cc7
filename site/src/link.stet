// The part of a link that follows the #, which is a song's notation between a "v" and a "z".
//
// Older links have the notation alone, which starts with a number. So the "v" says that a "z" has
// to follow, and since the notation has no "z", a link that's cut short lacks it. Both are letters,
// because mail and chat programs leave punctuation off the end of a link.
import ./notation { is_same_song, read_song, write_song }
import ./song { Song }

pub fn write_link(song: Song) -> Text { "v{write_song(song)}z" }

pub fn read_link(text: Str) -> Song? {
  rest = text.strip_prefix("v") else return read_song(text)
  read_song(try rest.strip_suffix("z"))
}

pub proof fn whole_link_opens_its_song(song: Song) {
  claim read_link(write_link(song)) is some(found) and is_same_song(found, song)
}

pub proof fn cut_link_opens_nothing(song: Song, cut: Str) {
  require cut.bytes.is_prefix_of(write_link(song)) and cut != write_link(song)
  claim read_link(cut) is none
}

pub proof fn older_link_opens_as_before(text: Str) {
  claim if read_song(text) is some(song) { identical(read_link(text), some(song)) }
}
