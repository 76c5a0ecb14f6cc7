// The song on show, and the beat maker's own, which is set aside while they try one from a link
// or the menu. Undo and Redo move the two together.
import ./song { Song }

pub type Desk { pub readonly song: Song, set_aside: Song? = none }

pub fn Desk.new(take song: Song) -> Desk {
  claim identical(result.song, song) and identical(result.own_song(), song)

  Desk { song }
}

// This is the one to save.
pub fn Desk.own_song(self) -> read Song { @set_aside else @song }

pub fn Desk.borrowed_song(self) -> Song? {
  if @set_aside is none { none } else { @song }
}

pub fn Desk.borrow(edit self, other: Song) {
  // However many songs you try, your own isn't lost.
  claim identical(@own_song(), (old self).own_song()) and identical(@song, other)

  if @set_aside is none { @set_aside = @song }
  @song = other
}
