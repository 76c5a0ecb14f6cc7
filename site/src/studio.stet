// The song that's being edited, and all that follows from it.
import page
import ./bar { Bar }
import ./cells { Cell }
import ./census { Census }
import ./hits { Circle, Hit }
import ./library { SongId }
import ./notation { read_song }
import ./piece { Piece }
import ./presets { Preset }
import ./session { Session, Slider }
import ./shelf
import ./song { Song, Swing, Tempo }

var session = Session(Map(), Preset.sixth_time.song())

// The saved songs take a moment to be read.
pub var is_ready = false

pub live song = @session.song
pub live open_id = @session.open_id

// The piece follows the bar alone, so a change of tempo doesn't unroll it again.
pub live bar = @song.bar
pub live piece = Piece.of(@bar)
pub live census = Census.of(@piece)
pub live impossible = @piece.impossible_hits()

pub live can_undo = @session.can_undo()
pub live can_redo = @session.can_redo()

pub fn put(cell: Cell, hit: Hit?) fails Circle {
  if @bar.hits.get(cell) == hit { return }
  var changed = copy @song
  changed.put(cell, hit)
  change(changed, none)
}

pub fn set_bar(bar: Bar) { change(Song { ..@song, bar }, none) }

pub fn set_tempo(tempo: Tempo) { change(Song { ..@song, tempo }, :tempo) }

pub fn set_swing(swing: Swing) { change(Song { ..@song, swing }, :swing) }

// A song from a link or the menu doesn't join My songs until it's changed.
pub fn try_out(other: Song) { @session.try_out(other) }

pub fn choose(id: SongId) { @session.choose(id) }

pub fn undo() { save(@session.undo() else return) }

pub fn redo() { save(@session.redo() else return) }

fn change(changed: Song, slider: Slider?) {
  if changed != @song { save(@session.change(changed, slider, page.uuid())) }
}

// The shelf has the last word, since it won't list a song that has been deleted.
fn save(id: SongId) {
  shelf.save(id, @session.library.get(id))
  @session.follow(shelf.library)
}

task follow_shelf {
  run while not shelf.is_loading
  restart on shelf.library

  if @is_ready {
    @session.follow(shelf.library)
  } else {
    // The earlier song can still be tried in a browser that won't give us the list.
    earlier = if shelf.is_unavailable { read_song(shelf.earlier_song else "") } else { none }
    @session = Session(shelf.library, earlier else @song)
    @is_ready = true
  }
}
