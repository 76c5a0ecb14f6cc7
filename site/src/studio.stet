// The song that's being edited, and all that follows from it.
import storage
import extra/undo { History }
import ./cells { Cell }
import ./census { Census }
import ./desk { Desk }
import ./hits { Circle, Hit }
import ./notation { read_song, write_song }
import ./piece { Piece }
import ./presets { Preset }
import ./song { Song, Swing, Tempo }

// This area outlasts a crash of the browser.
live saved = storage.slot(
  "song",
  "",
  area: :unsent,
  from_text: readable,
  to_text: as_written,
  on.outside_change: follow_other_tab(),
)

var desk = Desk(saved_song())
var history = History<Desk>.new()

type Slider = tempo | swing

// The slider that made the latest change, if one did. A run of its changes is undone as one.
var sliding: Slider? = none

pub live song = @desk.song

// The piece follows the bar alone, so a change of tempo doesn't unroll it again.
pub live bar = @song.bar
pub live piece = Piece.of(@bar)
pub live census = Census.of(@piece)
pub live impossible = @piece.impossible_hits()

pub live can_undo = @history.can_undo()
pub live can_redo = @history.can_redo()

pub fn put(cell: Cell, hit: Hit?) fails Circle {
  if @bar.hits.get(cell) == hit { return }
  var changed = copy @song
  changed.put(cell, hit)
  @history.change(edit @desk, it => it = Desk(changed))
  finish_change()
}

// A song from a link or the menu doesn't replace the saved one until it's changed.
pub fn borrow(other: Song) {
  if other != @song { @history.change(edit @desk, it => it.borrow(other)) }
  @sliding = none
}

pub fn set_tempo(tempo: Tempo) { slide(:tempo, it => it.tempo = tempo) }

pub fn set_swing(swing: Swing) { slide(:swing, it => it.swing = swing) }

pub fn undo() {
  if @history.undo(edit @desk) { finish_change() }
}

pub fn redo() {
  if @history.redo(edit @desk) { finish_change() }
}

fn slide(slider: Slider, change: fn(edit Song)) {
  if @sliding != slider { @history.record(@desk) }
  var changed = copy @song
  change(edit changed)
  @desk = Desk(changed)
  finish_change()
  @sliding = slider
}

fn finish_change() {
  @sliding = none
  @saved.set(write_song(@desk.own_song()))
}

// Earlier versions of the page kept the song in :local, and that stands until the next change.
fn saved_song() -> Song {
  text = @saved.found else Storage.get(:local, "song") else ""
  read_song(text) else Preset.sixth_time.song()
}

// The history goes, or Undo would erase the other tab's work. A song that's being tried stays open.
fn follow_other_tab() {
  borrowed = @desk.borrowed_song()
  @desk = Desk(saved_song())
  @history.clear()
  @sliding = none
  if borrowed is some(other) { borrow(other) }
}

// The slot keeps a copy of any text that this turns down, before it saves over it.
fn readable(text: Str) -> Text? { read_song(text).map(write_song) }

fn as_written(text: Text) -> Text { text }
