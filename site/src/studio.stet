// The song that's being edited, and all that follows from it.
import extra/undo { History }
import ./cells { Cell }
import ./census { Census }
import ./hits { Circle, Hit }
import ./piece { Piece }
import ./presets { Preset }
import ./song { Song, Swing, Tempo }

pub var song = Preset.sixth_time.song()
var history = History<Song>.new()

// Whether the latest change was made with a slider. A run of those is undone as one.
var is_sliding = false

// The piece follows the bar alone, so a change of tempo doesn't unroll it again.
pub live bar = @song.bar
pub live piece = Piece.of(@bar)
pub live census = Census.of(@piece)
pub live impossible = @bar.order.filter(cell => @piece.is_impossible(cell)).sorted()

pub live can_undo = @history.can_undo()
pub live can_redo = @history.can_redo()

pub fn put(cell: Cell, hit: Hit?) fails Circle {
  @history.change(edit @song, it => it.put(cell, hit))
  finish_change()
}

pub fn load(other: Song) {
  @history.change(edit @song, it => it = other)
  finish_change()
}

pub fn set_tempo(tempo: Tempo) { slide(it => it.tempo = tempo) }

pub fn set_swing(swing: Swing) { slide(it => it.swing = swing) }

pub fn undo() {
  if @history.undo(edit @song) { finish_change() }
}

pub fn redo() {
  if @history.redo(edit @song) { finish_change() }
}

fn slide(change: fn(edit Song)) {
  if not @is_sliding { @history.record(@song) }
  change(edit @song)
  finish_change()
  @is_sliding = true
}

fn finish_change() { @is_sliding = false }
