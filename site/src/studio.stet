// The song that's being edited, and all that follows from it.
import ./cells { Cell }
import ./census { Census }
import ./hits { Circle, Hit }
import ./piece { Piece }
import ./presets { Preset }
import ./song { Swing, Tempo }

pub var song = Preset.sixth_time.song()

// The piece follows the bar alone, so a change of tempo doesn't unroll it again.
pub live bar = @song.bar
pub live piece = Piece.of(@bar)
pub live census = Census.of(@piece)
pub live impossible = @bar.order.filter(cell => @piece.is_impossible(cell)).sorted()

pub fn put(cell: Cell, hit: Hit?) fails Circle { @song.put(cell, hit) }

pub fn set_tempo(tempo: Tempo) { @song.tempo = tempo }

pub fn set_swing(swing: Swing) { @song.swing = swing }
