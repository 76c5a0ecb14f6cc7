// Playback, one step at a time: what's sent to the speaker, and which step comes next.
import ./cells { Step, step_count, step_of, voice_of }
import ./conditions { Pass }
import ./piece { Piece, played_up_to }
import ./song { Song }
import ./speaker { Speaker }

// A step of a pass, and the time when it's heard.
pub data Cue { pass: Pass, step: Step, time: F64 }

pub fn sound(piece: Piece, cue: Cue) {
  // The speaker gets each hit that playing up to here would give, once, and nothing else.
  claim Speaker.play.calls.map(call => (call.args.voice, call.args.note))
    == piece.bar.hits.entry_list()
      .filter(it => step_of(it.key) == cue.step and played_up_to(piece.bar, cue.pass)[it.key])
      .map(it => (voice_of(it.key), it.value.note))
  claim before Speaker.play(_, _, time) { identical(time, cue.time) }

  for cell, hit in piece.bar.hits {
    if step_of(cell) == cue.step and piece.at(cue.pass)[cell] {
      Speaker.play(voice_of(cell), hit.note, cue.time)
    }
  }
}

pub fn cue_after(cue: Cue, song: Song, is_looping: Bool) -> Cue {
  // No step is skipped or played twice, except that a looped pass goes back to its top.
  claim if is_looping {
    result.pass == cue.pass and result.step == (cue.step + 1) % step_count
  } else {
    result.pass * step_count + result.step == cue.pass * step_count + cue.step + 1
  }

  time = cue.time + song.seconds_in(cue.step)
  if cue.step + 1 < step_count { return Cue { ..cue, step: cue.step + 1, time } }
  Cue { pass: pass_after(cue.pass, is_looping), step: 0, time }
}

pub fn pass_after(pass: Pass, is_looping: Bool) -> Pass {
  if is_looping { pass } else { pass + 1 }
}
