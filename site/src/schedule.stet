// The cues that playback has sent to the speaker ahead of time, and the one that it will send next.
import ./conditions { Pass }
import ./cues { Cue, cue_after, sound }
import ./piece { Piece }
import ./song { Song }
import ./speaker { Speaker }

// Sounds are sent this many seconds early, so that a busy page doesn't make them late.
const lookahead = 0.2

// `sent` is in order of time.
pub type Schedule { next: Cue, sent: List<Cue> = [] }

pub fn Schedule.new(first: Cue) -> Schedule { Schedule { next: first } }

// If the top of a pass is in sight, and it's another pass's, this one takes its place.
pub fn Schedule.lead_to(edit self, pass: Pass) {
  top = @sent.first_where(cue => cue.step == 0) else @next
  if top.step == 0 and top.pass != pass { @rewind_to(Cue { ..top, pass }) }
}

// Takes back all that has yet to be heard, so that it's sent afresh.
pub fn Schedule.take_back_unheard(edit self, now: F64) {
  if @sent.first_where(cue => cue.time > now) is some(unheard) { @rewind_to(unheard) }
}

pub fn Schedule.send_ahead(edit self, now: F64, piece: Piece, song: Song, is_looping: Bool) {
  // After a stall, carry on from the same step rather than rush through those that were missed.
  @next.time = max(@next.time, now)
  while @next.time < now + lookahead {
    sound(piece, @next)
    @sent.push(@next)
    @next = cue_after(@next, song, is_looping)
  }
}

// Forgets the cues whose time has come, and returns the latest of them.
pub fn Schedule.drop_heard(edit self, now: F64) -> Cue? {
  latest = @sent.last_where(cue => cue.time <= now)
  @sent.retain(cue => cue.time > now)
  latest
}

fn Schedule.rewind_to(edit self, take next: Cue) {
  Speaker.take_back(next.time)
  @sent.retain(cue => cue.time < next.time)
  @next = next
}
