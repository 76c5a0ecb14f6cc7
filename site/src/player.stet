// Which pass is on show, and the playback that moves it on.
import ./cells { Cell, Step, voice_of }
import ./conditions { Pass }
import ./cues { Cue, cue_after, pass_after, sound }
import ./speaker { Speaker, seconds_now }
import ./studio

// Sounds are handed over this many seconds early, so that a busy page doesn't make them late.
const lookahead = 0.2
const start_delay = 0.06

pub var pass: Pass = 1
pub var step: Step? = none
pub var is_playing = false
pub var is_looping = false
var jump_count = 0

pub live place = studio.bar.place_of(@pass)

pub fn jump_to(target: Pass) {
  @pass = target
  @jump_count += 1
  fall_silent()
}

pub fn move_by(passes: Int) {
  if @pass + passes >= 1 { jump_to(@pass + passes) }
}

pub fn toggle_playing() {
  @is_playing = not @is_playing
  fall_silent()
  if @is_playing {
    Speaker.open()
    for cell, hit in studio.bar.hits { Speaker.prepare(voice_of(cell), hit.note) }
  }

  Speaker.keep_awake(@is_playing)
}

pub fn toggle_looping() { @is_looping = not @is_looping }

// Lets a hit be heard by itself, unless that would spoil the playback or its voice is off.
pub fn audition(cell: Cell) {
  hit = studio.bar.hits.get(cell) else return
  Speaker.open()
  Speaker.prepare(voice_of(cell), hit.note)
  if @is_playing or @place.is_off(voice_of(cell)) { return }
  Speaker.play(voice_of(cell), hit.note, seconds_now())
}

fn fall_silent() {
  @step = none
  Speaker.hush()
}

task play {
  run while @is_playing
  restart on @jump_count

  var next = Cue { pass: @pass, step: 0, time: seconds_now() + start_delay }
  var handed_over = List<Cue>(), sections = copy studio.bar.sections
  loop {
    now = seconds_now()

    // The coming pass is chosen ahead of time, and Loop may have been switched since.
    coming = pass_after(@pass, @is_looping)
    top = handed_over.first_where(cue => cue.step == 0) else next
    if @step is not none and top.step == 0 and top.pass != coming {
      Speaker.take_back(top.time)
      next = Cue { ..top, pass: coming }
      handed_over.retain(cue => cue.time < next.time)
    }

    // A sound that's been handed over may belong to a voice that's now off there.
    if sections != studio.bar.sections
        and handed_over.first_where(cue => cue.time > now) is some(due) {
      Speaker.take_back(due.time)
      next = due
      handed_over.retain(cue => cue.time < next.time)
    }

    sections = copy studio.bar.sections

    // After a stall, carry on from the same step rather than rush through those that were missed.
    next.time = max(next.time, now)
    while next.time < now + lookahead {
      sound(studio.piece, next)
      handed_over.push(next)
      next = cue_after(next, studio.song, @is_looping)
    }

    if handed_over.last_where(cue => cue.time <= now) is some(heard) {
      @pass = heard.pass
      @step = heard.step
    }

    handed_over.retain(cue => cue.time > now)
    await sleep(20ms)
  }
}
