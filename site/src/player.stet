// Which pass is on show, and the playback that moves it on.
import ./cells { Cell, Step, voice_of }
import ./conditions { Pass }
import ./cues { Cue, pass_after }
import ./schedule { Schedule }
import ./speaker { Speaker, seconds_now }
import ./studio

// The first step is heard this many seconds after Play or a jump.
const start_delay = 0.06

pub var pass: Pass = 1
pub var step: Step? = none
pub var is_playing = false
pub var is_looping = false
var jump_count = 0

pub live place = studio.bar.place_of(@pass)

pub fn jump_to(target: Pass) {
  @pass = target
  @jump_count += 1
  fall_silent()
}

pub fn move_by(passes: Int) {
  if @pass + passes >= 1 { jump_to(@pass + passes) }
}

pub fn toggle_playing() {
  @is_playing = not @is_playing
  fall_silent()
  if @is_playing {
    Speaker.open()
    for cell, hit in studio.bar.hits { Speaker.prepare(voice_of(cell), hit.note) }
  }

  Speaker.keep_awake(@is_playing)
}

pub fn toggle_looping() { @is_looping = not @is_looping }

// Lets a hit be heard by itself, unless that would spoil the playback or its voice is off.
pub fn audition(cell: Cell) {
  hit = studio.bar.hits.get(cell) else return
  Speaker.open()
  Speaker.prepare(voice_of(cell), hit.note)
  if @is_playing or @place.is_off(voice_of(cell)) { return }
  Speaker.play(voice_of(cell), hit.note, seconds_now())
}

fn fall_silent() {
  @step = none
  Speaker.hush()
}

fn move_playhead(cue: Cue) {
  @pass = cue.pass
  @step = cue.step
}

task play {
  run while @is_playing
  restart on @jump_count

  var schedule = Schedule(Cue { pass: @pass, step: 0, time: seconds_now() + start_delay })
  var sections = copy studio.bar.sections
  loop {
    now = seconds_now()

    // The coming pass is chosen ahead of time, and Loop may have been switched since.
    if @step is not none { schedule.lead_to(pass_after(@pass, @is_looping)) }

    // A sound that's been sent may belong to a voice that's now off there.
    if sections != studio.bar.sections {
      sections = copy studio.bar.sections
      schedule.take_back_unheard(now)
    }

    schedule.send_ahead(now, studio.piece, studio.song, @is_looping)
    if schedule.drop_heard(now) is some(heard) { move_playhead(heard) }
    await sleep(20ms)
  }
}
