// Which hit is selected, and the edits that can be made to it.
import ./cells { Cell, cell_at, voice_of }
import ./conditions { Condition }
import ./hits { Circle, Hit, Note }
import ./meeting
import ./player
import ./sliding { Direction, Slide, with_slid }
import ./studio
import ./tags { Tag }

// How far the latest attempt at an edit has got. A tag may be waiting to be aimed, a tag or a slide
// may have been refused, or the hit may have had that tag already.
pub type Attempt = idle | aiming(Tag) | refused(Circle) | already_there

var chosen: Cell? = cell_at(:kick, 0)
pub var attempt = Attempt.idle

pub live selected: Cell? = if @chosen is some(cell) and studio.bar.hits.has(cell) {
  cell
} else {
  none
}

pub fn select(cell: Cell) {
  @chosen = cell
  end_attempt()
}

// Puts away any tag that's in hand, and clears any refusal.
pub fn end_attempt() { @attempt = :idle }

// A click on a pad aims the tag that's in hand. With none, it selects the hit there, or adds one.
pub fn press(cell: Cell) {
  if @attempt is :aiming(tag) {
    if studio.bar.hits.has(cell) { attach(tag.condition(cell, player.place)) }
    return
  }

  if not studio.bar.hits.has(cell) { put(cell, Hit {}) }
  select(cell)
  player.audition(cell)
}

pub fn remove(cell: Cell) { put(cell, none) }

pub fn pick_up(tag: Tag) {
  cell = @selected else return
  if not tag.is_aimed { return attach(tag.condition(cell, player.place)) }
  @attempt = if @attempt == :aiming(tag) { :idle } else { :aiming(tag) }
}

pub fn set_note(note: Note) {
  change_selected(hit => hit.note = note)
  player.audition(@selected else return)
}

pub fn replace_condition(position: Size, condition: Condition) {
  change_selected(hit => hit.conditions[position] = condition)
}

pub fn remove_condition(position: Size) {
  change_selected(hit => { _ = hit.conditions.remove(position) })
}

// The chosen hits go along even if the song comes out the same, as a full row of like hits does.
pub fn slide_row(direction: Direction) {
  cell = @selected else return
  slide = Slide { voice: voice_of(cell), direction }
  slid = with_slid(studio.bar, slide) catch circle {
    @attempt = :refused(circle)
    return
  }

  studio.set_bar(slid)
  select(slide.moved(cell))
  meeting.follow(slide)
}

// A count can be attached twice, since its numbers are set afterward.
fn attach(condition: Condition) {
  (_, hit) = selected_hit() else return
  if condition.count() is none and hit.conditions.has(condition) {
    @attempt = :already_there
  } else {
    change_selected(it => it.conditions.push(condition))
  }
}

fn selected_hit() -> (Cell, Hit)? {
  cell = try @selected
  (cell, try studio.bar.hits.get(cell))
}

fn change_selected(change: fn(edit Hit)) {
  (cell, hit) = selected_hit() else return
  var changed = hit
  change(edit changed)
  put(cell, changed)
}

fn put(cell: Cell, hit: Hit?) {
  end_attempt()
  studio.put(cell, hit) catch circle { @attempt = :refused(circle) }
}

// Undo, or another song, may take away the hits that a tag in hand or a refusal was about.
task forget_stale_attempt {
  restart on studio.bar

  end_attempt()
}
