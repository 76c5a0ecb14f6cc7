// Which hit is selected, and the edits that can be made to it.
import ./cells { Cell, cell_at, voice_of }
import ./conditions { Condition }
import ./hits { Circle, Hit, Note }
import ./meeting
import ./player
import ./sliding { Direction, Slide, with_slid }
import ./studio
import ./tags { Tag }

// How far the latest attempt to tag the selected hit has got. A slide can be refused too.
pub type Tagging = idle | aiming(Tag) | refused(Circle) | already_there

var chosen: Cell? = cell_at(:kick, 0)
pub var tagging = Tagging.idle

pub live selected: Cell? = if @chosen is some(cell) and studio.bar.hits.has(cell) {
  cell
} else {
  none
}

pub fn select(cell: Cell) {
  @chosen = cell
  put_tag_away()
}

pub fn put_tag_away() { @tagging = :idle }

// A click on a pad aims the tag that's in hand. With none, it selects the hit there, or adds one.
pub fn press(cell: Cell) {
  if @tagging is :aiming(tag) {
    if studio.bar.hits.has(cell) { attach(tag.condition(cell, player.place)) }
    return
  }

  if not studio.bar.hits.has(cell) { put(cell, Hit {}) }
  select(cell)
  player.audition(cell)
}

pub fn remove(cell: Cell) { put(cell, none) }

pub fn pick_up(tag: Tag) {
  cell = @selected else return
  if not tag.is_aimed { return attach(tag.condition(cell, player.place)) }
  @tagging = if @tagging == :aiming(tag) { :idle } else { :aiming(tag) }
}

pub fn set_note(note: Note) {
  change_selected(hit => hit.note = note)
  player.audition(@selected else return)
}

pub fn replace_condition(position: Size, condition: Condition) {
  change_selected(hit => hit.conditions[position] = condition)
}

pub fn remove_condition(position: Size) {
  change_selected(hit => { _ = hit.conditions.remove(position) })
}

// The chosen hits go along even if the song comes out the same, as a full row of like hits does.
pub fn slide_row(direction: Direction) {
  cell = @selected else return
  slide = Slide { voice: voice_of(cell), direction }
  slid = with_slid(studio.bar, slide) catch circle {
    @tagging = :refused(circle)
    return
  }

  studio.arrange(slid)
  select(slide.moved(cell))
  meeting.follow(slide)
}

// A count can be attached twice, since its numbers are set afterward.
fn attach(condition: Condition) {
  (_, hit) = selected_hit() else return
  if condition.count() is none and hit.conditions.has(condition) {
    @tagging = :already_there
  } else {
    change_selected(it => it.conditions.push(condition))
  }
}

fn selected_hit() -> (Cell, Hit)? {
  cell = try @selected
  (cell, try studio.bar.hits.get(cell))
}

fn change_selected(change: fn(edit Hit)) {
  (cell, hit) = selected_hit() else return
  var changed = hit
  change(edit changed)
  put(cell, changed)
}

fn put(cell: Cell, hit: Hit?) {
  put_tag_away()
  studio.put(cell, hit) catch circle { @tagging = :refused(circle) }
}

// Undo, or another song, may take away the hits that a tag in hand or a refusal was about.
task forget_stale_tagging {
  restart on studio.bar

  put_tag_away()
}
