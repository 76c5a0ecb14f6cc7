// Slides one row of a bar by a step, and with it the tags that name its pads.
import ./bar { Bar }
import ./cells { Cell, Voice, cell_at, step_count, step_of, voice_of }
import ./conditions { Condition }
import ./hits { Circle, Hit, Hits }

pub type Direction = left | right

pub data Slide { voice: Voice, direction: Direction }

// Where a pad ends up, whether or not it has a hit.
pub fn Slide.moved(self, cell: Cell) -> Cell {
  if voice_of(cell) != @voice { return cell }
  steps = if @direction == :right { 1 } else { -1 }
  cell_at(@voice, (step_of(cell) + steps).floor_mod(step_count))
}

fn Slide.reversed(self) -> Slide {
  Slide { ..self, direction: if @direction == :right { :left } else { :right } }
}

// After silence goes by the step and not by the pad, so a slide can close a circle. That's refused,
// and the circle is given by where its hits are in `bar`.
pub fn with_slid(bar: Bar, slide: Slide) -> Bar fails Circle {
  hits = slid_hits(bar.hits, slide)

  // A new bar would differ in the order of its hits, and so pass for a change.
  if hits == bar.hits { return bar }
  slid = Bar.of(hits) catch circle {
    fail Circle { cells: circle.cells.map(cell => slide.reversed().moved(cell)) }
  }

  slid.with_sections(bar.sections)
}

// The hits keep their order, so a row that's slid back gives the same link.
fn slid_hits(hits: Hits, slide: Slide) -> Hits {
  var slid: Hits = Map()
  for cell, hit in hits {
    slid[slide.moved(cell)] = Hit {
      ..hit,
      conditions: hit.conditions.map(it => reaimed(it, slide)),
    }
  }

  slid
}

fn reaimed(condition: Condition, slide: Slide) -> Condition {
  match condition {
    :along_with(other) => :along_with(slide.moved(other))
    :unless(other) => :unless(slide.moved(other))
    :after_hit(other) => :after_hit(slide.moved(other))
    :after_rest(other) => :after_rest(slide.moved(other))
    :only(_) | :except(_) | :after_silence | :only_in(_) | :section_start | :section_end =>
      condition
  }
}
