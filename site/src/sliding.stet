// Slides one row of a bar by a step, and with it the tags that name its pads.
import ./bar { Bar, has_no_circle }
import ./cells { Cell, Voice, cell_at, step_count, step_of, voice_of }
import ./conditions { Condition, step_before }
import ./hits { Circle, Hit, Hits, depends_on, is_circle }

pub type Direction = left | right

pub data Slide { voice: Voice, direction: Direction }

// Where a pad ends up, whether or not it has a hit.
pub fn Slide.moved(self, cell: Cell) -> Cell {
  claim voice_of(result) == voice_of(cell)
  claim if voice_of(cell) != @voice {
    result == cell
  } else if @direction == :right {
    step_before(step_of(result)) == step_of(cell)
  } else {
    step_of(result) == step_before(step_of(cell))
  }

  if voice_of(cell) != @voice { return cell }
  steps = if @direction == :right { 1 } else { -1 }
  cell_at(@voice, (step_of(cell) + steps).floor_mod(step_count))
}

fn Slide.reversed(self) -> Slide {
  Slide { ..self, direction: if @direction == :right { :left } else { :right } }
}

// Whether each pad has taken its hit along, or is still empty.
spec fn is_slid(before: Hits, after: Hits, slide: Slide) -> Bool {
  every cell: Cell {
    if before.get(cell) is some(was) {
      after.get(slide.moved(cell)) is some(now) and is_slid_hit(was, now, slide)
    } else {
      not after.has(slide.moved(cell))
    }
  }
}

spec fn is_slid_hit(was: Hit, now: Hit, slide: Slide) -> Bool {
  now.note == was.note
    and now.conditions.size == was.conditions.size
    and every i in 0..was.conditions.size {
      has_followed(was.conditions[i], now.conditions[i], slide)
    }
}

// Whether it's the same tag, and any pad that it names is the same pad in its new place.
spec fn has_followed(was: Condition, now: Condition, slide: Slide) -> Bool {
  target = was.target() else return now == was
  now.target() == slide.moved(target)
    and (was, now) is (:along_with(_), :along_with(_))
      | (:unless(_), :unless(_))
      | (:after_hit(_), :after_hit(_))
      | (:after_rest(_), :after_rest(_))
}

// After silence goes by the step and not by the pad, so a slide can close a circle. That's refused,
// and the circle is given by where its hits are in `bar`.
pub fn with_slid(bar: Bar, slide: Slide) -> Bar fails Circle {
  claim if succeeds {
    is_slid(bar.hits, result.hits, slide) and result.sections == bar.sections
  }

  claim if succeeds and result.hits == bar.hits { identical(result, bar) }

  // No hit is lost or gained, and none comes or goes in another row.
  claim if succeeds { result.hits.size == bar.hits.size }
  claim if succeeds {
    every cell: Cell {
      voice_of(cell) == slide.voice or result.hits.has(cell) == bar.hits.has(cell)
    }
  }

  // A slide is only refused for a circle that it really would make, which takes After silence.
  claim if fails circle {
    any after: Hits {
      is_slid(bar.hits, after, slide) and is_circle(after, circle.cells.map(it => slide.moved(it)))
    }
  }

  claim if fails {
    any _, hit in bar.hits { hit.conditions.has(:after_silence) }
  }

  hits = slid_hits(bar.hits, slide)

  // A new bar would differ in the order of its hits, and so pass for a change.
  if hits == bar.hits { return bar }
  spec after = hits
  slid = Bar.of(hits) catch circle {
    cells = circle.cells.map(cell => slide.reversed().moved(cell))
    proof circle_takes_after_silence(bar, after, slide, circle.cells, cells)
    fail Circle { cells }
  }

  slid.with_sections(bar.sections)
}

// Every other tag follows its pad, so without After silence the bar would have had the circle
// before.
proof fn circle_takes_after_silence(
  bar: Bar,
  after: Hits,
  slide: Slide,
  circle: [Cell],
  origins: [Cell],
) {
  require is_slid(bar.hits, after, slide) and is_circle(after, circle)
  require origins.size == circle.size
  require every i in 0..circle.size { slide.moved(origins[i]) == circle[i] }
  claim any _, hit in bar.hits { hit.conditions.has(:after_silence) }

  if every _, hit in bar.hits { not hit.conditions.has(:after_silence) } {
    prove every cell: Cell {
      every other: Cell {
        if depends_on(after, slide.moved(cell), slide.moved(other)) {
          depends_on(bar.hits, cell, other)
        }
      }
    }

    has_no_circle(bar, origins)
  }
}

// The hits keep their order, so a row that's slid back gives the same link.
fn slid_hits(hits: Hits, slide: Slide) -> Hits {
  claim is_slid(hits, result, slide) and result.size == hits.size

  var slid: Hits = Map()
  for cell, hit in hits {
    invariant slid.size + _rest.size() == hits.size
    invariant every other: Cell {
      if hits.get(other) is some(was) and not _rest.has(other) {
        slid.get(slide.moved(other)) is some(now) and is_slid_hit(was, now, slide)
      } else {
        not slid.has(slide.moved(other))
      }
    }

    slid[slide.moved(cell)] = Hit {
      ..hit,
      conditions: hit.conditions.map(it => reaimed(it, slide)),
    }
  }

  slid
}

fn reaimed(condition: Condition, slide: Slide) -> Condition {
  claim has_followed(condition, result, slide)

  match condition {
    :along_with(other) => :along_with(slide.moved(other))
    :unless(other) => :unless(slide.moved(other))
    :after_hit(other) => :after_hit(slide.moved(other))
    :after_rest(other) => :after_rest(slide.moved(other))
    :only(_) | :except(_) | :after_silence | :only_in(_) | :section_start | :section_end =>
      condition
  }
}
