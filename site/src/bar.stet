// A bar of hits that has no circle in it, with its sections, and how one pass through it is played.
import ./cells { Cell, Sounding, silence, step_of }
import ./conditions { Pass, hears_nothing_else, turn_of }
import ./hits {
  Circle, Hit, Hits, deciding_order, depends_on, fires, is_circle, is_deciding_order,
  order_rules_out_circles,
}
import ./sections { Place, Sections, place_of, places_repeat, total_length }

pub type Bar {
  pub readonly hits: Hits,
  pub readonly order: List<Cell>,
  pub readonly sections: Sections = [],
}
  claim is_deciding_order(@hits, @order)

pub fn Bar.empty() -> Bar { Bar { hits: Map(), order: [] } }

pub fn Bar.of(take hits: Hits) -> Bar fails Circle {
  claim if succeeds { identical(result.hits, hits) and result.sections.is_empty() }
  claim if fails circle { is_circle(hits, circle.cells) }

  Bar { order: deciding_order(hits), hits }
}

pub fn Bar.with_sections(self, take sections: Sections) -> Bar {
  claim identical(result.hits, @hits) and result.sections == sections

  Bar { ..self, sections }
}

pub fn Bar.place_of(self, pass: Pass) -> Place { place_of(@sections, pass) }

pub proof fn has_no_circle(bar: Bar, cells: [Cell]) {
  claim not is_circle(bar.hits, cells)

  order_rules_out_circles(bar.hits, bar.order, cells)
}

// Whether the sections, or with none every count, are back where they began after so many passes.
pub fn Bar.comes_round_in(self, passes: Int) -> Bool {
  claim if passes >= 1 and @sections.is_empty() {
    result == every _, hit in @hits {
      every condition in hit.conditions {
        if condition is :only(count) | :except(count) {
          turn_of(passes, count.period) == count.period
        }
      }
    }
  }

  if not @sections.is_empty() { return passes % total_length(@sections) == 0 }
  @hits.all((_, hit) => hit.conditions.all(condition => condition.comes_round_in(passes)))
}

// Whether `now` has just those hits whose voice is on and whose conditions all hold.
pub spec fn Bar.is_obeyed(self, pass: Pass, before: Sounding, now: Sounding) -> Bool {
  every cell: Cell {
    now[cell] == fires(@hits, cell, @place_of(pass), before, now)
  }
}

// Plays one pass, given what sounded in the pass before it.
pub fn Bar.play(self, pass: Pass, before: Sounding) -> Sounding {
  claim @is_obeyed(pass, before, result)

  place = @place_of(pass)
  var now = silence
  for at, cell in @order {
    invariant every other: Cell { @hits.has(other) or not now[other] }
    invariant every i in 0..at {
      now[@order[i]] == fires(@hits, @order[i], place, before, now)
    }

    spec undecided = now
    now[cell] = fires(@hits, cell, place, before, now)

    // Deciding this hit can't change its own answer, or that of any hit decided before it.
    prove every i in 0..=at {
      fires(@hits, @order[i], place, before, undecided)
        == fires(@hits, @order[i], place, before, now)
    } by {
      fires_alike(self, @order[i], pass, before, undecided, pass, before, now)
    }
  }

  now
}

// A hit does the same in two passes if its place, and all that it depends on, are the same.
pub proof fn fires_alike(
  bar: Bar,
  cell: Cell,
  pass: Pass,
  before: Sounding,
  now: Sounding,
  later: Pass,
  later_before: Sounding,
  later_now: Sounding,
) {
  require later >= pass and bar.comes_round_in(later - pass)
  require every other: Cell {
    if depends_on(bar.hits, cell, other) {
      before[other] == later_before[other] and now[other] == later_now[other]
    }
  }

  claim fires(bar.hits, cell, bar.place_of(pass), before, now)
    == fires(bar.hits, cell, bar.place_of(later), later_before, later_now)

  if not bar.sections.is_empty() { places_repeat(bar.sections, pass, later) }
  if bar.hits.get(cell) is some(hit) {
    (step, place, later_place) = (step_of(cell), bar.place_of(pass), bar.place_of(later))
    prove every condition in hit.conditions {
      condition.holds(step, place, before, now)
        == condition.holds(step, later_place, later_before, later_now)
    } by {
      hears_nothing_else(condition, step, place, before, now, later_place, later_before, later_now)
    }
  }
}
