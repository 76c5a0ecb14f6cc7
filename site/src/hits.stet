// Hits, and how they depend on each other.
import ./cells { Cell, Sounding, cell_count, silence, step_of, voice_of }
import ./conditions { Condition, hears_all_that_it_admits }
import ./sections { Place }

pub const note_count = 8

// A degree of the scale, which only the pitched voices use.
pub type Note = Int where 0 <= it < note_count

pub data Hit { note: Note = 0, conditions: List<Condition> = [] }

pub type Hits = Map<Cell, Hit>

// Each of these hits depends on the next, and the last depends on the first.
pub data Circle { cells: List<Cell> }

// A cell sounds when it has a hit, its voice is on, and all of that hit's conditions hold.
pub fn fires(hits: Hits, cell: Cell, place: Place, before: Sounding, now: Sounding) -> Bool {
  hit = hits.get(cell) else return false
  if place.is_off(voice_of(cell)) { return false }
  hit.conditions.all(condition => condition.holds(step_of(cell), place, before, now))
}

pub fn depends_on(hits: Hits, cell: Cell, other: Cell) -> Bool {
  hit = hits.get(cell) else return false
  hit.conditions.any(condition => condition.listens_to(step_of(cell), other))
}

// One hit depends on another just if that one, by itself, can sway one of its conditions. So the
// search for circles follows no dependency that isn't real.
pub proof fn depends_on_what_sways_it(
  hits: Hits,
  cell: Cell,
  other: Cell,
  place: Place,
  alone: Sounding,
) {
  require every it: Cell { alone[it] == (it == other) }

  claim depends_on(hits, cell, other)
    == (hits.get(cell) is some(hit) and any condition in hit.conditions {
      condition.holds(step_of(cell), place, alone, alone)
        != condition.holds(step_of(cell), place, silence, silence)
    })

  if hits.get(cell) is some(hit) {
    step = step_of(cell)
    prove every condition in hit.conditions {
      if condition.listens_to(step, other) {
        condition.holds(step, place, alone, alone) != condition.holds(step, place, silence, silence)
      }
    } by {
      if condition.listens_to(step, other) {
        hears_all_that_it_admits(condition, step, place, other, alone)
      }
    }
  }
}

pub spec fn is_chain(hits: Hits, cells: [Cell]) -> Bool {
  every i in 1..cells.size { depends_on(hits, cells[i - 1], cells[i]) }
}

pub spec fn is_circle(hits: Hits, cells: [Cell]) -> Bool {
  cells.size > 0 and is_chain(hits, cells) and depends_on(hits, cells[cells.size - 1], cells[0])
}

// Whether `order` lists each hit once, after all the hits that it depends on.
pub spec fn is_deciding_order(hits: Hits, order: [Cell]) -> Bool {
  (every cell: Cell { order.has(cell) == hits.has(cell) })
    and (every j in 0..order.size {
      every i in 0..j { order[i] != order[j] }
    })
    and (every j in 0..order.size {
      every i in 0..=j { not depends_on(hits, order[i], order[j]) }
    })
}

// An order in which the hits can be decided. If there's none, this fails with a real circle.
pub fn deciding_order(hits: Hits) -> List<Cell> fails Circle {
  claim if succeeds { is_deciding_order(hits, result) }
  claim if fails circle { is_circle(hits, circle.cells) }
  claim terminates

  var order = List<Cell>(), waiting = hits.keys()
  while not waiting.is_empty() {
    invariant every cell: Cell { hits.has(cell) == (order.has(cell) or waiting.has(cell)) }
    invariant every cell in order {
      every other in waiting { cell != other and not depends_on(hits, cell, other) }
    }

    next = independent_hit(hits, waiting)
    order.push(next)
    waiting.retain(cell => cell != next)
  }

  order
}

// Follows dependencies among the waiting hits, until one depends on none or the trail meets itself.
fn independent_hit(hits: Hits, waiting: [Cell]) -> Cell fails Circle {
  require waiting.size > 0
  claim if succeeds {
    waiting.has(result) and every other in waiting { not depends_on(hits, result, other) }
  }

  claim if fails circle { is_circle(hits, circle.cells) }
  claim terminates

  var trail: List<Cell> = [waiting[0]]
  loop {
    invariant trail.size > 0 and waiting.has(trail[trail.size - 1]) and is_chain(hits, trail)

    // The trail never repeats a cell, so it can't grow for ever.
    invariant every j in 0..trail.size {
      every i in 0..j { trail[i] != trail[j] }
    }

    decreases cell_count - trail.size

    cell = trail[trail.size - 1]
    next = waiting.first_where(other => depends_on(hits, cell, other)) else return cell
    if trail.find(next) is some(start) { fail Circle { cells: trail[start..] } }
    trail.push(next)
    proof pigeonhole_in_range(trail, it => Int(it), 0, cell_count)
  }
}

// Hits that can be put in order have no circle. So `deciding_order` refuses every circle.
pub proof fn order_rules_out_circles(hits: Hits, order: [Cell], cells: [Cell]) {
  require is_deciding_order(hits, order)
  claim not is_circle(hits, cells)

  if is_circle(hits, cells) { circle_avoids_start(hits, order, cells, order.size) }
}

// None of the first `size` hits is in a circle, since the earliest would depend on a later one.
proof fn circle_avoids_start(hits: Hits, order: [Cell], cells: [Cell], size: Size) {
  require is_deciding_order(hits, order) and is_circle(hits, cells) and size <= order.size
  claim every i in 0..size {
    every k in 0..cells.size { order[i] != cells[k] }
  }

  if size > 0 {
    circle_avoids_start(hits, order, cells, size - 1)
    prove every k in 0..cells.size { order[size - 1] != cells[k] } by {
      next = if k + 1 == cells.size { 0 } else { k + 1 }
      prove depends_on(hits, cells[k], cells[next])
      prove depends_on(hits, cells[next], cells[if next + 1 == cells.size { 0 } else { next + 1 }])
    }
  }
}
