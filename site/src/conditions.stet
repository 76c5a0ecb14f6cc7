// The conditions that a hit can carry, and what each of them means.
import ./cells { Cell, Sounding, Step, is_silent_at, silence, step_count, step_of }
import ./sections { Place, Ticks }

pub const longest_period = 8

// Passes are counted from 1. Pass 0 stands for the silence before the piece begins.
pub type Pass = Int where it >= 0

pub type Period = Int where 2 <= it <= longest_period

// One pass out of every few, such as the second of every six.
pub data Count { turn: Int, period: Period } where 1 <= turn <= period

// `along_with` and `unless` listen to another hit in the same pass, even one that comes later in
// the bar. `after_hit` and `after_rest` listen to it in the pass before.
pub type Condition =
  | only(Count)
  | except(Count)
  | along_with(Cell)
  | unless(Cell)
  | after_hit(Cell)
  | after_rest(Cell)
  | after_silence
  | only_in(Ticks)
  | section_start
  | section_end

// Where a pass falls when the passes are counted off from 1 to `period`, again and again.
pub fn turn_of(pass: Pass, period: Period) -> Int {
  claim 1 <= result <= period and (pass - result) % period == 0

  if pass % period == 0 { period } else { pass % period }
}

// The step before the first one is the last step of the previous pass.
pub fn step_before(step: Step) -> Step {
  if step == 0 { step_count - 1 } else { step - 1 }
}

// Whether this lets a hit at `step` play, given what sounds in this pass and the one before.
pub fn Condition.holds(self, step: Step, place: Place, before: Sounding, now: Sounding) -> Bool {
  match self {
    :only(count) => turn_of(place.count, count.period) == count.turn
    :except(count) => turn_of(place.count, count.period) != count.turn
    :along_with(other) => now[other]
    :unless(other) => not now[other]
    :after_hit(other) => before[other]
    :after_rest(other) => not before[other]
    :after_silence if step == 0 => is_silent_at(before, step_before(step))
    :after_silence => is_silent_at(now, step_before(step))
    :only_in(ticks) => place.section is some(section) and ticks.has(section.id)
    :section_start => place.section is not none and place.nth == 1
    :section_end => place.section is some(section) and place.nth == section.length
  }
}

pub fn Condition.count(self) -> Count? {
  match self {
    :only(count) | :except(count) => count
    else => none
  }
}

// The one hit that this condition names, if it names one.
pub fn Condition.target(self) -> Cell? {
  match self {
    :along_with(other) | :unless(other) | :after_hit(other) | :after_rest(other) => other
    else => none
  }
}

// Whether `other` has any say in this condition, for a hit at `step`.
pub fn Condition.listens_to(self, step: Step, other: Cell) -> Bool {
  if self is :after_silence { step_of(other) == step_before(step) } else { @target() == other }
}

// Whether this condition's counting is back where it began after so many passes.
pub fn Condition.comes_round_in(self, passes: Int) -> Bool {
  if @count() is some(count) { passes % count.period == 0 } else { true }
}

// A condition hears nothing but its place and the cells that `listens_to` admits to. So there is
// no hidden dependency that the search for circles could miss.
pub proof fn hears_nothing_else(
  condition: Condition,
  step: Step,
  place: Place,
  before: Sounding,
  now: Sounding,
  later: Place,
  later_before: Sounding,
  later_now: Sounding,
) {
  require later.section == place.section and later.nth == place.nth
  require later.count >= place.count and condition.comes_round_in(later.count - place.count)
  require every other: Cell {
    if condition.listens_to(step, other) {
      before[other] == later_before[other] and now[other] == later_now[other]
    }
  }

  claim condition.holds(step, place, before, now)
    == condition.holds(step, later, later_before, later_now)
}

// Each cell that `listens_to` admits to can change the answer by itself. So no circle is refused
// over a dependency that isn't real.
pub proof fn hears_all_that_it_admits(
  condition: Condition,
  step: Step,
  place: Place,
  other: Cell,
  alone: Sounding,
) {
  require condition.listens_to(step, other)
  require every cell: Cell { alone[cell] == (cell == other) }

  claim condition.holds(step, place, alone, alone) != condition.holds(step, place, silence, silence)
}
