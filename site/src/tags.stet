// The tags in the box, and the condition that each of them becomes on a hit.
import ./cells { Cell }
import ./conditions { Condition, Count, Period }
import ./sections { Place, Ticks }

// A tag that `is_aimed` has to be pointed at another hit.
pub table Tag   | label: Str         | is_aimed: Bool | meaning: Str {
  only          | "Every nth"        | false          | "Plays on one pass out of every few"
  except        | "Except nth"       | false          | "Skips one pass out of every few"
  along_with    | "Only if…"         | true           | "Plays only if another hit plays in the same pass"
  unless        | "Unless…"          | true           | "Plays only if another hit doesn't play in the same pass"
  after_hit     | "Echo of…"         | true           | "Plays only if another hit played in the pass before"
  after_rest    | "After a rest of…" | true           | "Plays only if another hit didn't play in the pass before"
  after_silence | "After silence"    | false          | "Plays only if no voice sounded on the step before"
  only_in       | "Only in…"         | false          | "Plays only in the sections that you tick"
  section_start | "Section start"    | false          | "Plays only in the first pass of a section"
  section_end   | "Section end"      | false          | "Plays only in the last pass of a section"
}

pub fn Tag.needs_section(self) -> Bool { self is :only_in | :section_start | :section_end }

// `target` is ignored unless the tag is aimed. Only in… starts with the section of `place` ticked.
pub fn Tag.condition(self, target: Cell, place: Place) -> Condition {
  match self {
    :only => :only(Count { turn: 3, period: 3 })
    :except => :except(Count { turn: 6, period: 6 })
    :along_with => :along_with(target)
    :unless => :unless(target)
    :after_hit => :after_hit(target)
    :after_rest => :after_rest(target)
    :after_silence => :after_silence
    :only_in =>
      :only_in(if place.section is some(it) { Ticks {}.setting(it.id, true) } else { Ticks {} })
    :section_start => :section_start
    :section_end => :section_end
  }
}

// "Every 3rd" becomes "every 5th", while "the 2nd of every 3" keeps its turn if that still fits.
pub fn with_period(count: Count, period: Period) -> Count {
  Count { turn: if count.turn == count.period { period } else { min(count.turn, period) }, period }
}

expect with_period(Count { turn: 3, period: 3 }, 5).turn == 5
expect with_period(Count { turn: 2, period: 3 }, 5).turn == 2
expect with_period(Count { turn: 5, period: 8 }, 4).turn == 4
