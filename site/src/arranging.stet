// The edits that can be made to a bar's sections. Ticks go by id, so only a section that comes or
// goes has any effect on the hits.
import ./bar { Bar }
import ./cells { Cell }
import ./conditions { Condition }
import ./hits { Hit, Hits }
import ./sections { Section, SectionId, SectionName, most_sections }

pub data TooManySections {}

pub fn with_added(bar: Bar) -> Bar fails TooManySections {
  claim fails == (bar.sections.size == most_sections)
  claim if succeeds {
    added = result.sections[bar.sections.size]
    result.sections == bar.sections + [Section { id: added.id, name: added.name, length: 8 }]
      and is_reticked(bar.hits, result.hits, added.id, none)
  }

  name = SectionName.of("Section {bar.sections.size + 1}") else panic("that's a short name")
  added = Section { id: free_id(bar.sections), name }
  reticked(bar, added.id, none).with_sections(bar.sections + [added])
}

pub fn with_copied(bar: Bar, position: Size) -> Bar fails TooManySections {
  require position < bar.sections.size
  claim fails == (bar.sections.size == most_sections)
  claim if succeeds {
    (original, twin) = (bar.sections[position], result.sections[position + 1])
    result.sections.without(position + 1) == bar.sections
      and twin == Section { ..original, id: twin.id }
      and is_reticked(bar.hits, result.hits, twin.id, original.id)
  }

  id = free_id(bar.sections)
  var sections: List<Section> = bar.sections
  sections.insert(position + 1, Section { ..bar.sections[position], id })
  reticked(bar, id, bar.sections[position].id).with_sections(sections)
}

pub fn with_removed(bar: Bar, position: Size) -> Bar {
  require position < bar.sections.size
  claim result.sections == bar.sections.without(position)
  claim is_reticked(bar.hits, result.hits, bar.sections[position].id, none)

  var sections: List<Section> = bar.sections
  removed = sections.remove(position)
  reticked(bar, removed.id, none).with_sections(sections)
}

pub fn with_moved(bar: Bar, from: Size, to: Size) -> Bar {
  require from < bar.sections.size and to < bar.sections.size
  claim result.sections[to] == bar.sections[from]
  claim result.sections.without(to) == bar.sections.without(from)
  claim identical(result.hits, bar.hits)

  var sections: List<Section> = bar.sections
  moved = sections.remove(from)
  sections.insert(to, moved)
  bar.with_sections(sections)
}

// Gives the section that has this one's id its name, its length and its other settings.
pub fn with_changed(bar: Bar, section: Section) -> Bar {
  claim result.sections == bar.sections.map(it => if it.id == section.id { section } else { it })
  claim identical(result.hits, bar.hits)

  bar.with_sections(bar.sections.map(it => if it.id == section.id { section } else { it }))
}

fn free_id(sections: [Section]) -> SectionId fails TooManySections {
  if sections.size >= most_sections { fail TooManySections {} }
  for id in 0..most_sections {
    if not sections.any(it => it.id == id) { return id }
  }

  panic("there are more ids than sections")
}

// Whether section `id` is now ticked just where `like` was, and all else about the hits is the
// same.
spec fn is_reticked(before: Hits, after: Hits, id: SectionId, like: SectionId?) -> Bool {
  every cell: Cell {
    if before.get(cell) is some(was) {
      after.get(cell) is some(now) and is_reticked_hit(was, now, id, like)
    } else {
      not after.has(cell)
    }
  }
}

spec fn is_reticked_hit(was: Hit, now: Hit, id: SectionId, like: SectionId?) -> Bool {
  now.note == was.note
    and now.conditions.size == was.conditions.size
    and every i in 0..was.conditions.size {
      has_moved_tick(was.conditions[i], now.conditions[i], id, like)
    }
}

spec fn has_moved_tick(was: Condition, now: Condition, id: SectionId, like: SectionId?) -> Bool {
  :only_in(earlier) = was else return now == was
  now is :only_in(ticks)
    and ticks.has(id) == (like is some(model) and earlier.has(model))
    and every other: SectionId { other == id or ticks.has(other) == earlier.has(other) }
}

fn reticked(bar: Bar, id: SectionId, like: SectionId?) -> Bar {
  claim is_reticked(bar.hits, result.hits, id, like)

  var hits = copy bar.hits
  for cell, hit in bar.hits {
    invariant every other: Cell {
      if bar.hits.get(other) is some(was) and not _rest.has(other) {
        hits.get(other) is some(now) and is_reticked_hit(was, now, id, like)
      } else {
        hits.get(other) == bar.hits.get(other)
      }
    }

    hits[cell] = Hit { ..hit, conditions: hit.conditions.map(it => retick(it, id, like)) }
  }

  Bar.of(hits) catch _ { panic("ticks play no part in circles") }
}

fn retick(condition: Condition, id: SectionId, like: SectionId?) -> Condition {
  claim has_moved_tick(condition, result, id, like)

  :only_in(ticks) = condition else return condition
  :only_in(ticks.setting(id, like is some(model) and ticks.has(model)))
}
