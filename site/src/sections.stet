// The sections that a bar is played through, and where each pass falls among them.
import unicode
import ./cells { Voice }
import ./conditions { Pass }

pub const most_sections = 16
pub const longest_name = 20
pub const longest_section = 64

// A section keeps its id when it's moved or renamed.
pub type SectionId = Int where 0 <= it < most_sections

// Characters are counted as a reader would, so a letter with its accent is one, as is any emoji.
pub type SectionName = Text
  where not unicode.trim(it).is_empty() and unicode.grapheme_count(it) <= longest_name

pub type Length = Int where 1 <= it <= longest_section

// `voices_off` has a bit for each voice, from the top row down.
pub data Section {
  key id: SectionId,
  name: SectionName,
  length: Length = 8,
  voices_off: u8 = 0,
  keeps_counting: Bool = false,
}

pub type Sections = List<Section> where it.size <= most_sections and have_own_ids(it)

fn have_own_ids(sections: [Section]) -> Bool {
  for later in 0..sections.size {
    for earlier in 0..later {
      if sections[earlier].id == sections[later].id { return false }
    }
  }

  true
}

pub fn Section.is_off(self, voice: Voice) -> Bool { (@voices_off >> Int(voice)) & 1 == 1 }

pub fn Section.switch(edit self, voice: Voice, is_on: Bool) {
  claim every other: Voice {
    @is_off(other) == if other == voice { not is_on } else { old @is_off(other) }
  }

  claim self == Section { ..old self, voices_off: @voices_off }

  bit = u8(1) << Int(voice)
  @voices_off = if is_on { @voices_off & ~bit } else { @voices_off | bit }
}

// Names may repeat, so a section is shown with its number.
pub fn Section.title(self, position: Size) -> Text { "{position + 1}. {@name}" }

// The sections that Only in… holds in, with a bit for each id.
pub data Ticks { bits: u16 = 0 }

pub fn Ticks.has(self, id: SectionId) -> Bool { (@bits >> id) & 1 == 1 }

pub fn Ticks.setting(self, id: SectionId, is_ticked: Bool) -> Ticks {
  claim every other: SectionId {
    result.has(other) == if other == id { is_ticked } else { @has(other) }
  }

  bit = u16(1) << id
  Ticks { bits: if is_ticked { @bits | bit } else { @bits & ~bit } }
}

// This is the `nth` pass of its section, and Every nth and Except nth take it for pass `count`.
pub data Place { count: Pass, section: Section? = none, nth: Int = 0 }

pub fn Place.is_off(self, voice: Voice) -> Bool {
  @section is some(section) and section.is_off(voice)
}

pub fn total_length(sections: [Section]) -> Int {
  claim result == sections.sum(it => it.length) and result >= sections.size

  sections.sum(it => it.length)
}

// The pass where the section at this position first starts.
pub fn start_of(sections: [Section], position: Size) -> Pass {
  total_length(sections[..position]) + 1
}

pub fn place_of(sections: [Section], pass: Pass) -> Place {
  claim never panics
  claim if sections.is_empty() { result == Place { count: pass } }
  claim if result.section is some(section) { sections.has(section) }

  if sections.is_empty() { return Place { count: pass } }
  place_in_cycle(sections, (pass - 1).floor_mod(total_length(sections)) + 1)
}

// How far the count has got when the section at this position starts.
spec fn counted_before(sections: [Section], position: Size) -> Int {
  require position < sections.size

  if position == 0 or not sections[position].keeps_counting { return 0 }
  counted_before(sections, position - 1) + sections[position - 1].length
}

// Whether `place` is the nth pass of the section at this position, with the count that's due there.
spec fn is_place(place: Place, sections: [Section], position: Size, nth: Int) -> Bool {
  require position < sections.size

  place.section == sections[position]
    and place.nth == nth
    and place.count == counted_before(sections, position) + nth
}

fn place_in_cycle(sections: [Section], pass: Pass) -> Place {
  proved require 1 <= pass <= total_length(sections)
  claim never panics
  claim if result.section is some(section) { sections.has(section) }
  claim every position in 0..sections.size {
    nth = pass - sections[..position].sum(it => it.length)
    if 1 <= nth <= sections[position].length { is_place(result, sections, position, nth) }
  }

  var nth: Int = pass, counted = 0
  for at, section in sections {
    invariant nth >= 1 and nth == pass - sections[..at].sum(it => it.length)
    invariant counted
      == if at == 0 { 0 } else { counted_before(sections, at - 1) + sections[at - 1].length }

    if not section.keeps_counting { counted = 0 }
    if nth <= section.length { return Place { count: counted + nth, section, nth } }
    nth -= section.length
    counted += section.length
  }

  panic("the pass is within the cycle")
}

// Each section has its own passes, in order from pass 1.
pub proof fn sections_play_in_order(sections: Sections, position: Size, nth: Length, pass: Pass) {
  require position < sections.size and nth <= sections[position].length
  require pass == start_of(sections, position) + nth - 1
  claim is_place(place_of(sections, pass), sections, position, nth)
}

// After the last section, they all come again.
pub proof fn places_repeat(sections: [Section], pass: Pass, later: Pass) {
  require not sections.is_empty() and later >= pass and (later - pass) % total_length(sections) == 0
  claim place_of(sections, later) == place_of(sections, pass)
}
