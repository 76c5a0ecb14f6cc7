// Writes a song as one line that's short enough for a link. Saved songs and old links use this, so
// what it has once meant mustn't change.
//
// "112-56-32_4_x66_u112" is a tempo, a swing and then the hits. Each hit is a cell, a note and its
// conditions. Each condition is a letter, and then any turn and period, cell or ticks.
//
// Each section follows after a dot. ".2_8_16_c_44726f70" is an id, a length, the voices that are
// off, "c" to count from 1 or "k" to keep counting, and the name in hex, which no link has to
// escape.
import codec
import ./bar { Bar, has_no_circle }
import ./cells { Cell }
import ./conditions { Condition, Count, Period }
import ./hits { Hit, Hits, Note }
import ./sections { Length, Section, SectionId, SectionName, Sections, Ticks }
import ./song { Song, Swing, Tempo }
import ./spelling {
  spelled, spells_first_hits, spells_groove, spells_hit, spells_section, spells_sections,
  spells_song,
}

pub spec fn is_same_song(one: Song, other: Song) -> Bool {
  is_same_groove(one, other) and one.bar.sections == other.bar.sections
}

spec fn is_same_groove(one: Song, other: Song) -> Bool {
  identical(one.bar.hits, other.bar.hits) and one.tempo == other.tempo and one.swing == other.swing
}

pub proof fn song_reads_back(song: Song) {
  claim read_song(write_song(song)) is some(found) and is_same_song(found, song)
}

// No song from before there were sections has a dot.
pub proof fn older_song_has_no_sections(text: Str) {
  require not text.bytes.has('.')
  claim if read_song(text) is some(song) { song.bar.sections.is_empty() }
}

pub fn write_song(song: Song) -> Text {
  claim spells_song(result, song) and not result.bytes.has('z')

  var text = write_groove(song)
  for section in song.bar.sections {
    part = write_section(section)
    text.add(".{part}")
  }

  text
}

fn write_groove(song: Song) -> Text {
  claim spells_groove(result, song) and not result.bytes.has('.') and not result.bytes.has('z')

  var text = "{song.tempo}-{song.swing}"
  for cell, hit in song.bar.hits {
    spec parts = text.bytes.parts('-')

    invariant parts.size >= 2 and parts.size + _rest.size() == 2 + song.bar.hits.size

    // After the tempo and the swing, each part so far spells its own hit.
    invariant spells_first_hits(parts[2..], song.bar.hits)

    part = write_hit(cell, hit)
    text.add("-{part}")
  }

  text
}

// This is none for damaged text, and for a song that has a circle.
pub fn read_song(text: Str) -> Song? {
  claim every song: Song {
    if spells_song(text, song) { result is some(found) and is_same_song(found, song) }
  }

  parts = text.split('.').list()
  song = try read_groove(try parts.first())
  Song { ..song, bar: song.bar.with_sections(try read_sections(parts[1..])) }
}

fn read_groove(text: Str) -> Song? {
  claim every song: Song {
    if spells_groove(text, song) { result is some(found) and is_same_groove(found, song) }
  }

  parts = text.split('-').list()
  [tempo, swing, ..] = parts else return none
  hits = try read_hits(parts[2..])
  spec written = hits
  bar = Bar.of(hits) catch circle {
    // No song has a circle, so this text wasn't written from one.
    prove every song: Song { not identical(song.bar.hits, written) } by {
      has_no_circle(song.bar, circle.cells)
    }

    return none
  }

  Song { bar, tempo: try Tempo.of(try tempo.to_int()), swing: try Swing.of(try swing.to_int()) }
}

fn read_hits(parts: [Str]) -> Hits? {
  claim every whole: Hits {
    if parts.size == whole.size and spells_first_hits(parts, whole) {
      result is some(found) and identical(found, whole)
    }
  }

  proof maps_go_by_entries()
  var hits: Hits = Map()
  for at, part in parts {
    invariant every whole: Hits {
      if spells_first_hits(parts, whole) { identical(hits.entry_list(), whole.entry_list()[..at]) }
    }

    (cell, hit) = try read_hit(part)
    if hits.has(cell) { return none }
    hits[cell] = hit
  }

  hits
}

fn write_hit(cell: Cell, hit: Hit) -> Text {
  claim spells_hit(result, cell, hit) and not result.bytes.has('-')
  claim not result.bytes.has('.') and not result.bytes.has('z')

  var text = "{cell}_{hit.note}"
  for at, condition in hit.conditions {
    invariant spells_hit(text, cell, Hit { note: hit.note, conditions: hit.conditions[..at] })

    part = write_condition(condition)
    text.add("_{part}")
  }

  text
}

fn write_condition(condition: Condition) -> Text {
  claim result == spelled(condition) and not result.bytes.has('-') and not result.bytes.has('_')
  claim not result.bytes.has('.') and not result.bytes.has('z')

  match condition {
    :only(count) => "o{count.turn}{count.period}"
    :except(count) => "x{count.turn}{count.period}"
    :along_with(cell) => "w{cell}"
    :unless(cell) => "u{cell}"
    :after_hit(cell) => "h{cell}"
    :after_rest(cell) => "r{cell}"
    :after_silence => "s"
    :only_in(ticks) => "i{ticks.bits}"
    :section_start => "b"
    :section_end => "e"
  }
}

fn read_hit(text: Str) -> (Cell, Hit)? {
  claim every place: Cell {
    every whole: Hit {
      if spells_hit(text, place, whole) { result == some((place, whole)) }
    }
  }

  parts = text.split('_').list()
  [cell, note, ..] = parts else return none
  var hit = Hit { note: try Note.of(try note.to_int()) }
  for at, part in parts[2..] {
    invariant every place: Cell {
      every whole: Hit {
        if spells_hit(text, place, whole) {
          hit.note == whole.note and hit.conditions == whole.conditions[..at]
        }
      }
    }

    hit.conditions.push(try read_condition(part))
  }

  (try Cell.of(try cell.to_int()), hit)
}

fn read_condition(text: Str) -> Condition? {
  claim every condition: Condition {
    if text == spelled(condition) { result == condition }
  }

  if text == "s" { return :after_silence }
  if text == "b" { return :section_start }
  if text == "e" { return :section_end }
  letter = try text.bytes.first()
  number = try (try text.bytes[1..].utf8()).to_int()
  match letter {
    'o' => :only(try read_count(number))
    'x' => :except(try read_count(number))
    'w' => :along_with(try Cell.of(number))
    'u' => :unless(try Cell.of(number))
    'h' => :after_hit(try Cell.of(number))
    'r' => :after_rest(try Cell.of(number))
    'i' => :only_in(Ticks { bits: try u16.of(number) })
    else => none
  }
}

fn read_count(digits: Int) -> Count? {
  (turn, period) = (digits / 10, try Period.of(digits % 10))
  if 1 <= turn <= period { Count { turn, period } } else { none }
}

fn write_section(section: Section) -> Text {
  claim spells_section(result, section) and not result.bytes.has('.') and not result.bytes.has('z')

  counting = if section.keeps_counting { "k" } else { "c" }
  "{section.id}_{section.length}_{section.voices_off}_{counting}_{codec.hex(section.name)}"
}

fn read_sections(parts: [Str]) -> Sections? {
  claim every whole: Sections {
    if spells_sections(parts, whole) { result == some(whole) }
  }

  var sections = List<Section>()
  for part in parts { sections.push(try read_section(part)) }

  Sections.of(sections)
}

fn read_section(text: Str) -> Section? {
  claim every whole: Section {
    if spells_section(text, whole) { result == whole }
  }

  [id, length, voices_off, counting, name] = text.split('_').list() else return none
  if counting != "k" and counting != "c" { return none }
  prove every whole: Section {
    if spells_section(text, whole) { codec.hex_decoded(name) == some(whole.name.bytes) }
  } by {
    codec.hex_round_trip(whole.name)
  }

  name_bytes = try codec.from_hex(name)
  Section {
    id: try SectionId.of(try id.to_int()),
    name: try SectionName.of(try name_bytes.utf8()),
    length: try Length.of(try length.to_int()),
    voices_off: try u8.of(try voices_off.to_int()),
    keeps_counting: counting == "k",
  }
}
