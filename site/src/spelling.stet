// The notation, as a definition. Its writer and its reader are each proved against this, so they
// can't drift from old links even together.
import codec
import ./cells { Cell }
import ./conditions { Condition }
import ./hits { Hit, Hits }
import ./sections { Section }
import ./song { Song }

pub spec fn spells_song(text: [u8], song: Song) -> Bool {
  parts = text.parts('.')
  parts.size >= 1
    and spells_groove(parts[0], song)
    and spells_sections(parts[1..], song.bar.sections)
}

pub spec fn spells_sections(parts: [[u8]], sections: [Section]) -> Bool {
  parts.size == sections.size and every i in 0..parts.size { spells_section(parts[i], sections[i]) }
}

pub spec fn spells_section(text: [u8], section: Section) -> Bool {
  parts = text.parts('_')
  parts.size == 5
    and parts[0] == signed_decimal(section.id)
    and parts[1] == signed_decimal(section.length)
    and parts[2] == signed_decimal(section.voices_off)
    and parts[3] == (if section.keeps_counting { "k" } else { "c" })
    and parts[4] == codec.hex_of(section.name)
}

// All of a song but its sections.
pub spec fn spells_groove(text: [u8], song: Song) -> Bool {
  parts = text.parts('-')
  parts.size == 2 + song.bar.hits.size
    and parts[0] == signed_decimal(song.tempo)
    and parts[1] == signed_decimal(song.swing)
    and spells_first_hits(parts[2..], song.bar.hits)
}

pub spec fn spells_first_hits(parts: [[u8]], hits: Hits) -> Bool {
  entries = hits.entry_list()
  parts.size <= entries.size
    and every i in 0..parts.size { spells_hit(parts[i], entries[i].key, entries[i].value) }
}

pub spec fn spells_hit(text: [u8], cell: Cell, hit: Hit) -> Bool {
  parts = text.parts('_')
  parts.size == 2 + hit.conditions.size
    and parts[0] == signed_decimal(cell)
    and parts[1] == signed_decimal(hit.note)
    and every i in 0..hit.conditions.size { parts[2 + i] == spelled(hit.conditions[i]) }
}

pub spec fn spelled(condition: Condition) -> [u8] {
  match condition {
    :only(count) => "o{count.turn}{count.period}"
    :except(count) => "x{count.turn}{count.period}"
    :along_with(cell) => "w{cell}"
    :unless(cell) => "u{cell}"
    :after_hit(cell) => "h{cell}"
    :after_rest(cell) => "r{cell}"
    :after_silence => "s"
    :only_in(ticks) => "i{ticks.bits}"
    :section_start => "b"
    :section_end => "e"
  }
}
