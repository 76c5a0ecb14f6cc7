// Songs drawn from a seed. Hits that are generated from their types seldom listen to each other, so
// they hardly ever have a lead-in or a long cycle.
import random { Rng }
import ./bar { Bar }
import ./cells { Cell, Voice, cell_at, cell_count, step_count, voice_count }
import ./conditions { Condition, Count, longest_period }
import ./hits { Hit, note_count }
import ./model
import ./sections { Section, Sections, Ticks, longest_section, most_sections }
import ./song { Song, fastest, slowest }

// The hits crowd onto six steps, to break each other's silences. One that closes a circle is left
// out.
pub fn random_song(seed: Int) -> Song {
  var rng = random.new(seed)
  var song = Song {
    bar: Bar.empty(),
    tempo: rng.between(slowest, fastest),
    swing: rng.between(50, 75),
  }

  first_step = rng.below(step_count)
  echo_chance = [0.0, 0.2, 0.6][rng.below(3)]
  for _ in 0..rng.below(13) {
    cell = cell_at(Voice.all[rng.below(voice_count)], (first_step + rng.below(6)) % step_count)
    var hit = Hit { note: rng.below(note_count) }
    for _ in 0..[0, 1, 1, 1, 2, 3][rng.below(6)] {
      hit.conditions.push(random_condition(edit rng, song.bar.hits.keys(), echo_chance))
    }

    song.put(cell, hit) catch _ { continue }
  }

  song
}

const names: List<Text> = ["Intro", "Verse", "Verse", "z", "a-b_c.d #%", "Bäß 🥁"]

// The same with sections and their tags. Most are short, so that a count or an echo often meets a
// boundary.
pub fn random_track(seed: Int) -> Song {
  var rng = random.new(seed + 1), song = random_song(seed)
  var ids = List.filled_by(most_sections, id => id)
  rng.shuffle(edit ids)
  (size, longest) = [(1, 3), (3, 2), (4, 9), (4, 9), (most_sections, longest_section)][rng.below(5)]
  sections: Sections = ids[..rng.between(1, size)].map(id => Section {
    id,
    name: names[rng.below(names.size)],
    length: rng.between(1, longest),
    voices_off: u8(rng.below(256) & rng.below(256)),
    keeps_counting: rng.chance(0.5),
  })

  song.bar = song.bar.with_sections(sections)
  for cell, hit in copy song.bar.hits {
    var ticks = Ticks {}
    for section in sections { ticks = ticks.setting(section.id, rng.chance(0.6)) }
    tags: List<Condition> = [:only_in(ticks), :only_in(ticks), :section_start, :section_end]
    tag = tags.get(rng.below(10)) else continue
    song.put(cell, Hit { ..hit, conditions: hit.conditions + [tag] })
  }

  song
}

fn random_condition(edit rng: Rng, placed: [Cell], echo_chance: F64) -> Condition {
  // A long lead-in takes a chain of echoes.
  if placed.last() is some(latest) and rng.chance(echo_chance) { return :after_hit(latest) }
  period = rng.between(2, longest_period)
  count = Count { turn: rng.between(1, period), period }
  other: Cell = placed.get(rng.below(placed.size + 1)) else rng.below(cell_count)
  match rng.below(10) {
    0 | 1 => :only(count)
    2 | 3 => :except(count)
    4 => :along_with(other)
    5 => :unless(other)
    6 => :after_hit(other)
    7 | 8 => :after_rest(other)
    else => :after_silence
  }
}

test "random songs often have a lead-in, and some have the longest cycle" {
  bars = List.filled_by(100, seed => random_song(seed).bar)
  expect bars.count(bar => model.lead_in(bar) >= 1 and model.cycle(bar) >= 12) >= 20
  expect bars.any(bar => model.lead_in(bar) >= 3)
  expect bars.any(bar => model.cycle(bar) == 840) and bars.any(bar => bar.hits.is_empty())
}
