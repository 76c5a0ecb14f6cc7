// Puts conditions into words, and says why each one holds or fails in a given pass.
import ./cells { Cell, Step, Voice, cell_at, name_of, step_of, voice_of }
import ./conditions { Condition, Count, Pass, step_before, turn_of }
import ./hits { Circle, Hits, depends_on }
import ./piece { Piece, played_up_to }
import ./sections { Place, Section, Ticks }

// Another hit, in the pass where it had its say.
pub data Cause { cell: Cell, pass: Pass }
pub data Evidence { text: Text, cause: Cause? = none }
pub data Reason { condition: Condition, holds: Bool, evidence: Evidence }

// Says so if the hit's voice is off in this pass.
pub fn describe_off(piece: Piece, cell: Cell, pass: Pass) -> Text? {
  claim (result is not none) == piece.bar.place_of(pass).is_off(voice_of(cell))

  section = try piece.bar.place_of(pass).section
  if not section.is_off(voice_of(cell)) { return none }
  "{voice_of(cell).label} is off in {name_among(section, piece.bar.sections)}"
}

// A reason for each of the hit's conditions.
pub fn reasons(piece: Piece, cell: Cell, pass: Pass) -> List<Reason> {
  require pass >= 1

  // An explanation never disagrees with what's heard.
  claim if piece.bar.hits.has(cell) {
    piece.at(pass)[cell]
      == (describe_off(piece, cell, pass) is none and result.all(reason => reason.holds))
  }

  // Each condition gets its own verdict, in its own place, so the wrong one is never blamed.
  claim if piece.bar.hits.get(cell) is some(explained) {
    result.map(reason => reason.condition) == explained.conditions
  }

  claim every reason in result {
    reason.holds == reason.condition.holds(
      step_of(cell),
      piece.bar.place_of(pass),
      played_up_to(piece.bar, pass - 1),
      played_up_to(piece.bar, pass),
    )
  }

  hit = piece.bar.hits.get(cell) else return []
  place = piece.bar.place_of(pass)
  before = piece.at(pass - 1)
  now = piece.at(pass)
  hit.conditions.map(condition => Reason {
    condition,
    holds: condition.holds(step_of(cell), place, before, now),
    evidence: evidence(piece, condition, step_of(cell), pass),
  })
}

pub fn describe(condition: Condition, sections: [Section]) -> Text {
  match condition {
    :only(count) => "Only {describe_count(count)}"
    :except(count) => "Except {describe_count(count)}"
    :along_with(other) => "Only if {name_of(other)} plays"
    :unless(other) => "Unless {name_of(other)} plays"
    :after_hit(other) => "The pass after {name_of(other)} plays"
    :after_rest(other) => "The pass after {name_of(other)} rests"
    :after_silence => "Only after a silence"
    :only_in(ticks) => describe_ticks(ticks, sections)
    :section_start => "Only at a section's start"
    :section_end => "Only at a section's end"
  }
}

fn describe_ticks(ticks: Ticks, sections: [Section]) -> Text {
  names = sections.filter(it => ticks.has(it.id)).map(it => name_among(it, sections))
  if names.is_empty() { "Only in… (none ticked)" } else { "Only in {names.join(" or ")}" }
}

// A section is given its number only if another has the same name.
fn name_among(section: Section, sections: [Section]) -> Text {
  require sections.has(section)
  claim never panics

  if sections.count(it => it.name == section.name) == 1 { return Text(section.name) }
  section.title(sections.find(section) else panic("it's one of the song's sections"))
}

// Such as "Verse, 4 of 16". It's none in a song with no sections.
pub fn describe_place(place: Place, sections: [Section]) -> Text? {
  section = try place.section
  "{name_among(section, sections)}, {place.nth} of {section.length}"
}

fn describe_count(count: Count) -> Text {
  if count.turn == count.period { return "every {ordinal(count.period)} pass" }
  "the {ordinal(count.turn)} of every {count.period} passes"
}

// Turns only go up to 8, so there's no "21st" to get right.
pub fn ordinal(turn: Int) -> Text {
  match turn {
    1 => "1st"
    2 => "2nd"
    3 => "3rd"
    else => "{turn}th"
  }
}

fn evidence(piece: Piece, condition: Condition, step: Step, pass: Pass) -> Evidence {
  place = piece.bar.place_of(pass)
  match condition {
    :only(count) | :except(count) => about_count(count, place, pass)
    :along_with(other) | :unless(other) => about_hit(piece, other, pass)
    :after_hit(other) | :after_rest(other) => about_hit(piece, other, pass - 1)
    :after_silence => about_step(piece, step_before(step), if step == 0 { pass - 1 } else { pass })
    :only_in(ticks) => about_ticks(ticks, place, pass, piece.bar.sections)
    :section_start | :section_end => about_place(place, pass, piece.bar.sections)
  }
}

fn about_count(count: Count, place: Place, pass: Pass) -> Evidence {
  turn = "the {ordinal(turn_of(place.count, count.period))} of {count.period}"
  first = pass - place.count + 1
  origin = if place.section is none { "" } else { ", counting from pass {first.with_commas()}" }
  Evidence { text: "Pass {pass.with_commas()} is {turn}{origin}." }
}

const no_sections = Evidence { text: "The song has no sections." }

fn about_ticks(ticks: Ticks, place: Place, pass: Pass, sections: [Section]) -> Evidence {
  section = place.section else return no_sections
  verb = if ticks.has(section.id) { "is" } else { "isn't" }
  name = name_among(section, sections)
  Evidence { text: "Pass {pass.with_commas()} is in {name}, which {verb} ticked." }
}

fn about_place(place: Place, pass: Pass, sections: [Section]) -> Evidence {
  words = describe_place(place, sections) else return no_sections
  Evidence { text: "Pass {pass.with_commas()} is {words}." }
}

const before_the_start = Evidence { text: "Nothing plays before pass 1." }

fn about_hit(piece: Piece, cell: Cell, pass: Pass) -> Evidence {
  if not piece.bar.hits.has(cell) {
    return Evidence { text: "There's no hit at {name_of(cell)}." }
  }

  if pass == 0 { return before_the_start }
  verb = if piece.at(pass)[cell] { "plays" } else { "rests" }
  Evidence {
    text: "{name_of(cell)} {verb} in pass {pass.with_commas()}.",
    cause: Cause { cell, pass },
  }
}

fn about_step(piece: Piece, step: Step, pass: Pass) -> Evidence {
  if pass == 0 { return before_the_start }
  place = "on step {step + 1} of pass {pass.with_commas()}"
  column = Voice.all.map(voice => cell_at(voice, step))
  cell = column.first_where(it => piece.at(pass)[it])
    else return Evidence { text: "Nothing plays {place}." }
  Evidence { text: "{name_of(cell)} breaks the silence {place}.", cause: Cause { cell, pass } }
}

// How often a hit plays, given how many times it does in each cycle.
pub fn describe_rate(piece: Piece, cell: Cell, times: Int) -> Text {
  claim result.starts_with("Impossible")
    == every pass: Pass { not played_up_to(piece.bar, pass)[cell] }

  if piece.is_impossible(cell) {
    return "Impossible. It never plays: {describe_search(piece)}"
  }

  if times == 0 { return "Plays only in the lead-in, and never again." }
  if times < piece.cycle {
    return "Plays in {times.with_commas()} of every {piece.cycle.with_commas()} passes."
  }

  for pass in 1..piece.cycle_start {
    if not piece.at(pass)[cell] { return "Plays in every pass after the lead-in." }
  }

  "Plays in every pass."
}

fn describe_search(piece: Piece) -> Text {
  cycle = "the full cycle of {piece.cycle.with_noun("pass", "passes")}"
  if piece.cycle_start > 1 {
    "the lead-in and {cycle} were checked."
  } else {
    "{cycle} was checked."
  }
}

// Goes round a circle that was refused, from a hit that doesn't yet depend on the next in `hits`.
pub fn describe_circle(circle: Circle, hits: Hits) -> Text {
  cells = circle.cells
  links = List.filled_by(cells.size, i => (cells[i], cells[(i + 1) % cells.size]))
  at = links.find_where(((cell, next)) => not depends_on(hits, cell, next))
    else panic("no bar has a circle")
  names = (cells[at..] + cells[..at + 1]).map(name_of)
  if cells.size == 1 { return "{names[0]} would depend on itself." }
  "{names[0]} would depend on {names[1..].join(", which depends on ")}."
}
