// Writes a song as one line that's short enough for a link. Saved songs and old links use this, so
// what it has once meant mustn't change.
//
// "112-56-32_4_x66_u112" is a tempo, a swing and then the hits. Each hit is a cell, a note and its
// conditions. Each condition is a letter, and then a turn and a period, or else a cell.
import ./bar { Bar }
import ./cells { Cell }
import ./conditions { Condition, Count, Period }
import ./hits { Hit, Hits, Note }
import ./song { Song, Swing, Tempo }

pub fn write_song(song: Song) -> Text {
  var text = "{song.tempo}-{song.swing}"
  for cell, hit in song.bar.hits {
    text.add("-{cell}_{hit.note}")
    for condition in hit.conditions { text.add("_{write_condition(condition)}") }
  }

  text
}

// This is none for damaged text, and for a song that has a circle.
pub fn read_song(text: Str) -> Song? {
  parts = text.split('-').list()
  [tempo, swing, ..] = parts else return none
  var hits: Hits = Map()
  for part in parts[2..] {
    (cell, hit) = try read_hit(part)
    if hits.has(cell) { return none }
    hits[cell] = hit
  }

  bar = Bar.of(hits) catch _ { return none }
  Song { bar, tempo: try Tempo.of(try tempo.to_int()), swing: try Swing.of(try swing.to_int()) }
}

fn write_condition(condition: Condition) -> Text {
  match condition {
    :only(count) => "o{count.turn}{count.period}"
    :except(count) => "x{count.turn}{count.period}"
    :along_with(cell) => "w{cell}"
    :unless(cell) => "u{cell}"
    :after_hit(cell) => "h{cell}"
    :after_rest(cell) => "r{cell}"
    :after_silence => "s"
  }
}

fn read_hit(text: Str) -> (Cell, Hit)? {
  parts = text.split('_').list()
  [cell, note, ..] = parts else return none
  var hit = Hit { note: try Note.of(try note.to_int()) }
  for part in parts[2..] { hit.conditions.push(try read_condition(part)) }
  (try Cell.of(try cell.to_int()), hit)
}

fn read_condition(text: Str) -> Condition? {
  if text == "s" { return :after_silence }
  letter = try text.bytes.first()
  number = try (try text.bytes[1..].utf8()).to_int()
  match letter {
    'o' => :only(try read_count(number))
    'x' => :except(try read_count(number))
    'w' => :along_with(try Cell.of(number))
    'u' => :unless(try Cell.of(number))
    'h' => :after_hit(try Cell.of(number))
    'r' => :after_rest(try Cell.of(number))
    else => none
  }
}

fn read_count(digits: Int) -> Count? {
  (turn, period) = (digits / 10, try Period.of(digits % 10))
  if 1 <= turn <= period { Count { turn, period } } else { none }
}
