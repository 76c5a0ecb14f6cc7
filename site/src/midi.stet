// Writes the track as a standard MIDI file, to take into other music software.
import ./bar { Bar }
import ./cells { Cell, Step, Voice, step_count, step_of, voice_of }
import ./conditions { Pass }
import ./hits { Note }
import ./piece { Piece, played_up_to, track_end }
import ./scale { pitches }
import ./sections { Section, start_of }
import ./song { Swing, Tempo }

// Two steps make 100 ticks, so a swing's percentage is a whole number of ticks.
const ticks_per_step = 50
const ticks_per_pass = step_count * ticks_per_step

// This is as long as the shortest swung step, so a note always ends before the next one starts.
const note_ticks = 25

const note_on = 0x90
const velocity = 100

// General MIDI keeps channel 9 for drums.
table channel_of(voice: Voice) -> u8 {
  :bell => 0
  :keys => 1
  :bass => 2
  else  => 9
}

// A vibraphone, an electric piano and a synth bass, each chosen at tick 0.
const instruments: List<u8> = [0, 0xC0, 11, 0, 0xC1, 4, 0, 0xC2, 38]

// A note ends by being played again with a velocity of 0.
data Message { tick: Int, channel: u8, pitch: u8, velocity: u8 }

data Marker { tick: Int, name: Text }

pub fn midi_file(piece: Piece, tempo: Tempo, swing: Swing) -> List<u8> {
  end_tick = piece.track_length() * ticks_per_pass
  track = write_track(messages(piece, swing), markers(piece.bar.sections), tempo, end_tick)
  var file = concat(["MThd"])
  file.extend([0, 0, 0, 6, 0, 0, 0, 1])  // The header has six bytes, and there's a single track.
  file.put_be16(4 * ticks_per_step)
  file.extend("MTrk")
  file.put_be32(u32(track.size))
  file.extend(track)
  file
}

// Whether a message starts or ends one of the pitches of a hit, if that plays in the pass.
spec fn is_part_of(message: Message, cell: Cell, note: Note, pass: Pass, swing: Swing) -> Bool {
  start = (pass - 1) * ticks_per_pass + tick_of(step_of(cell), swing)
  is_start = message.tick == start and message.velocity == velocity
  is_end = message.tick == start + note_ticks and message.velocity == 0
  (is_start or is_end)
    and message.channel == channel_of(voice_of(cell))
    and pitches(voice_of(cell), note).has(message.pitch)
}

spec fn is_due(message: Message, bar: Bar, pass: Pass, swing: Swing) -> Bool {
  any cell, hit in bar.hits {
    played_up_to(bar, pass)[cell] and is_part_of(message, cell, hit.note, pass, swing)
  }
}

fn messages(piece: Piece, swing: Swing) -> List<Message> {
  // Every note of the track starts and ends, and no other does.
  claim every message: Message {
    result.has(message)
      == any pass in 1..track_end(piece) { is_due(message, piece.bar, pass, swing) }
  }

  claim every i in 1..result.size { result[i - 1].tick <= result[i].tick }

  // A note that ends just as its pitch is struck again doesn't cut the new one off.
  claim every i in 1..result.size {
    if result[i - 1].tick == result[i].tick { result[i - 1].velocity <= result[i].velocity }
  }

  var found = List<Message>()
  for pass in 1..piece.track_length() + 1 {
    invariant every message: Message {
      found.has(message) == any done in 1..pass { is_due(message, piece.bar, done, swing) }
    }

    found.append(pass_messages(piece, pass, swing))
  }

  found.sorted_by(it => (it.tick, it.velocity))
}

fn pass_messages(piece: Piece, pass: Pass, swing: Swing) -> List<Message> {
  claim every message: Message {
    result.has(message) == is_due(message, piece.bar, pass, swing)
  }

  var found = List<Message>()
  for cell, hit in piece.bar.hits {
    invariant every message in found { is_due(message, piece.bar, pass, swing) }

    if piece.at(pass)[cell] { found.append(hit_messages(cell, hit.note, pass, swing)) }
  }

  found
}

fn hit_messages(cell: Cell, note: Note, pass: Pass, swing: Swing) -> List<Message> {
  claim every message: Message {
    result.has(message) == is_part_of(message, cell, note, pass, swing)
  }

  tick = (pass - 1) * ticks_per_pass + tick_of(step_of(cell), swing)
  var found = List<Message>()
  for pitch in pitches(voice_of(cell), note) {
    start = Message { tick, channel: channel_of(voice_of(cell)), pitch: u8(pitch), velocity }
    found.extend([start, Message { ..start, tick: tick + note_ticks, velocity: 0 }])
  }

  found
}

fn tick_of(step: Step, swing: Swing) -> Int { step / 2 * 2 * ticks_per_step + step % 2 * swing }

fn markers(sections: [Section]) -> List<Marker> {
  List.filled_by(sections.size, position => Marker {
    tick: (start_of(sections, position) - 1) * ticks_per_pass,
    name: sections[position].name,
  })
}

fn write_track(in_order: [Message], starts: [Marker], tempo: Tempo, end_tick: Int) -> List<u8> {
  // The tempo is a length of 3, and then a beat's microseconds in three bytes.
  var track = Writer { bytes: [0, 0xFF, 0x51], waiting: starts }
  track.bytes.put_be32((3 << 24) | u32(60_000_000 / tempo))
  track.bytes.extend(instruments)
  for message in in_order {
    track.add(message.tick, [note_on | message.channel, message.pitch, message.velocity])
  }

  // The track ends with the last pass, even if that's silent, so that it loops in time.
  track.add(end_tick, [0xFF, 0x2F, 0])
  track.bytes
}

// A track that's written as far as `last_tick`, and the markers that are still to come.
data Writer { bytes: List<u8>, waiting: List<Marker>, last_tick: Int = 0 }

// Adds an event, after any markers that are due by then.
fn Writer.add(edit self, tick: Int, event: [u8]) {
  while @waiting.first() is some(next) and next.tick <= tick {
    marker = @waiting.remove(0)
    @put(marker.tick, concat([[0xFF, 0x06], variable_length(marker.name.size), marker.name]))
  }

  @put(tick, event)
}

fn Writer.put(edit self, tick: Int, event: [u8]) {
  @bytes.extend(variable_length(tick - @last_tick))
  @bytes.extend(event)
  @last_tick = tick
}

// Seven bits go in each byte, and all but the last byte have their top bit set.
fn variable_length(number: Int) -> List<u8> {
  var bytes: List<u8> = [u8(number % 128)], rest = number / 128
  while rest > 0 {
    bytes.insert(0, u8(128 + rest % 128))
    rest /= 128
  }

  bytes
}
