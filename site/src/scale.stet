// The pitched voices play in A minor. Pitches are MIDI's numbers, where 69 is the A at 440 Hz.
import ./cells { Voice }
import ./hits { Note }

const semitones = [0, 2, 3, 5, 7, 8, 10]
const note_names: List<Text> = ["A", "B", "C", "D", "E", "F", "G", "A′"]
const chord_names: List<Text> = ["Am", "B°", "C", "Dm", "Em", "F", "G", "Am′"]

// The keys play a seventh chord. A drum has its number in General MIDI, whatever the note.
pub fn pitches(voice: Voice, note: Note) -> List<Int> {
  match voice {
    :bell => [69 + above_root(note)]
    :keys => [0, 2, 4, 6].map(third => chord_tone(note, note + third))
    :bass => [33 + above_root(note)]
    :open => [46]
    :hat => [42]
    :clap => [39]
    :snare => [38]
    :kick => [36]
  }
}

pub fn note_name(voice: Voice, note: Note) -> Text {
  if voice == :keys { chord_names[note] } else { note_names[note] }
}

fn above_root(degree: Int) -> Int { 12 * (degree / 7) + semitones[degree % 7] }

// A chord is folded into one octave, so that it leads smoothly to the next.
fn chord_tone(root: Note, degree: Int) -> Int { 57 + 12 * (root / 7) + semitones[degree % 7] }

expect pitches(:keys, 0) == [57, 60, 64, 67]
expect pitches(:keys, 5) == [65, 57, 60, 64]
expect pitches(:bell, 7) == [81]
