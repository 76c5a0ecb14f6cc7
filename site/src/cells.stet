// The places where a hit can stand: eight voices, each with sixteen steps.

pub const step_count = 16
pub const voice_count = 8
pub const cell_count = step_count * voice_count

pub type Step = Int where 0 <= it < step_count

// Cells are numbered along each voice's row, from the top row down.
pub type Cell = Int where 0 <= it < cell_count

// Which cells sound during one pass through the bar.
pub type Sounding = [Bool; cell_count]

pub const silence: Sounding = [false; cell_count]

pub table Voice | label: Str | is_pitched: Bool {
  bell          | "Bell"     | true
  keys          | "Keys"     | true
  bass          | "Bass"     | true
  open          | "Open hat" | false
  hat           | "Hat"      | false
  clap          | "Clap"     | false
  snare         | "Snare"    | false
  kick          | "Kick"     | false
}

pub fn cell_at(voice: Voice, step: Step) -> Cell {
  claim voice_of(result) == voice and step_of(result) == step

  Int(voice) * step_count + step
}

pub fn voice_of(cell: Cell) -> Voice { Voice.all[cell / step_count] }

pub fn step_of(cell: Cell) -> Step { cell % step_count }

// People count steps from 1, so the first kick is "Kick 1".
pub fn name_of(cell: Cell) -> Text { "{voice_of(cell).label} {step_of(cell) + 1}" }

pub fn is_silent_at(sounding: Sounding, step: Step) -> Bool {
  claim result == every cell: Cell { step_of(cell) != step or not sounding[cell] }

  for row in 0..voice_count {
    if sounding[row * step_count + step] { return false }
  }

  true
}

expect name_of(cell_at(:kick, 0)) == "Kick 1"
expect name_of(cell_at(:bell, 15)) == "Bell 16"
