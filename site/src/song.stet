// All that a beat maker writes: one bar with its sections, and how fast and how loosely it's
// played.
import ./bar { Bar }
import ./cells { Cell, Step }
import ./hits { Circle, Hit, Hits, is_circle }

pub const slowest = 60
pub const fastest = 180
pub const straightest = 50
pub const loosest = 75

// Beats a minute.
pub type Tempo = Int where slowest <= it <= fastest

// The percentage of each pair of steps that goes to the first, so 50 is straight.
pub type Swing = Int where straightest <= it <= loosest

pub data Song { bar: Bar, tempo: Tempo, swing: Swing }

// Puts a hit in a cell, or empties it. An edit that would close a circle changes nothing.
pub fn Song.put(edit self, cell: Cell, hit: Hit?) fails Circle {
  claim if fails { identical(self, old self) } else { @bar.hits.get(cell) == hit }
  claim every other: Cell {
    other == cell or @bar.hits.get(other) == (old @bar.hits).get(other)
  }

  claim @tempo == old @tempo and @swing == old @swing and @bar.sections == old @bar.sections

  // An edit is only refused for a circle that it really would make.
  claim if fails circle {
    any edited: Hits {
      is_circle(edited, circle.cells)
        and edited.get(cell) == hit
        and every other: Cell { other == cell or edited.get(other) == @bar.hits.get(other) }
    }
  }

  var hits = copy @bar.hits
  if hit is some(placed) { hits[cell] = placed } else { _ = hits.swap_remove(cell) }
  @bar = Bar.of(hits).with_sections(@bar.sections)
}

// A beat has four steps, and swing shares out the time of each two.
pub fn Song.seconds_in(self, step: Step) -> F64 {
  share = if step % 2 == 0 { Int(@swing) } else { 100 - @swing }
  30.0 / F64(@tempo) * F64(share) / 100.0
}

// How long so many passes take, in minutes and seconds.
pub fn Song.running_time(self, passes: Int) -> Text {
  seconds = (passes * 240 + @tempo / 2) / @tempo
  "{seconds / 60}:{(seconds % 60).zero_pad(2)}"
}
