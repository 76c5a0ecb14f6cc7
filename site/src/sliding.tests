import ./model
import ./presets { Preset }
import ./random_songs { random_song, random_track }
import ./sample_bars { bar_of, drop, except, kick, only_in, three_sections }

const kicks_right = Slide { voice: :kick, direction: :right }
const kicks_left = Slide { voice: :kick, direction: :left }

test "hits go round the ends with their tags, and so does each kind of tag that names their pads" {
  (last, empty, bass) = (kick + 15, kick + 4, cell_at(:bass, 0))
  before = bar_of([
    (kick, [except(2, 6), only_in(drop)]),
    (last, [:after_hit(kick), :section_end]),
    (bass, [:along_with(kick), :unless(last), :after_rest(empty), :unless(bass + 1)]),
  ])
  after = bar_of([
    (kick + 1, [except(2, 6), only_in(drop)]),
    (kick, [:after_hit(kick + 1), :section_end]),
    (bass, [:along_with(kick + 1), :unless(kick), :after_rest(empty + 1), :unless(bass + 1)]),
  ])
  expect with_slid(before.with_sections(three_sections), kicks_right)
    == after.with_sections(three_sections)
  expect with_slid(after, kicks_left) == before
}

test "sixteen slides either way bring any row of a preset back as it was" {
  bar = each(Preset.sixth_time, Preset.night_drive).song().bar
  slide = Slide { voice: Voice.all[each(0..8)], direction: each(Direction.left, Direction.right) }
  var slid = copy bar
  for _ in 0..16 { slid = with_slid(slid, slide) }

  expect slid == bar and slid.hits.keys() == bar.hits.keys()
}

test "a full row of like hits is left just as it was, unless a tag names one of them" {
  row = List.filled_by(16, step => (cell_at(:kick, step), List<Condition>()))
  expect with_slid(bar_of(row), kicks_right) == bar_of(row)

  bass = cell_at(:bass, 0)
  slid = with_slid(bar_of(row + [(bass, [:unless(kick)])]), kicks_right)
  expect slid.hits[bass].conditions == [:unless(kick + 1)]
}

test "a slide that would close a circle is refused, whichever of its hits would move" {
  bell = cell_at(:bell, 1)
  bar = bar_of([(kick + 15, [:along_with(bell)]), (bell, [:after_silence])])
  slide = each(kicks_right, Slide { voice: :bell, direction: :left })
  expect with_slid(bar, slide) fails Circle { cells: [127, 1] }
  expect with_slid(bar, slide.reversed()).hits.size == 2
}

test "slides agree with the model, and are refused just where it finds a circle" {
  var refusals = 0
  for seed in 0..600 {
    bar = if seed % 2 == 0 { random_song(seed).bar } else { random_track(seed).bar }
    for row, voice in Voice.all {
      for (direction, steps) in [(Direction.right, 1), (Direction.left, 15)] {
        expected = model.slid(bar.hits, row, steps)
        slid = with_slid(bar, Slide { voice, direction }) catch circle {
          expect model.has_circle(expected) and circle.cells.all(cell => bar.hits.has(cell))
          refusals += 1
          continue
        }

        expect not model.has_circle(expected)
        expect slid.hits == expected and slid.sections == bar.sections
      }
    }
  }

  expect refusals >= 20
}
