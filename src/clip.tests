import ./helpers { loud_with_gaps, ramp, silence, to_bytes, to_pairs }

// Four slices of 400 frames.
const own_grid = Grid { frames: 1600, slots: 4 }

fn cuts_for(word: Str, gaps: [Int], reach: Size, mix_grid: Grid = own_grid) -> (Int, Int) {
  step = pattern.parse(word, 4, 1)[0]
  slice = step.slice else panic("it isn't a rest")
  recording = loud_with_gaps(own_grid.frames, gaps)
  clip = Source { recording, grid: own_grid, reach }.cut(slice, step, mix_grid)
  (clip.start, clip.end)
}

test "a whole slice runs from one quiet cut to the next, at any speed" {
  expect cuts_for(each("2", "2r", "2h", "2d", "2ds1"), [390, 815], 20) == (390, 815)
  expect cuts_for("1", [10, 390], 20) == (0, 390)
  expect cuts_for("4", [1190, 1590], 20) == (1190, 1600)
}

test "a stutter or a faster tempo ends the clip early, at a quiet cut of its own" {
  expect cuts_for("2s4", [390, 507], 20) == (390, 507)
  expect cuts_for("2", [390, 690], 20, Grid { frames: 300, slots: 1 }) == (390, 690)
}

test "a slower tempo doesn't reach into the next slice" {
  expect cuts_for("2", [], 20, Grid { frames: 600, slots: 1 }) == (400, 800)
}

test "a cut moves by at most a quarter of the clip" {
  expect cuts_for("2", [299, 901], 1000) == (300, 900)
  expect cuts_for("2s4", [374, 526], 1000) == (375, 525)
}

// Plays frames 4 to 7 of a ramp, whose beat is the 5, in a hit from frame 3 up to 9.
fn played(motion: Motion, start: Size = 3) -> List<Int> {
  var out = to_bytes(silence(12))
  Clip { start, end: 7, beat: 4, motion }.play(to_bytes(ramp(10)), edit out, 3, 9)
  to_pairs(out).map(pair => Int(pair.0))
}

test "the beat lands on the hit's first frame, or in reverse on its last" {
  expect played(Motion {}) == [0, 0, 4, 5, 6, 7, 0, 0, 0, 0, 0, 0]
  expect played(Motion { speed: :half }) == [0, 4, 4, 5, 5, 6, 6, 7, 7, 0, 0, 0]
  expect played(Motion { speed: :double }) == [0, 0, 0, 5, 7, 0, 0, 0, 0, 0, 0, 0]
}

test "after a late cut, the rest of the clip is where it would have been" {
  expect played(Motion {}, start: 5) == [0, 0, 0, 0, 6, 7, 0, 0, 0, 0, 0, 0]
  expect played(Motion { speed: :half }, start: 5) == [0, 0, 0, 0, 0, 6, 6, 7, 7, 0, 0, 0]
  expect played(Motion { speed: :double }, start: 5) == [0, 0, 0, 0, 7, 0, 0, 0, 0, 0, 0, 0]
  expect played(Motion { is_reversed: true }, start: 5) == [0, 0, 0, 0, 0, 0, 7, 6, 0, 0, 0, 0]
}

test "a reversed clip is the forward one's mirror image" (speed: shuffle.Speed) {
  expect played(Motion { speed, is_reversed: true }) == played(Motion { speed }).reversed()
}
