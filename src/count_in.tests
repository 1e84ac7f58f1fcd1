import random
import ./helpers { Pair, to_pairs }
import ./model

fn rendered(count_in: CountIn, grid: Grid, start: Size, frames: Size) -> List<Pair> {
  var bytes = List.filled(frames * frame_size, u8(0xaa))
  count_in.render(grid, start, edit bytes)
  to_pairs(bytes)
}

fn level(frames: Size, sample: i16) -> List<Pair> { List.filled(frames, (sample, sample)) }

test "a click is ten waves on both sides, and then silence, however the beat is sliced" {
  slots_per_beat = each(1..=4)
  wave = level(20, 16_000) + level(20, -16_000)
  beat = List.filled(10, wave).join([]) + level(600, 0)
  grid = Grid { frames: 1000, slots: slots_per_beat }
  expect rendered(CountIn { beats: 2, slots_per_beat }, grid, 0, 2000) == beat + beat
}

test "the next beat cuts a click short, and starts its own afresh" {
  // A beat is 30.5 frames.
  expect rendered(CountIn { beats: 2 }, Grid { frames: 61, slots: 2 }, 0, 61)
    == level(20, 16_000) + level(11, -16_000) + level(20, 16_000) + level(10, -16_000)
}

test "any part of any count-in matches the model" (count_in: CountIn, seed: u64) {
  var rng = random.new(seed)
  grid = Grid { frames: 4 + rng.below([30, 4000][rng.below(2)]), slots: 7 }
  frames = grid.frame_at(count_in.slots())
  start = rng.below(frames + 1)
  size = rng.below(frames - start + 1)
  expected = model.clicks(count_in.beats, (grid.frames * count_in.slots_per_beat, 7), frames)
  expect rendered(count_in, grid, start, size) == expected[start..start + size]
}
