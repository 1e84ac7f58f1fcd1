import random
import ./helpers { Pair, to_pairs }
import ./model

fn rendered(
  grid: Grid,
  slices_per_beat: SlicesPerBeat,
  beats: Beats,
  start: Size,
  frames: Size,
) -> List<Pair> {
  var bytes = List.filled(frames * frame_size, u8(0xaa))
  render(grid, slices_per_beat, beats, start, edit bytes)
  to_pairs(bytes)
}

fn level(frames: Size, sample: i16) -> List<Pair> { List.filled(frames, (sample, sample)) }

test "a click is ten waves on both sides, and then silence, however the beat is sliced" {
  slices_per_beat = each(1..=4)
  wave = level(20, 16_000) + level(20, -16_000)
  beat = List.filled(10, wave).join([]) + level(600, 0)
  grid = Grid { frames: 1000, slots: slices_per_beat }
  expect rendered(grid, slices_per_beat, 2, 0, 2000) == beat + beat
}

test "the next beat cuts a click short, and starts its own afresh" {
  // A beat is 30.5 frames.
  expect rendered(Grid { frames: 61, slots: 2 }, 1, 2, 0, 61)
    == level(20, 16_000) + level(11, -16_000) + level(20, 16_000) + level(10, -16_000)
}

test "any part of any count-in matches the model" (
  slices_per_beat: SlicesPerBeat,
  beats: Beats,
  seed: u64,
) {
  var rng = random.new(seed)
  grid = Grid { frames: 4 + rng.below([30, 4000][rng.below(2)]), slots: 7 }
  frames = grid.frame_at(beats * slices_per_beat)
  start = rng.below(frames + 1)
  size = rng.below(frames - start + 1)
  expected = model.count_in(beats, (grid.frames * slices_per_beat, 7), frames)
  expect rendered(grid, slices_per_beat, beats, start, size) == expected[start..start + size]
}
