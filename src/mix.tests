import random
import ./helpers { Pair, noise, ramp, silence, to_bytes, to_pairs }
import ./model

fn mixed(
  pairs: [Pair],
  beats: Count,
  text: Str,
  reach: Size,
  mix_grid: Grid? = none,
  loops: Count = 1,
  count_in: count_in.Beats = 0,
) -> List<Pair> {
  recording = to_bytes(pairs)
  source = Source { recording, grid: grid.of_recording(pairs.size, beats, 1), reach }
  mix = Mix.new(source, pattern.parse(text, beats, 1), mix_grid else source.grid, 1, loops)
    .after_count_in(count_in)
  var bytes = List<u8>()
  mix.write(chunk => bytes.extend(chunk))
  to_pairs(bytes)
}

test "slices in their own order give the recording back, wherever the cuts went" (
  extra: u8,
  reach: u8,
  seed: u64,
) {
  recording = noise(4 + Int(extra), seed)
  expect mixed(recording, 4, "1 2 3 4", reach, loops: 2) == recording + recording
}

test "a clip that begins before the first beat begins at the end of the mix" {
  // Each cut in a rising ramp moves as early as it can.
  recording = ramp(400)
  expect mixed(recording, 4, "3 4 1 2", 10) == recording[200..] + recording[..200]
  expect mixed(recording, 4, "3 .", 10) == recording[200..290] + silence(100) + recording[190..200]
}

test "slices reversed in reverse order give the recording backward" (reach: u8, seed: u64) {
  recording = noise(200, seed)
  expect mixed(recording, 4, "4r 3r 2r 1r", reach) == recording.reversed()
}

test "every drum hit is on its beat, over many bars and chunks at an awkward tempo" {
  // A click on each beat, over a hum that fades, and so draws the cuts away from the beat.
  recording =
    List.filled_by(2000, at => (i16(125 - at % 500 / 4), i16(if at % 500 == 0 { 9000 } else { 0 })))
  mix = mixed(recording, 4, "3 1 4 2", 60, grid.of_tempo(97, 1000, 1), loops: 60)
  expect mix.size == 148_454  // 240 beats of 618.557 frames.

  var clicks = List<Int>()
  for at, pair in mix {
    if pair.1 != 0 { clicks.push(at) }
  }

  expect clicks == List.filled_by(240, beat => (beat * 120_000 + 97) / 194)
}

test "sound before a late cut stays with the slice before, and what follows is still on time" {
  // It's loud up to the click on beat 2, and so the quietest cut comes after the click.
  var recording = List.filled(500, (i16(100), i16(0))) + List.filled(500, (i16(1), i16(0)))
  recording[500] = (0, 9000)
  recording[700] = (0, 5000)
  mix = mixed(recording, 2, "2 . 1 .", 60)
  expect mix.find((0, 5000)) == 200
  expect mix.find((0, 9000)) == 1500
}

test "a clip that begins before the first beat isn't heard in the count-in" {
  expect mixed(ramp(4000), 4, "3 .", 10, count_in: 2)
    == model.count_in(2, (1000, 1), 2000) + mixed(ramp(4000), 4, "3 .", 10)
}

test "the count-in takes up the rounding, so that the whole mix has its exact length" {
  // A beat of 10.5 frames rounds up, and one of 10.4 down, but two of either are 21.
  (beat, count_in_frames) = each(((21, 2), 10), ((52, 5), 11))
  mix_grid = Grid { frames: beat.0, slots: beat.1 }
  mix = mixed(ramp(40), 4, "2", 0, mix_grid, count_in: 1)
  expect mix.size == 21
  expect mix == model.count_in(1, beat, count_in_frames) + mixed(ramp(40), 4, "2", 0, mix_grid)
}

test "a count-in plays once, and can span chunks" {
  // The second click begins 100 frames before the first chunk ends, or just as it does.
  beat = chunk_frames - each(100, 0)
  mix_grid = Grid { frames: beat, slots: 1 }
  expect mixed(ramp(40), 4, "2r", 2, mix_grid, loops: 2, count_in: 2)
    == model.count_in(2, (beat, 1), 2 * beat) + mixed(ramp(40), 4, "2r", 2, mix_grid, loops: 2)
}

test "a mix that can't be played is refused" {
  expect mixed(ramp(8), 2, "1s4", 0).size == 4
  expect mixed(ramp(8), 2, "1s5", 0) fails Unplayable.too_fast
  expect mixed(ramp(8), 2, "1 2", 0, Grid { frames: 1 << 56, slots: 1 }) fails Unplayable.too_long
  expect mixed(
    ramp(8),
    2,
    "1",
    0,
    Grid { frames: 1 << 56, slots: 1 },
    count_in: 1,
  ) fails Unplayable.too_long
}

test "any pattern matches the model, wherever the chunks are split" (seed: u64) {
  var rng = random.new(seed)
  beats = 1 + rng.below(4)
  pairs = noise(beats + rng.below(200), seed)
  words = List.filled_by(1 + rng.below(4), _ => model.any_word(edit rng, beats))
  (reach, loops) = (rng.below(20), 1 + rng.below(2))
  own_grid = Grid { frames: pairs.size, slots: beats }
  mix_grid = if rng.below(2) == 0 {
    own_grid
  } else {
    Grid { frames: 7 + rng.below(500), slots: 7 }
  }

  recording = to_bytes(pairs)
  steps = pattern.parse(words.map(word => word.text()).join(" "), beats, 1)
  mix = Mix.new(
    Source { recording, grid: own_grid, reach },
    steps,
    mix_grid,
    1,
    loops,
  ) catch :too_fast {
    expect words.any(word => word.slots() * mix_grid.frames < word.hits() * mix_grid.slots)
    return
  }

  var bytes = List.filled(mix.frames() * frame_size, u8(0xaa))
  split = rng.below(mix.frames() + 1)
  mix.render(0, edit bytes[..split * frame_size])
  mix.render(split, edit bytes[split * frame_size..])
  expect to_pairs(bytes)
    == model.mix(pairs, beats, words, reach, (mix_grid.frames, mix_grid.slots), loops)
}
