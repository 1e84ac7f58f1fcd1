import random
import ./helpers { Pair, clipped_sum, noise, ramp, silence, to_bytes, to_pairs }

fn added(before: [Pair], recording: [Pair], position: Size, motion: Motion) -> List<Pair> {
  var out = to_bytes(before)
  add(edit out, to_bytes(recording), position, motion)
  to_pairs(out)
}

// The plain version: all that there is to play, from a position to the recording's end or start.
fn plain_run(recording: [Pair], position: Size, motion: Motion) -> List<Pair> {
  halves = recording.flat_map(pair => [pair, pair])
  ahead = if motion.is_reversed {
    halves[..position + 1].reversed()
  } else {
    copy halves[position..]
  }

  every_nth = match motion.speed {
    :half => 1
    :normal => 2
    :double => 4
  }

  var run = List<Pair>()
  for at in 0..ahead.size by every_nth { run.push(ahead[at]) }
  run
}

test "a reversal turns the pairs around, and keeps left on the left" {
  expect added(silence(20), ramp(20), 38, Motion { is_reversed: true }) == ramp(20).reversed()
}

test "half speed repeats each pair, and double speed keeps every other one" {
  expect added(silence(10), ramp(5), 0, Motion { speed: :half }).map(pair => Int(pair.0))
    == [1, 1, 2, 2, 3, 3, 4, 4, 5, 5]
  expect added(silence(10), ramp(19), 0, Motion { speed: :double }).map(pair => Int(pair.1))
    == [-1, -3, -5, -7, -9, -11, -13, -15, -17, -19]
}

test "a sum that's too loud clips, in each channel by itself" {
  loud = List.filled(20, (i16(30_000), i16(-30_000)))
  expect added(loud, loud, 0, Motion {}) == List.filled(20, (i16(32_767), i16(-32_768)))
}

test "every motion, from every position to the recording's edge" {
  motion = Motion { speed: each(Speed.all), is_reversed: each(false, true) }
  for position in 0..72 {
    run = plain_run(ramp(36), position, motion)
    expect added(silence(run.size), ramp(36), position, motion) == run
  }
}

test "noise over noise matches the plain version" (motion: Motion, seed: u64) {
  var rng = random.new(seed)
  sound = noise(200, seed)
  position = rng.below(200)
  run = plain_run(sound[..100], position, motion)
  before = sound[..1 + rng.below(run.size)].reversed()
  expect added(before, sound[..100], position, motion)
    == List.filled_by(before.size, at => clipped_sum(before[at], run[at]))
}
