// Finds quiet places to cut a recording. Cut number `at` lies between frames `at - 1` and `at`.
import ./audio

// A cut is judged by this many frames on each side, which is 0.7 ms at 44.1 kHz. With just one,
// a zero crossing in the middle of a kick would pass for silence.
const window = 32

// Adds up the sizes of both channels' samples around a cut. The frames that touch the cut count
// `window` times, and each step away counts one less. Beyond the recording there's silence.
pub fn loudness(recording: [u8], at: Size) -> Int {
  var total = 0
  for frame in max(at - window, 0)..min(at + window, audio.frame_count(recording)) {
    distance = if frame < at { at - 1 - frame } else { frame - at }
    level = Int(audio.left(recording, frame)).abs() + Int(audio.right(recording, frame)).abs()
    total += (window - distance) * level
  }

  total
}

// Returns the quietest cut within `reach` frames of `target`. Of equally quiet ones it's the
// nearest, and then the earlier, which is the safer side of a drum hit.
pub fn quietest(recording: [u8], target: Size, reach: Size) -> Size {
  require target <= audio.frame_count(recording)

  claim target - reach <= result <= target + reach and result <= audio.frame_count(recording)
  claim every other in max(target - reach, 0)..=min(target + reach, audio.frame_count(recording)) {
    loudness(recording, result) <= loudness(recording, other)
  }

  first = max(target - reach, 0)
  last = min(target + reach, audio.frame_count(recording))
  var best: Size = first, lowest = loudness(recording, first)
  for at in first + 1..last + 1 {
    // `best` is the quietest of the cuts that have been tried.
    invariant first <= best <= last and lowest == loudness(recording, best)
    invariant every other in first..at { lowest <= loudness(recording, other) }

    level = loudness(recording, at)
    is_nearer = (at - target).abs() < (best - target).abs()
    if level < lowest or (level == lowest and is_nearer) { (best, lowest) = (at, level) }
  }

  best
}

// Returns where to cut in place of `target`. The recording's own ends stay where they are, since
// moving one could only lose sound, such as the attack of the first kick.
pub fn place(recording: [u8], target: Size, reach: Size) -> Size {
  require target <= audio.frame_count(recording)

  is_end = target == 0 or target == audio.frame_count(recording)
  if is_end { target } else { quietest(recording, target, reach) }
}
