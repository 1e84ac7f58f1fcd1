// Finds quiet places to cut a recording. Cut number `at` lies between frames `at - 1` and `at`.
import ./audio

// A cut is judged by this many frames on each side, which is 0.7 ms at 44.1 kHz. With just one,
// a zero crossing in the middle of a kick would pass for silence.
const window = 32

// Adds up the sizes of both channels' samples around a cut. The frames that touch the cut count
// `window` times, and each step away counts one less. Beyond the recording there's silence.
pub fn loudness(recording: [u8], at: Size) -> Int {
  claim result == loudness_around(recording, at)

  var total = 0
  for frame in max(at - window, 0)..min(at + window, audio.frame_count(recording)) {
    invariant total == range_list(at - 32, frame).sum(near => weighted_level(recording, at, near))

    distance = if frame < at { at - 1 - frame } else { frame - at }
    level = Int(audio.left(recording, frame)).abs() + Int(audio.right(recording, frame)).abs()
    total += (window - distance) * level
  }

  total
}

// README.md's measure, for claims.
pub spec fn loudness_around(recording: [u8], cut: Int) -> Int {
  range_list(cut - 32, cut + 32).sum(frame => weighted_level(recording, cut, frame))
}

spec fn weighted_level(recording: [u8], cut: Int, frame: Int) -> Int {
  if not (0 <= frame < audio.frame_count(recording)) { return 0 }
  weight = min(frame - cut + 33, cut - frame + 32)
  weight * (Int(audio.left(recording, frame)).abs() + Int(audio.right(recording, frame)).abs())
}

// Whether `cut` is at least as good as `other`: quieter, or else nearer, or else earlier.
spec fn is_preferred(recording: [u8], target: Int, cut: Int, other: Int) -> Bool {
  (level, other_level) = (loudness_around(recording, cut), loudness_around(recording, other))
  (distance, other_distance) = ((cut - target).abs(), (other - target).abs())
  if level != other_level { return level < other_level }
  if distance != other_distance { distance < other_distance } else { cut <= other }
}

// Whether `cut` is the best of all the cuts in the recording that are within `reach` of `target`.
pub spec fn is_quietest(recording: [u8], target: Int, reach: Int, cut: Int) -> Bool {
  (first, last) = (max(target - reach, 0), min(target + reach, audio.frame_count(recording)))
  first <= cut <= last
    and every other in first..=last { is_preferred(recording, target, cut, other) }
}

// The rule for every cut that the mix uses.
pub spec fn is_well_placed(recording: [u8], target: Int, reach: Int, cut: Int) -> Bool {
  if 0 < target < audio.frame_count(recording) {
    is_quietest(recording, target, reach, cut)
  } else {
    cut == target
  }
}

// Returns the quietest cut within `reach` frames of `target`. Of equally quiet ones it's the
// nearest, and then the earlier, which is the safer side of a drum hit.
pub fn quietest(recording: [u8], target: Size, reach: Size) -> Size {
  require target <= audio.frame_count(recording)

  claim is_quietest(recording, target, reach, result)

  first = max(target - reach, 0)
  last = min(target + reach, audio.frame_count(recording))
  var best: Size = first, lowest = loudness(recording, first)
  for at in first + 1..last + 1 {
    // `best` is the quietest of the cuts that have been tried.
    invariant first <= best <= last and lowest == loudness(recording, best)
    invariant best < at
      and every other in first..at { is_preferred(recording, target, best, other) }

    level = loudness(recording, at)
    is_nearer = (at - target).abs() < (best - target).abs()
    if level < lowest or (level == lowest and is_nearer) { (best, lowest) = (at, level) }
  }

  best
}

// Returns where to cut in place of `target`. The recording's own ends stay where they are, since
// moving one could only lose sound, such as the attack of the first kick.
pub fn place(recording: [u8], target: Size, reach: Size) -> Size {
  require target <= audio.frame_count(recording)

  claim is_well_placed(recording, target, reach, result)

  is_end = target == 0 or target == audio.frame_count(recording)
  if is_end { target } else { quietest(recording, target, reach) }
}
