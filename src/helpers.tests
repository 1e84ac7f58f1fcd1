import random

// Tests write audio as a list of (left, right) pairs.
pub type Pair = (i16, i16)

pub fn to_bytes(pairs: [Pair]) -> List<u8> {
  var bytes = List<u8>()
  for (left, right) in pairs {
    bytes.put_le16(u16.wrap(left))
    bytes.put_le16(u16.wrap(right))
  }

  bytes
}

pub fn to_pairs(bytes: [u8]) -> List<Pair> {
  bytes.load_le32s(frame => (i16.wrap(frame), i16.wrap(frame >> 16)))
}

// Frame `i` is `(i + 1, -(i + 1))`, so a sample shows which frame and channel it came from.
pub fn ramp(frames: Size) -> List<Pair> {
  List.filled_by(frames, at => (i16(at + 1), i16(-at - 1)))
}

pub fn noise(frames: Size, seed: u64) -> List<Pair> {
  var rng = random.new(seed)
  to_pairs(List.filled_by(frames * 4, _ => u8(rng.below(256))))
}

pub fn silence(frames: Size) -> List<Pair> { List.filled(frames, (i16(0), i16(0))) }

// Loud frames, apart from a silent one on each side of these cuts.
pub fn loud_with_gaps(frames: Size, cuts: [Int]) -> List<u8> {
  to_bytes(List.filled_by(frames, at => {
    if cuts.has(at) or cuts.has(at + 1) { (0, 0) } else { (9000, -9000) }
  }))
}

// This many bytes of sound, for a test in which only the length matters.
pub fn letters(size: Size) -> List<u8> { List.filled_by(size, at => 'a' + u8(at % 26)) }

pub fn clipped_sum(a: Pair, b: Pair) -> Pair {
  (i16((Int(a.0) + b.0).clamp(-32_768, 32_767)), i16((Int(a.1) + b.1).clamp(-32_768, 32_767)))
}
