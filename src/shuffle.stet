// Adds a run of the recording to the mix, forward or reversed, at any of the three speeds.
//
// A position in the recording is counted in half frames, so that every way of playing is a whole
// stride: output frame `i` gets the recording's frame `(position + i * stride) / 2`.
import ./audio { frame_count, frame_size }

pub table Speed | stride: Int {
  half          | 1
  normal        | 2
  double        | 4
}

pub data Motion { speed: Speed = :normal, is_reversed: Bool = false }

pub fn Motion.stride(self) -> Int {
  if @is_reversed { -@speed.stride } else { @speed.stride }
}

// A block is one AVX2 vector.
const block_frames = 8
const block_size = block_frames * frame_size

// Adds a frame of the recording to each frame of `out`. A sum that's too loud clips.
pub fn add(edit out: [u8], recording: [u8], position: Size, motion: Motion) {
  require frame_count(out) > 0, position < 2 * frame_count(recording)
  require 0 <= position + (frame_count(out) - 1) * motion.stride() < 2 * frame_count(recording)

  // Left only ever gets left, and right only right.
  claim every at in 0..frame_count(out) {
    is_sum(out, old out, at, recording, (position + at * motion.stride()) / 2)
  }

  // At half speed a block plays four frames twice each, so it can't begin between two repeats.
  is_between_repeats = motion.speed is :half and (position % 2 == 1) != motion.is_reversed
  head = Int(is_between_repeats)
  add_frames(edit out, 0, head, recording, position, motion.stride())

  // At double speed a block loads one frame past the last that it keeps. Leaving at least one
  // frame for the tail keeps that load inside the recording.
  tail = head + max(frame_count(out) - head - 1, 0) / block_frames * block_frames
  if tail > head {
    first = (position + head * motion.stride()) / 2
    needed = (tail - head) * motion.speed.stride / 2
    start = if motion.is_reversed { first + 1 - needed } else { first }
    source = recording[start * frame_size..(start + needed) * frame_size]
    add_vectors(edit out[head * frame_size..tail * frame_size], source, motion)
  }

  add_frames(edit out, tail, frame_count(out), recording, position, motion.stride())
}

// Whether frame `at` is what it was before plus the recording's frame `from`, channel by channel.
pub spec fn is_sum(out: [u8], before: [u8], at: Int, recording: [u8], from: Int) -> Bool {
  audio.left(out, at) == clipped(audio.left(before, at) + audio.left(recording, from))
    and audio.right(out, at) == clipped(audio.right(before, at) + audio.right(recording, from))
}

pub spec fn clipped(sum: Int) -> Int { min(max(sum, -32_768), 32_767) }

// Does the few frames that don't fill a block.
fn add_frames(
  edit out: [u8],
  start: Size,
  end: Size,
  recording: [u8],
  position: Size,
  stride: Int,
) {
  require start <= end <= frame_count(out)

  claim every at in start..end {
    is_sum(out, old out, at, recording, (position + at * stride) / 2)
  }

  claim every byte in 0..out.size {
    start * frame_size <= byte < end * frame_size or out[byte] == (old out)[byte]
  }

  for at in start..end {
    invariant every done in start..at {
      is_sum(out, old out, done, recording, (position + done * stride) / 2)
    }

    invariant every byte in 0..out.size {
      start * frame_size <= byte < at * frame_size or out[byte] == (old out)[byte]
    }

    from = (position + at * stride) / 2
    left = audio.left(out, at).saturating_add(audio.left(recording, from))
    right = audio.right(out, at).saturating_add(audio.right(recording, from))
    out.store_le16(at * frame_size, u16.wrap(left))
    out.store_le16(at * frame_size + 2, u16.wrap(right))
  }
}

// Plays all of `source` into whole blocks. Each order has to be a literal, so that it compiles to
// a shuffle.
simd fn add_vectors(edit out: [u8], source: [u8], motion: Motion) {
  require out.size % block_size == 0, 2 * source.size == out.size * motion.speed.stride

  claim every at in 0..frame_count(out) {
    played = at * motion.speed.stride / 2
    from = if motion.is_reversed { frame_count(source) - 1 - played } else { played }
    is_sum(out, old out, at, source, from)
  }

  match (motion.speed, motion.is_reversed) {
    (:half, false) => add_blocks<4>(edit out, source, false, [0, 0, 1, 1, 2, 2, 3, 3])
    (:half, true) => add_blocks<4>(edit out, source, true, [3, 3, 2, 2, 1, 1, 0, 0])
    (:normal, false) => add_blocks<8>(edit out, source, false, [0, 1, 2, 3, 4, 5, 6, 7])
    (:normal, true) => add_blocks<8>(edit out, source, true, [7, 6, 5, 4, 3, 2, 1, 0])
    (:double, false) => add_blocks<16>(edit out, source, false, [0, 2, 4, 6, 8, 10, 12, 14])
    (:double, true) => add_blocks<16>(edit out, source, true, [15, 13, 11, 9, 7, 5, 3, 1])
  }
}

// Each block of `out` is made from `n` frames of `source`.
inline fn add_blocks<n>(
  edit out: [u8],
  source: [u8],
  is_reversed: Bool,
  order: [u8; block_frames],
) {
  require source.size == out.size / block_size * n * frame_size
  proved require every k in 0..block_frames { order[k] < n }

  claim every at in 0..out.size / block_size * block_frames {
    is_sum(out, old out, at, source, picked(frame_count(source), n, is_reversed, order, at))
  }

  for block in 0..out.size / block_size {
    invariant every byte in block * block_size..out.size { out[byte] == (old out)[byte] }

    first = if is_reversed { frame_count(source) - (block + 1) * n } else { block * n }
    add_block(edit out, block * block_frames, source, first, order)
  }
}

// Which of the source's frames `add_blocks` adds to frame `at`.
spec fn picked(frames: Int, n: Int, is_reversed: Bool, order: [u8], at: Int) -> Int {
  block = at / block_frames
  first = if is_reversed { frames - (block + 1) * n } else { block * n }
  first + order[at % block_frames]
}

// Adds frame `first + order[k]` of `source` to frame `start + k` of `out`. A lane holds one sample.
// The order only picks its frame, and the lane keeps its own channel.
inline fn add_block(
  edit out: [u8],
  start: Size,
  source: [u8],
  first: Size,
  order: [u8; block_frames],
) {
  require start + block_frames <= frame_count(out)
  proved require every k in 0..block_frames { first + order[k] < frame_count(source) }

  claim every at in start..start + block_frames {
    is_sum(out, old out, at, source, first + order[at - start])
  }

  claim every byte in 0..out.size {
    start * frame_size <= byte < start * frame_size + block_size or out[byte] == (old out)[byte]
  }

  var row = [i16(0); 2 * block_frames]
  for lane in 0..row.size {
    row[lane] = i16.wrap(source.load_le16((first + order[lane / 2]) * frame_size + lane % 2 * 2))
  }

  for lane in 0..row.size {
    row[lane] = i16.wrap(out.load_le16(start * frame_size + 2 * lane)).saturating_add(row[lane])
  }

  for lane in 0..row.size {
    out.store_le16(start * frame_size + 2 * lane, u16.wrap(row[lane]))
  }

  prove every k in 0..block_frames { is_sum(out, old out, start + k, source, first + order[k]) }
}
