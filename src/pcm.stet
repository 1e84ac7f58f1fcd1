// Converts the samples that a WAV file may hold to raw stereo.
import ./audio { frame_count, frame_size }
import ./shuffle { clipped }

// All are little-endian. `size` is in bytes.
pub table Encoding | size: Int {
  int16            | 2
  int24            | 3
  float32          | 4
}

pub type Channels = Int where 1 <= it <= 2

pub data Format { encoding: Encoding, channels: Channels }

pub const raw = Format { encoding: :int16, channels: 2 }

// A block is one sample for each channel, left first, and becomes one frame.
pub fn Format.block_size(self) -> Size { @channels * @encoding.size }

// What the block at byte `at` plays on the left and the right, for claims.
pub spec fn Format.pair(self, sound: [u8], at: Int) -> (Int, Int) {
  first = level(sound, at, @encoding)
  if @channels == 1 { return (first, first) }
  (first, level(sound, at + @encoding.size, @encoding))
}

// README.md's rules for a sample. The one for floats is the code's own, and is only tested.
spec fn level(sound: [u8], at: Int, encoding: Encoding) -> Int {
  if not (0 <= at <= sound.size - encoding.size) { return 0 }
  match encoding {
    :int16 => sound[at] + 256 * signed(sound[at + 1])
    :int24 => clipped(
      (sound[at] + 256 * sound[at + 1] + 65_536 * signed(sound[at + 2]) + 128).floor_div(256)
    )
    :float32 => from_float(F32.from_bits(sound.load_le32(at)))
  }
}

spec fn signed(byte: Int) -> Int {
  if byte < 128 { byte } else { byte - 256 }
}

pub fn to_raw(sound: [u8], format: Format) -> List<u8> {
  claim result.size == sound.size / format.block_size() * frame_size
  claim every frame in 0..frame_count(result) {
    audio.pair(result, frame) == format.pair(sound, frame * format.block_size())
  }

  frames = sound.size / format.block_size()

  // In mono, this is the left sample again.
  right_offset = (format.channels - 1) * format.encoding.size
  var out = List.filled(frames * frame_size, u8(0))
  for frame in 0..frames {
    invariant every done in 0..frame {
      audio.pair(out, done) == format.pair(sound, done * format.block_size())
    }

    at = frame * format.block_size()
    out.store_le16(frame * frame_size, u16.wrap(sample(sound, at, format.encoding)))
    out.store_le16(
      frame * frame_size + 2,
      u16.wrap(sample(sound, at + right_offset, format.encoding)),
    )
  }

  out
}

inline fn sample(sound: [u8], at: Int, encoding: Encoding) -> i16 {
  require 0 <= at <= sound.size - encoding.size

  claim result == level(sound, at, encoding)

  match encoding {
    :int16 => i16.wrap(sound.load_le16(at))
    // The top two bytes are the sample rounded down, and the low one says whether to round up.
    :int24 => i16.wrap(sound.load_le16(at + 1)).saturating_add(if sound[at] >= 128 { 1 } else { 0 })
    :float32 => from_float(F32.from_bits(sound.load_le32(at)))
  }
}

fn from_float(float: F32) -> i16 {
  if float.is_nan() { return 0 }
  i16((float * 32_768.0).round_half_ceiling().to_int_clamped(-32_768, 32_767))
}
