// Raw stereo audio stays in the bytes that it was read as. A frame is a left sample and then a
// right one, each of which is a signed 16-bit little-endian number.

pub const frame_size = 4

pub inline fn frame_count(audio: [u8]) -> Size { audio.size / frame_size }

pub inline fn left(audio: [u8], frame: Int) -> i16 {
  require 0 <= frame < frame_count(audio)

  i16.wrap(audio.load_le16(frame * frame_size))
}

pub inline fn right(audio: [u8], frame: Int) -> i16 {
  require 0 <= frame < frame_count(audio)

  i16.wrap(audio.load_le16(frame * frame_size + 2))
}

// A frame's left and right, for claims.
pub spec fn pair(audio: [u8], frame: Int) -> (Int, Int) {
  if 0 <= frame < frame_count(audio) { (left(audio, frame), right(audio, frame)) } else { (0, 0) }
}

expect left([1, 0, 2, 0, 0x34, 0x12, 0xfe, 0xff], 1) == 0x1234
expect right([1, 0, 2, 0, 0x34, 0x12, 0xfe, 0xff], 1) == -2
