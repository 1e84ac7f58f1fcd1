// Builds WAV files for tests. It calls none of the program's code.
import codec

pub fn chunk(name: Str, body: [u8]) -> List<u8> {
  concat([name, u32(body.size).le_bytes(), body, List.filled(body.size % 2, u8(0))])
}

pub fn file(chunks: [List<u8>]) -> List<u8> { chunk("RIFF", concat(["WAVE", chunks.join([])])) }

// The body of a plain format chunk. Tag 1 is for integers, and 3 for floats.
pub fn format(tag: Int, channels: Int, bits: Int, rate: Int) -> List<u8> {
  block = channels * bits / 8
  concat([
    u16(tag).le_bytes(),
    u16(channels).le_bytes(),
    u32(rate).le_bytes(),
    u32.wrap(rate * block).le_bytes(),
    u16(block).le_bytes(),
    u16(bits).le_bytes(),
  ])
}

// The same, with the tag inside a GUID.
pub fn extensible_format(tag: Int, channels: Int, bits: Int, rate: Int) -> List<u8> {
  concat([
    format(0xfffe, channels, bits, rate),
    u16(22).le_bytes(),  // how many bytes follow
    u16(bits).le_bytes(),
    u32(if channels == 1 { 4 } else { 3 }).le_bytes(),  // the speakers
    u32(tag).le_bytes(),
    codec.from_hex("00001000800000aa00389b71") else panic("it's hex"),
  ])
}

// Raw stereo under the 44-byte header.
pub fn plain(rate: Int, samples: [u8]) -> List<u8> {
  file([chunk("fmt ", format(1, 2, 16, rate)), chunk("data", samples)])
}
