import codec
import random
import ./helpers { noise, silence, to_bytes }
import ./riff { chunk }

test "a header is the plain 44 bytes for 16-bit stereo" {
  // Python's wave module wrote these, for a second of sound.
  expect codec.hex(header(44_100, 44_100))
    == "5249464634b1020057415645666d7420100000000100"
      + "020044ac000010b10200040010006461746110b10200"
}

test "the longest WAV's sizes just fit" {
  longest = header(1_000_000, max_frames)
  expect longest.le32(4) == 0xffff_fffc and longest.le32(40) == 0xffff_ffd8
}

fn with_format(format: [u8]) -> List<u8> {
  riff.file([chunk("fmt ", format), chunk("data", List.filled(24, u8(0)))])
}

test "each encoding is found, in mono or stereo, under either header" {
  (tag, bits, encoding) = each((1, 16, Encoding.int16), (1, 24, :int24), (3, 32, :float32))
  (channels, rate) = (each(1, 2), each(1, 1_000_000))
  plain = riff.format(tag, channels, bits, rate)
  for body in [plain, plain + [0, 0], riff.extensible_format(tag, channels, bits, rate)] {
    (format, frames) = (Format { encoding, channels }, 24 * 8 / (channels * bits))
    expect find_sound(with_format(body), plays_to_end: true)
      == Sound { format, rate, start: 28 + body.size, frames }
  }
}

test "a format that can't be played is refused" {
  is_extensible = each(false, true)
  for (tag, channels, bits, rate, problem) in [
    (1, 2, 8, 8000, Problem.other_encoding),
    (1, 2, 20, 8000, :other_encoding),
    (1, 2, 32, 8000, :other_encoding),
    (3, 2, 16, 8000, :other_encoding),
    (3, 2, 24, 8000, :other_encoding),
    (3, 1, 64, 8000, :other_encoding),
    (2, 2, 16, 8000, :other_encoding),
    (1, 0, 16, 8000, :bad_channels(0)),
    (1, 3, 16, 8000, :bad_channels(3)),
    (1, 2, 16, 0, :bad_rate(0)),
    (1, 2, 16, 1_000_001, :bad_rate(1_000_001)),
  ] {
    body = if is_extensible {
      riff.extensible_format(tag, channels, bits, rate)
    } else {
      riff.format(tag, channels, bits, rate)
    }

    expect refusal(with_format(body)) == problem
  }
}

fn refusal(file: [u8]) -> Problem? {
  _ = find_sound(file, plays_to_end: true) catch problem { return problem }
  none
}

test "a block size has to fit the channels and bits" {
  var body = riff.format(1, 2, 24, 8000)
  body[12] = each(0, 3, 4, 8)
  expect refusal(with_format(body)) == :bad_block_size
}

test "every byte of an extensible header's GUID counts" {
  var body = riff.extensible_format(1, 2, 16, 8000)
  body[each(24..40)] ^= 4
  expect refusal(with_format(body)) == :other_encoding
}

test "a format chunk that's cut short is refused" {
  body = each(riff.format(1, 2, 16, 8000), riff.extensible_format(1, 2, 16, 8000))
  for size in 0..body.size { expect refusal(with_format(body[..size])) == :short_format }
}

fn stereo() -> List<u8> { chunk("fmt ", riff.format(1, 2, 16, 8000)) }

fn sound_of(file: [u8]) -> [u8] {
  sound = find_sound(file, plays_to_end: true)
  file[sound.start..sound.start + sound.frames * sound.format.block_size()]
}

test "other chunks are skipped, whatever they hold, and the outer size is ignored" (
  junk: List<u8>,
  outer_size: u32,
) {
  other = chunk("JUNK", concat([chunk("data", "junk"), junk]))
  var file = riff.file([other, stereo(), other, chunk("data", "LLRR"), other])
  file.store_le32(4, outer_size)
  expect sound_of(file) == "LLRR".bytes
}

test "the first format and the first sound count, and nothing after the sound is played" {
  mono = chunk("fmt ", riff.format(1, 1, 24, 8000))
  expect sound_of(riff.file([mono, stereo(), chunk("data", "one"), chunk("data", "two")]))
    == "one".bytes
  expect sound_of(concat([riff.file([mono]), "data", u32(3).le_bytes(), "one"])) == "one".bytes
  expect sound_of(concat([riff.plain(8000, "LLRR"), "LIST...."])) == "LLRR".bytes
}

test "a sound that's missing, short or before its format is refused" {
  expect refusal(riff.file([stereo(), chunk("data", "")])) == :no_sound
  expect refusal(riff.file([stereo(), chunk("data", "LLRRLL")])) == :partial_block
  expect refusal(riff.file([chunk("data", "LLRR")])) == :no_format
  expect refusal(riff.file([chunk("data", "LLRR"), stereo()])) == :no_format

  whole = riff.plain(8000, "LLRRLLRR")
  for size in 12..whole.size {
    expect refusal(whole[..size]) == if size < 44 { Problem.no_sound } else { :short_sound }
  }
}

test "a data size of 0xFFFFFFFF means up to the end" {
  piped = concat([riff.file([stereo()]), "data", u32(0xffff_ffff).le_bytes()])
  expect sound_of(concat([piped, "LLRRllrr"])) == "LLRRllrr".bytes
  expect refusal(concat([piped, "LLRRll"])) == :partial_block
  expect refusal(piped) == :no_sound

  // With no size to be odd, there's no pad byte.
  mono = concat([riff.file([chunk("fmt ", riff.format(1, 1, 24, 8000))]), piped[36..], "one"])
  expect sound_of(mono) == "one".bytes
  expect refusal(mono + [0]) == :partial_block
}

test "no header leaves out over 4,096 bytes unnoticed, if the sound plays to its end" (seed: u64) {
  var rng = random.new(seed)
  (tag, bits) = [(1, 16), (1, 24), (3, 32)][rng.below(3)]
  channels = 1 + rng.below(2)
  frames = rng.below(20)
  size = frames * channels * bits / 8
  left_out = [rng.below(10_000), 4090 + rng.below(14)][rng.below(2)]

  // The sound goes on as noise or as silence, through what the header makes a pad byte.
  sound = to_bytes(if rng.below(2) == 0 { noise(3000, seed) } else { silence(3000) })
  header = riff.file([chunk("fmt ", riff.format(tag, channels, bits, 1))])
  finished = concat([header, "data", u32(size).le_bytes(), sound[..size]])
  file = concat([finished, sound[size..size + size % 2 + left_out]])
  if left_out > 4096 {
    expect refusal(file) == :unfinished(left_out)
  } else {
    expect refusal(file) == refusal(finished)
  }

  // If the loop has an end of its own, the file is read as if it ended where its header says.
  if frames > 0 {
    expect find_sound(file, plays_to_end: false) == find_sound(finished, plays_to_end: true)
  }
}

fn followed_by(name: [u8], stated_size: u32, size: Size) -> List<u8> {
  // This sound has a pad byte.
  finished = riff.file([chunk("fmt ", riff.format(1, 1, 24, 8000)), chunk("data", "one")])
  concat([finished, name, stated_size.le_bytes(), List.filled(size, u8(0))])
}

test "what follows the sound is a chunk only if its name is from space to ~" {
  at = each(0..4)
  for byte in 0..256 {
    var name = concat(["LIST"])
    name[at] = u8(byte)
    expect refusal(followed_by(name, 5000, 5000))
      == if 32 <= byte <= 126 { none } else { Problem.unfinished(5008) }
  }
}

test "what follows the sound is a chunk only if its body fits, whatever comes after that" {
  size = each(4089, 4090)
  for stated_size in [0, 1, size - 1, size, size + 1, 0x8000_0000, 0xffff_ffff] {
    file = followed_by("id3 ", u32(stated_size), size)
    expect refusal(file) == if stated_size <= size { none } else { Problem.unfinished(8 + size) }
  }
}
