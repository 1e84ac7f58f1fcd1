// The WAV format. A file is "RIFF", a size and "WAVE", and then chunks. Each chunk is a name of
// four letters, a size, that many bytes, and a pad byte if the size is odd.
import ./audio { frame_size }
import ./grid { Rate }
import ./pcm { Channels, Encoding, Format }

// The outer size has 32 bits, and counts 36 bytes of the header as well as the sound.
pub const max_frames = 1_073_741_814
pub type Length = Int where 0 <= it <= max_frames

const integer_tag = 1
const float_tag = 3
const extensible_tag = 0xfffe

// Returns what goes before this many frames of raw stereo to make them a WAV file.
pub fn header(rate: Rate, frames: Length) -> List<u8> {
  claim is_header(result, rate, frames)

  var bytes = List<u8>()
  bytes.extend("RIFF")
  bytes.put_le32(u32(36 + frames * frame_size))
  bytes.extend("WAVEfmt ")
  bytes.put_le32(16)  // the format chunk's size
  bytes.put_le16(integer_tag)
  bytes.put_le16(2)  // channels
  bytes.put_le32(u32(rate))
  bytes.put_le32(u32(rate * frame_size))  // bytes a second
  bytes.put_le16(frame_size)
  bytes.put_le16(16)  // bits a sample
  bytes.extend("data")
  bytes.put_le32(u32(frames * frame_size))
  bytes
}

// Whether this is the plain header for that much 16-bit stereo, with nothing after the sound.
pub spec fn is_header(bytes: [u8], rate: Int, frames: Int) -> Bool {
  bytes.size == 44
    and bytes[..4] == "RIFF".bytes
    and bytes.load_le32(4) == 44 + 4 * frames - 8
    and bytes[8..16] == "WAVEfmt ".bytes
    and bytes.load_le32(16) == 16
    and bytes.load_le16(20) == 1
    and bytes.load_le16(22) == 2
    and bytes.load_le32(24) == rate
    and bytes.load_le32(28) == 4 * rate
    and bytes.load_le16(32) == 4
    and bytes.load_le16(34) == 16
    and bytes[36..40] == "data".bytes
    and bytes.load_le32(40) == 4 * frames
}

// A file's sound is `frames` blocks, from byte `start` on.
pub data Sound { format: Format, rate: Rate, start: Size, frames: Size }

pub type Problem =
  | no_format
  | short_format
  | other_encoding
  | bad_channels(Int)
  | bad_block_size
  | bad_rate(Int)
  | no_sound
  | short_sound
  | unfinished(following: Int)
  | partial_block

Problem is Shown {
  fn text(self) -> Text {
    match self {
      :no_format => "the WAV file has no format chunk before its sound"
      :short_format => "the WAV file's format chunk is too short"
      :other_encoding => "the WAV file's encoding isn't 16-bit or 24-bit integers, or 32-bit floats"
      :bad_channels(channels) => "the WAV file has {channels} channels, and has to have one or two"
      :bad_block_size => "the WAV file's block size doesn't fit its channels and bits"
      :bad_rate(rate) => "the WAV file's rate is {rate} Hz, and has to be from 1 to 1000000"
      :no_sound => "the WAV file's sound is missing"
      :short_sound => "the WAV file's sound is shorter than its header says"
      :unfinished(following) =>
        "the WAV file's header may give too little sound, as {following} more bytes follow. "
          + "If the loop is within what it gives, say where it ends with --to"
      :partial_block => "the WAV file's sound ends partway through a block"
    }
  }
}

// Whether this is all of the first data chunk's body and nothing else, in the format and at the
// rate that a format chunk before it gives.
pub spec fn is_sound_of(sound: Sound, file: [u8]) -> Bool {
  data_at = chunk_from(file, "data", 12) else return false
  format_at = chunk_from(file[..data_at], "fmt ", 12) else return false
  format_chunk =
    file.slice(format_at + 8, format_at + 8 + file.load_le32(format_at + 4)) else return false
  (size, stated_size) = (sound.frames * sound.format.block_size(), file.load_le32(data_at + 4))
  is_format(format_chunk, sound.format, sound.rate)
    and sound.start == data_at + 8
    and sound.start + size <= file.size
    and if stated_size == 0xffff_ffff {
      sound.start + size == file.size
    } else {
      size == stated_size
    }
}

// The first chunk of this name, going a chunk at a time from the one at byte `at`.
spec fn chunk_from(file: [u8], name: [u8], at: Int) -> Int? {
  claim if result is some(found) { 0 <= at <= found <= file.size - 8 }
  decreases file.size - at

  if not (0 <= at <= file.size - 8) { return none }
  if file[at..at + 4] == name { return at }
  chunk_from(file, name, at + 8 + 2 * Int(file.load_le32(at + 4)).ceil_div(2))
}

spec fn is_format(chunk: [u8], format: Format, rate: Int) -> Bool {
  tag = if chunk.le16(0) == 0xfffe { chunk.le16(24) } else { chunk.le16(0) }
  chunk.size >= 16
    and tag == (if format.encoding is :float32 { 3 } else { 1 })
    and chunk.load_le16(2) == format.channels
    and chunk.load_le32(4) == rate
    and chunk.load_le16(12) == format.channels * format.encoding.size
    and chunk.load_le16(14) == 8 * format.encoding.size
}

// A converter that writes to a pipe can't go back to fill in the size, and leaves this.
const up_to_the_end = 0xffff_ffff

// The file has to be one that begins as a WAV does. `plays_to_end` says that the loop ends where
// the sound does, which an unfinished WAV can't be trusted to tell.
pub fn find_sound(file: [u8], plays_to_end: Bool) -> Sound fails Problem {
  claim if succeeds { is_sound_of(result, file) }

  // No damage to a file can crash or hang the search.
  claim never panics
  claim terminates

  data_at = find_chunk(file, "data") else fail :no_sound
  format_at = find_chunk(file[..data_at], "fmt ") else fail :no_format
  proof format_ends_before_data(file, 12, format_at, data_at)
  (format, rate) = read_format(file[format_at + 8..format_at + 8 + file.load_le32(format_at + 4)])

  (start, stated_size) = (data_at + 8, file.load_le32(data_at + 4))
  size = if stated_size == up_to_the_end { file.size - start } else { Int(stated_size) }
  if size > file.size - start { fail :short_sound }
  if plays_to_end { check_finished(file, start + size + size % 2) }
  if size == 0 { fail :no_sound }
  if size % format.block_size() != 0 { fail :partial_block }
  Sound { format, rate, start, frames: size / format.block_size() }
}

const max_stray_bytes = 4096

// A recorder that loses power can leave more sound than its header gives, which would make the
// loop's tempo too fast. So a WAV counts as unfinished if a lot follows its sound, and that isn't
// another chunk. `end` is where the header says that the sound and any pad byte end.
fn check_finished(file: [u8], end: Int) fails Problem {
  following = file.size - end
  if following > max_stray_bytes and not starts_with_whole_chunk(file[end..]) {
    fail :unfinished(following)
  }
}

fn starts_with_whole_chunk(bytes: [u8]) -> Bool {
  size = bytes.le32(4) else return false
  bytes[..4].all(byte => byte is ' '..='~') and size <= bytes.size - 8
}

// Both searches pass the same chunks, so the one for the data went over all of the format chunk.
proof fn format_ends_before_data(file: [u8], at: Int, format_at: Int, data_at: Int) {
  require chunk_from(file, "data", at) == data_at
  require chunk_from(file[..data_at], "fmt ", at) == format_at
  claim format_at + 8 + file.load_le32(format_at + 4) <= data_at
  decreases file.size - at

  if at < format_at {
    next = at + 8 + 2 * Int(file.load_le32(at + 4)).ceil_div(2)
    format_ends_before_data(file, next, format_at, data_at)
  }
}

// Returns where the first chunk of this name begins.
fn find_chunk(file: [u8], name: [u8]) -> Size? {
  claim result == chunk_from(file, name, 12)

  var at = 12
  while at + 8 <= file.size {
    // `at` is where a chunk begins, and no earlier one had this name.
    invariant at >= 12 and chunk_from(file, name, at) == chunk_from(file, name, 12)

    if file[at..at + 4] == name { return at }
    size = Int(file.load_le32(at + 4))
    at += 8 + size + size % 2
  }

  none
}

fn read_format(chunk: [u8]) -> (Format, Rate) fails Problem {
  claim if succeeds { is_format(chunk, result.0, result.1) }

  if chunk.size < 16 { fail :short_format }
  (channel_count, hertz) = (chunk.load_le16(2), chunk.load_le32(4))
  encoding = encoding_of(read_tag(chunk), chunk.load_le16(14)) else fail :other_encoding
  channels = Channels.of(channel_count) else fail :bad_channels(channel_count)
  format = Format { encoding, channels }
  if chunk.load_le16(12) != format.block_size() { fail :bad_block_size }
  (format, Rate.of(hertz) else fail :bad_rate(hertz))
}

// An extensible header names its encoding by a GUID. If that stands for a plain header's tag, it's
// the tag and then these bytes.
const guid_tail: [u8] = [0, 0, 0, 0, 0x10, 0, 0x80, 0, 0, 0xaa, 0, 0x38, 0x9b, 0x71]

fn read_tag(chunk: [u8]) -> u16 fails Problem {
  require chunk.size >= 16

  if chunk.load_le16(0) != extensible_tag { return chunk.load_le16(0) }
  if chunk.size < 40 { fail :short_format }
  if chunk[26..40] != guid_tail { fail :other_encoding }
  chunk.load_le16(24)
}

table encoding_of(tag: u16, bits: u16) -> Encoding? {
  wav.integer_tag | 16 => :int16
  wav.integer_tag | 24 => :int24
  wav.float_tag   | 32 => :float32
  _               | _  => none
}
