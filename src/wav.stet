// The WAV format. A file is "RIFF", a size and "WAVE", and then chunks. Each chunk is a name of
// four letters, a size, that many bytes, and a pad byte if the size is odd.
import ./audio { frame_size }
import ./grid { Rate }

// The outer size has 32 bits, and counts 36 bytes of the header as well as the sound.
pub const max_frames = 1_073_741_814
pub type Length = Int where 0 <= it <= max_frames

const integer_tag = 1

// Returns what goes before this many frames of raw stereo to make them a WAV file.
pub fn header(rate: Rate, frames: Length) -> List<u8> {
  var bytes = List<u8>()
  bytes.extend("RIFF")
  bytes.put_le32(u32(36 + frames * frame_size))
  bytes.extend("WAVEfmt ")
  bytes.put_le32(16)  // the format chunk's size
  bytes.put_le16(integer_tag)
  bytes.put_le16(2)  // channels
  bytes.put_le32(u32(rate))
  bytes.put_le32(u32(rate * frame_size))  // bytes a second
  bytes.put_le16(frame_size)
  bytes.put_le16(16)  // bits a sample
  bytes.extend("data")
  bytes.put_le32(u32(frames * frame_size))
  bytes
}
