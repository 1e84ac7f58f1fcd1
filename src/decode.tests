import random
import ./helpers { noise, to_bytes }
import ./riff { chunk }

fn refusal(file: [u8], from: Position? = none) -> Text? {
  _ = recording(file, none, from, none) catch e { return e.text() }
  none
}

fn is_refused_as_unfinished(file: [u8], from: Position? = none) -> Bool {
  message = refusal(file, from) else return false
  expect message.contains("header") and message.contains("--to")
  true
}

test "without --to, no header leaves out over 4,096 bytes of sound unnoticed" (seed: u64) {
  var rng = random.new(seed)
  (tag, bits) = [(1, 16), (1, 24), (3, 32)][rng.below(3)]
  channels = 1 + rng.below(2)
  frames = rng.below(20)
  size = frames * channels * bits / 8
  left_out = [rng.below(10_000), 4090 + rng.below(14)][rng.below(2)]

  // The sound goes on as noise or as silence, through what the header makes a pad byte.
  sound = if rng.below(2) == 0 { to_bytes(noise(3000, seed)) } else { List.filled(12_000, u8(0)) }
  header = riff.file([chunk("fmt ", riff.format(tag, channels, bits, 1))])
  finished = concat([header, "data", u32(size).le_bytes(), sound[..size]])
  file = concat([finished, sound[size..size + size % 2 + left_out]])
  if left_out > 4096 {
    expect is_refused_as_unfinished(file) and is_refused_as_unfinished(file, Position { micros: 0 })
  } else {
    expect refusal(file) == refusal(finished)
  }

  // With --to, it's read as if it ended where its header says.
  if frames > 0 {
    to = Position { micros: rng.below(frames + 1) * 1_000_000 }
    expect recording(file, none, none, to) == recording(finished, none, none, to)
  }
}

fn followed_by(name: [u8], stated_size: u32, size: Size) -> List<u8> {
  // This sound has a pad byte.
  finished = riff.file([chunk("fmt ", riff.format(1, 1, 24, 8000)), chunk("data", "one")])
  concat([finished, name, stated_size.le_bytes(), List.filled(size, u8(0))])
}

test "what follows the sound is a chunk only if its name is from space to ~" {
  at = each(0..4)
  for byte in 0..256 {
    var name = concat(["LIST"])
    name[at] = u8(byte)
    expect is_refused_as_unfinished(followed_by(name, 5000, 5000)) == (byte < 32 or byte > 126)
  }
}

test "what follows the sound is a chunk only if its body fits, whatever comes after that" {
  size = each(4089, 4090)
  for stated_size in [0, 1, size - 1, size, size + 1, 0x8000_0000, 0xffff_ffff] {
    file = followed_by("id3 ", u32(stated_size), size)
    expect is_refused_as_unfinished(file) == (stated_size > size)
  }
}
