// Makes up takes, and converts and trims them slowly, as README.md says. It calls none of the
// program's code.
import random
import ./helpers { Pair }
import ./model { nearest }
import ./riff { chunk }

// A file, and the raw stereo that all of it stands for.
pub data Take { file: List<u8>, pairs: List<Pair> }

fn clip(level: Int) -> i16 { i16(level.clamp(-32_768, 32_767)) }

// This takes the float's bits apart, so it does no floating-point arithmetic.
pub fn from_float(bits: u32) -> i16 {
  (sign, exponent, fraction) =
    (1 - 2 * Int(bits >> 31), Int(bits >> 23) % 256, Int(bits) % (1 << 23))
  if exponent == 255 and fraction != 0 { return 0 }  // It isn't a number.
  if exponent >= 128 { return clip(sign * 65_536) }  // Its size is 2 or more.
  if exponent < 100 { return 0 }                     // It's far below half a step.
  clip(nearest(sign * ((1 << 23) + fraction) * 32_768, 1 << (150 - exponent)))
}

// Adds a sample to the sound, and returns what it is in 16 bits.
fn add_any_sample(edit rng: random.Rng, bits: Int, edit sound: List<u8>) -> i16 {
  if bits == 32 {
    level = F32(rng.below(300_000) - 150_000) / 131_072.0
    word = if rng.below(8) == 0 { u32(rng.below(1 << 32)) } else { level.bits() }
    sound.put_le32(word)
    return from_float(word)
  }

  level = rng.below(1 << bits) - (1 << (bits - 1))
  sound.extend(u32.wrap(level).le_bytes()[..bits / 8])
  clip(if bits == 24 { nearest(level, 256) } else { level })
}

fn any_other_chunks(edit rng: random.Rng) -> List<u8> {
  List.filled_by(rng.below(3), _ => chunk("LIST", "datafmt data".bytes[..rng.below(13)])).join([])
}

pub fn any_wav(edit rng: random.Rng, frames: Int, rate: Int) -> Take {
  (tag, bits) = [(1, 16), (1, 24), (3, 32)][rng.below(3)]
  channels = 1 + rng.below(2)
  var sound = List<u8>(), pairs = List<Pair>()
  for _ in 0..frames {
    left = add_any_sample(edit rng, bits, edit sound)
    pairs.push(
      (left, if channels == 1 { left } else { add_any_sample(edit rng, bits, edit sound) })
    )
  }

  format = if rng.below(2) == 0 {
    riff.format(tag, channels, bits, rate)
  } else {
    riff.extensible_format(tag, channels, bits, rate)
  }

  ending = if rng.below(4) == 0 {
    concat(["data", u32(0xffff_ffff).le_bytes(), sound])
  } else {
    chunk("data", sound) + any_other_chunks(edit rng)
  }

  // This leaves the outer size wrong, as it is in a pipe.
  chunks = [any_other_chunks(edit rng), chunk("fmt ", format), any_other_chunks(edit rng)]
  Take { file: riff.file(chunks) + ending, pairs }
}

// Returns the options for a stretch, and its pairs, or none if it's backward or past the end.
pub fn any_stretch(edit rng: random.Rng, pairs: [Pair], rate: Int) -> (Text, List<Pair>?) {
  length = pairs.size * 1_000_000 / rate
  var options = "", first = 0, end = pairs.size
  if rng.below(4) != 0 {
    micros = rng.below(length / 2 + 1)
    options += " --from {any_spelling(edit rng, micros)}"
    first = nearest(micros * rate, 1_000_000)
  }

  if rng.below(4) != 0 {
    micros = length * 2 / 5 + rng.below(length * 2 / 3 + 1)
    options += " --to {any_spelling(edit rng, micros)}"
    end = nearest(micros * rate, 1_000_000)
  }

  (options, if first <= end <= pairs.size { copy pairs[first..end] } else { none })
}

fn any_spelling(edit rng: random.Rng, micros: Int) -> Text {
  (seconds, decimals) = (micros / 1_000_000, (micros % 1_000_000).zero_pad(6))
  whole = if rng.below(2) == 0 {
    "{seconds}"
  } else {
    "{seconds / 60}:{(seconds % 60).zero_pad(2)}"
  }

  "{whole}.{decimals}".without_trailing_zeros()
}
