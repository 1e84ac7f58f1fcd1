import ./helpers { letters, ramp, to_bytes }
import ./riff

fn at_second(seconds: Size) -> Position { Position { micros: seconds * 1_000_000 } }

// It has one frame a second.
fn ten_seconds() -> List<u8> { riff.plain(1, to_bytes(ramp(10))) }

test "a stretch is the same samples, whether the file is raw or WAV" {
  file = each(to_bytes(ramp(10)), ten_seconds())
  expect recording(file, 1, at_second(2), at_second(7))
    == Recording { samples: to_bytes(ramp(10)[2..7]), rate: 1 }
}

// src/wav.tests says which files are unfinished.
test "only --to lets an unfinished WAV be used, and no further than its header gives" {
  file = ten_seconds() + letters(4097)
  for from in [none, at_second(0), at_second(2)] {
    expect recording(file, none, from, none) fails :bad_wav(:unfinished(4097))
  }

  for end in 0..=10 {
    expect recording(file, none, none, at_second(end))
      == recording(ten_seconds(), none, none, at_second(end))
  }

  expect recording(file, none, none, at_second(11)) fails :past_the_end(11, 10)
}
