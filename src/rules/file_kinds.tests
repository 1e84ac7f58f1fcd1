// A recording's first bytes say what kind of file it is, and its name doesn't.
import server/scenarios { CommandResult, read_file_bytes, run_command, write_file }
import ../helpers { letters }
import ../main { expect_refusal, with_tool }

const command = "take.wav -b 1 -p 1 -o mix -s sheet"

fn message_for(kind: Str) -> Text { "the recording is {kind}, and has to be WAV or raw samples" }

fn expect_raw(samples: [u8]) {
  write_file("take.wav", samples)
  expect run_command(command) == CommandResult {} and read_file_bytes("mix") == samples
}

test "other kinds of sound file are refused by name" with scenarios {
  with_tool(() => {
    for (start, kind) in [
      ("RF64....WAVEds64", "RF64"),
      ("riff....................wave", "Wave64"),
      ("FORM....AIFF", "AIFF"),
      ("FORM....AIFC", "AIFF"),
      ("caff\x00\x01\x00\x00desc", "CAF"),
      (".snd", "AU"),
      ("fLaC", "FLAC"),
      ("OggS", "Ogg"),
      ("ID3", "MP3"),
      ("....ftyp", "M4A"),
    ] {
      for size in [start.size, 64] {
        for name in ["take", "take.wav"] {
          write_file(name, concat([start, letters(size - start.size)]))
        }

        expect_refusal(command, 2, message_for(kind))
        expect_refusal("take -b 4 -p '1 2 3 4' -o mix.wav", 2, message_for(kind))
      }
    }
  })
}

test "no kind of WAV header is played, whatever size it gives" (size: u32) with scenarios {
  // Plain, big-endian, 64-bit and broadcast 64-bit.
  kind = each("RIFF", "RIFX", "RF64", "BW64")
  with_tool(() => {
    write_file("take.wav", concat([kind, size.le_bytes(), "WAVEfmt "]))
    message = if kind == "RIFF" { "the WAV file's sound is missing" } else { message_for(kind) }
    expect_refusal(command, 2, message)

    // Without "WAVE", these are only samples that resemble one.
    expect_raw(kind)
    expect_raw(concat([kind, size.le_bytes(), "LLRR"]))
  })
}

test "anything else is raw, whatever its name" with scenarios {
  with_tool(() => {
    for samples in [
      "FORM", "FORM....8SVX", "LLRRLLRRAIFF", "LLRRLLRRWAVE", "flac", "LLRROggS", "ID4.",
      "ftypLLRR",
    ] {
      expect_raw(samples)
    }
  })
}
