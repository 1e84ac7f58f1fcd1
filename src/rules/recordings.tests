// A WAV is read as its header says, and a recording that's damaged or unfinished is refused.
import server/scenarios { CommandResult, read_file, read_file_bytes, run_command, write_file }
import ../helpers { letters, ramp, to_bytes }
import ../main { expect_refusal, expect_sheet, in_order_sheet, reversal_sheet, with_tool }
import ../riff

test "a WAV recording gives its rate to the mix and the sheet, whatever its name" with scenarios {
  rate_option = each("", "--rate 300")
  with_tool(() => {
    write_file("take.raw", riff.plain(300, to_bytes(ramp(400))))
    command = "take.raw -b 2 -p '2r 1r' {rate_option}"
    mix = to_bytes(ramp(400).reversed())
    expect_sheet("{command} -o mix", reversal_sheet)
    expect read_file_bytes("mix") == mix
    expect run_command("{command} -o mix.wav -s sheet") == CommandResult {}
    expect read_file_bytes("mix.wav") == riff.plain(300, mix)
      and read_file("sheet") == reversal_sheet
  })
}

test "the chunks on both sides of a WAV's sound are skipped" with scenarios {
  with_tool(() => {
    write_file("take", riff.file([
      riff.chunk("JUNK", "datax"),
      riff.chunk("fmt ", riff.format(1, 2, 16, 64)),
      riff.chunk("data", letters(512)),
      riff.chunk("LIST", "INFO"),
    ]))
    expect_sheet(
      "take -b 4 -p '4 3r 2d 1' --rate 64 -o mix.wav",
      """
        4 beats at 120 BPM
        0:02.000 long, 128 sample pairs at 64 Hz

        Eight 1
          bar  count       time     sample  sound
            1      1   0:00.000          0  slice 4
                   2   0:00.500         32  slice 3, reversed
                   3   0:01.000         64  slice 2, double speed, 2 hits
                   4   0:01.500         96  slice 1

        """,
    )
  })
}

test "a recording that can't be used is refused" with scenarios {
  with_tool(() => {
    command = "bad -b 2 -p 1 -o mix -s sheet"
    expect_refusal(command, 2, "\"bad\": no such file or folder")
    for (contents, message) in [
      ("", "the recording has fewer sample pairs than slices"),
      ("LLRR", "the recording has fewer sample pairs than slices"),
      ("LLRRLLRRLL", "the recording ends partway through a pair of 16-bit samples"),
    ] {
      write_file("bad", contents)
      expect_refusal(command, 2, message)
    }
  })
}

test "a WAV that can't be used is refused, with the reason" with scenarios {
  stereo = riff.format(1, 2, 16, 300)
  with_tool(() => {
    command = "bad -b 1 -p 1 -o mix -s sheet"
    for (format, sound, reason) in [
      (stereo, "LLRRLL", "'s sound ends partway through a block"),
      (copy stereo[..14], "LLRR", "'s format chunk is too short"),
      (
        concat([stereo[..12], [2, 0, 16, 0]]),
        "LLRR",
        "'s block size doesn't fit its channels and bits",
      ),
      (
        riff.format(1, 2, 8, 300),
        "LR",
        "'s encoding isn't 16-bit or 24-bit integers, or 32-bit floats",
      ),
      (riff.format(1, 3, 16, 300), "LLRRCC", " has 3 channels, and has to have one or two"),
      (riff.format(1, 2, 16, 0), "LLRR", "'s rate is 0 Hz, and has to be from 1 to 1000000"),
    ] {
      write_file("bad", riff.file([riff.chunk("fmt ", format), riff.chunk("data", sound)]))
      expect_refusal(command, 2, "the WAV file{reason}")
    }

    write_file("bad", riff.file([riff.chunk("data", "LLRR"), riff.chunk("fmt ", stereo)]))
    expect_refusal(command, 2, "the WAV file has no format chunk before its sound")
    write_file("bad", riff.plain(300, "LLRRLLRR")[..48])
    expect_refusal(command, 2, "the WAV file's sound is shorter than its header says")
    write_file("bad", riff.plain(300, "LLRR"))
    expect_refusal("{command} --rate 44100", 2, "--rate is 44100, but the WAV file's rate is 300")
  })
}

test "a WAV with much more sound than its header gives needs --to" with scenarios {
  with_tool(() => {
    write_file("take.wav", riff.plain(64, letters(1024)) + letters(4097))
    expect_refusal(
      "take.wav -b 4 -p '1 2 3 4' -o mix.wav",
      2,
      "the WAV file's header may give too little sound, as 4097 more bytes follow. "
        + "If the loop is within what it gives, say where it ends with --to",
    )
    expect_sheet("take.wav --to 2.5 -b 4 -p '1 2 3 4' -o mix.wav", in_order_sheet(96, 64))
  })
}

test "a WAV with a long tag or 4,096 stray bytes after its sound doesn't need --to" with scenarios {
  with_tool(() => {
    write_file("take.wav", riff.file([
      riff.chunk("fmt ", riff.format(1, 2, 16, 64)),
      riff.chunk("data", letters(768)),
      riff.chunk("id3 ", letters(5120)),
    ]))
    write_file("mix.wav", "an old mix")
    expect_sheet("take.wav -b 4 -p '1 2 3 4' -o mix.wav", in_order_sheet(80, 64))

    mono = riff.file([riff.chunk("fmt ", riff.format(1, 1, 16, 50))])
    write_file("take.wav", mono + riff.chunk("data", letters(120)) + List.filled(4096, u8(0)))
    expect_sheet(
      "take.wav -b 2 -p '2 1' -o mix.wav",
      """
        2 beats at 100 BPM
        0:01.200 long, 60 sample pairs at 50 Hz

        Eight 1
          bar  count       time     sample  sound
            1      1   0:00.000          0  slice 2
                   2   0:00.600         30  slice 1

        """,
    )
  })
}
