// A mix whose name ends in .wav gets a header with its true rate and exact length.
import server/scenarios {
  CommandResult, main_host, read_file, read_file_bytes, run_command, write_file,
}
import ../helpers { letters, ramp, to_bytes }
import ../main { expect_refusal, expect_sheet, reversal_sheet, with_tool }
import ../riff

test "a name that ends in .wav gets a header before the mix, and the same sheet" with scenarios {
  with_tool(() => {
    command = "drums -b 2 -p '2r 1r' --rate 300"
    mix = to_bytes(ramp(400).reversed())
    for name in ["mix.wav", "Mix.WAV", "a.raw.wAv", ".wav"] {
      expect_sheet("{command} -o {name}", reversal_sheet)
      expect read_file_bytes(name) == riff.plain(300, mix)
    }

    for name in ["wav", "mixwav", "mix.wave", "mix.wav.raw"] {
      expect run_command("{command} -o {name} -s sheet.wav") == CommandResult {}
      expect read_file_bytes(name) == mix and read_file("sheet.wav") == reversal_sheet
    }
  })
}

test "a WAV mix can be chopped again, but only at its own rate" with scenarios {
  with_tool(() => {
    write_file("drums.raw", letters(160))
    expect_sheet(
      "drums.raw -b 4 -p '1 2r 3s2 4' -l 2 --rate 20 -o Mix.WAV",
      """
        8 beats at 120 BPM
        0:04.000 long, 80 sample pairs at 20 Hz

        Eight 1
          bar  count       time     sample  sound
            1      1   0:00.000          0  slice 1
                   2   0:00.500         10  slice 2, reversed
                   3   0:01.000         20  slice 3, 2 hits
                   4   0:01.500         30  slice 4
            2      5   0:02.000         40  slice 1
                   6   0:02.500         50  slice 2, reversed
                   7   0:03.000         60  slice 3, 2 hits
                   8   0:03.500         70  slice 4

        """,
    )
    expect_sheet(
      "Mix.WAV -b 8 -p '8 1h .' -o again.raw",
      """
        4 beats at 120 BPM
        0:02.000 long, 40 sample pairs at 20 Hz

        Eight 1
          bar  count       time     sample  sound
            1      1   0:00.000          0  slice 8
                   2   0:00.500         10  slice 1, half speed
                   3   0:01.000         20  (hold)
                   4   0:01.500         30  rest

        """,
    )
    expect_refusal(
      "Mix.WAV -b 8 -p 1 --rate 44100 -o other.wav",
      2,
      "--rate is 44100, but the WAV file's rate is 20",
    )
  })
}

test "a mix that's too long for a WAV is refused before anything is written" with scenarios {
  with_tool(() => {
    write_file("old.wav", "old mix")
    main_host().edit_disk(disk => { disk.free_bytes = 0 })

    // At 60 BPM, each beat has as many pairs as the rate.
    expect_refusal(
      "drums -b 1 -p 1 -t 60 -l 32765 --rate 32771 -o old.wav -s sheet",
      2,
      "the mix has 1073741815 sample pairs, and a WAV file holds 1073741814 at most",
    )
    expect_refusal(
      "drums -b 1 -p 1 -t 60 -l 32757 --count-in 8 --rate 32771 -o old.wav -s sheet",
      2,
      "the mix has 1073741815 sample pairs, and a WAV file holds 1073741814 at most",
    )

    // This is 18 minutes at a million pairs a second.
    write_file("drums.raw", letters(16))
    expect_refusal(
      "drums.raw -b 1 -p 1x18 -t 1 --rate 1000000 -o long.wav",
      2,
      "the mix has 1080000000 sample pairs, and a WAV file holds 1073741814 at most",
    )

    // One pair fewer is only stopped by the disk, and so is a raw mix.
    fits = "drums -b 1 -p 1 -t 21 -l 1115 --rate 337049 -o old.wav"
    expect_refusal(fits, 3, "\"old.wav\": the disk is full")
    raw = "drums -b 1 -p 1 -t 60 -l 32765 --rate 32771 -o mix"
    expect_refusal(raw, 3, "\"mix\": the disk is full")
  })
}
