// A count-in adds its beats to the mix and the sheet, and changes nothing that's heard after it.
import random
import server/scenarios { read_file, read_file_bytes, run_command, write_file }
import ../dancer
import ../helpers { letters, noise, silence, to_bytes }
import ../main { expect_refusal, expect_sheet, with_tool }
import ../model { Request }

test "any count-in is followed by the mix that there'd be without it, and has no drums" (seed: u64)
    with scenarios {
  var rng = random.new(seed)
  request = Request { ..model.any_request(edit rng), count_in: none }
  (frames, clicks) = (100 + rng.below(500), rng.below(9))
  with_tool(() => {
    write_file("noise", to_bytes(noise(frames, seed)))
    write_file("silence", to_bytes(silence(frames)))
    plain = run_command("noise {request.options()} -o plain")
    counted = run_command("noise {request.options()} --count-in {clicks} -o mix")
    expect counted.exit_code == plain.exit_code
    if clicks == 0 { expect counted == plain }
    drums = read_file_bytes("plain") else return

    expect run_command("silence {request.options()} --count-in {clicks} -o quiet") == counted
    quiet = read_file_bytes("quiet") else []
    expect read_file_bytes("mix") == concat([quiet[..quiet.size - drums.size], drums])
  })
}

test "a count-in isn't part of the pattern's first bar" with scenarios {
  with_tool(() => {
    expect run_command("drums -b 2 -p '1x4 | 2' --count-in 3 -o new").exit_code == 0
    expect_refusal(
      "drums -b 2 -p '1 | 2' --count-in 3 -o mix",
      2,
      "the pattern's bar line 1 comes after 1 slot, but a bar has 4",
    )
  })
}

test "a count-in that isn't from 0 to 8 is refused" with scenarios {
  with_tool(() => {
    command = "drums -b 2 -p 1 -o mix --count-in"
    expect_refusal("{command} 9", 2, "--count-in must be 0 to 8 (see --help)")
    for beats in ["-1", "1.5", "four", "''", "99999999999999999999"] {
      result = run_command("{command} {beats}")
      expect result.exit_code == 2 and result.stdout == "" and result.stderr.contains("--count-in")
      expect read_file("mix") == "old mix"
    }
  })
}

test "a click that's left no pair by the next beat is still on the sheet" with scenarios {
  with_tool(() => {
    // A beat is half a pair, so the first and third clicks have one each.
    result = run_command("drums -b 2 -p 1h -t 120 --rate 1 --count-in 4 -o mix")
    expect dancer.rows(result.stdout).map(row => row.sample) == [0, 1, 1, 2, 2, 3]

    // The drums' one pair is played twice, and spills onto itself.
    expect read_file_bytes("mix") == to_bytes([(16_000, 16_000), (16_000, 16_000), (2, -2)])
  })
}

test "the sheet has a row for each click, from none to a whole eight" with scenarios {
  with_tool(() => {
    write_file("drums.raw", letters(160))
    expect_sheet(
      "drums.raw -b 4 -p '1 2' --rate 20 --count-in 0 -o mix.raw",
      """
        2 beats at 120 BPM
        0:01.000 long, 20 sample pairs at 20 Hz

        Eight 1
          bar  count       time     sample  sound
            1      1   0:00.000          0  slice 1
                   2   0:00.500         10  slice 2

        """,
    )

    expect_sheet(
      "drums.raw -b 4 -p . --rate 20 --count-in 1 -o mix.raw",
      """
        2 beats at 120 BPM
        0:01.000 long, 20 sample pairs at 20 Hz

        Count-in
          bar  count       time     sample  sound
                   8   0:00.000          0  click

        Eight 1
          bar  count       time     sample  sound
            1      1   0:00.500         10  rest

        """,
    )

    pattern = "1 2 3h 4r . 1 2 | 3d 4"
    expect_sheet(
      "drums.raw -b 2 -p '{pattern}' -t 75 --slices-per-beat 2 --rate 20 --count-in 3 -o mix.wav",
      """
        8 beats at 75 BPM
        0:06.400 long, 128 sample pairs at 20 Hz

        Count-in
          bar  count       time     sample  sound
                   6   0:00.000          0  click
                   7   0:00.800         16  click
                   8   0:01.600         32  click

        Eight 1
          bar  count       time     sample  sound
            1      1   0:02.400         48  slice 1
                   &   0:02.800         56  slice 2
                   2   0:03.200         64  slice 3, half speed
                   &   0:03.600         72  (hold)
                   3   0:04.000         80  slice 4, reversed
                   &   0:04.400         88  rest
                   4   0:04.800         96  slice 1
                   &   0:05.200        104  slice 2
            2      5   0:05.600        112  slice 3, double speed, 2 hits
                   &   0:06.000        120  slice 4

        """,
    )

    write_file("short.raw", letters(128))
    expect_sheet(
      "short.raw -b 4 -p '4r 1' -t 100 --rate 44100 --count-in 8 -o mix.wav",
      """
        10 beats at 100 BPM
        0:06.000 long, 264600 sample pairs at 44100 Hz

        Count-in
          bar  count       time     sample  sound
                   1   0:00.000          0  click
                   2   0:00.600      26460  click
                   3   0:01.200      52920  click
                   4   0:01.800      79380  click
                   5   0:02.400     105840  click
                   6   0:03.000     132300  click
                   7   0:03.600     158760  click
                   8   0:04.200     185220  click

        Eight 1
          bar  count       time     sample  sound
            1      1   0:04.800     211680  slice 4, reversed
                   2   0:05.400     238140  slice 1

        """,
    )
  })
}

test "a count-in plays once, so four clicks and three loops make sixteen beats" with scenarios {
  with_tool(() => {
    write_file("drums.raw", letters(160))
    expect_sheet(
      "drums.raw -b 4 -p '1 2r 3s2 4' -l 3 --rate 20 --count-in 4 -o mix.raw",
      """
        16 beats at 120 BPM
        0:08.000 long, 160 sample pairs at 20 Hz

        Count-in
          bar  count       time     sample  sound
                   5   0:00.000          0  click
                   6   0:00.500         10  click
                   7   0:01.000         20  click
                   8   0:01.500         30  click

        Eight 1
          bar  count       time     sample  sound
            1      1   0:02.000         40  slice 1
                   2   0:02.500         50  slice 2, reversed
                   3   0:03.000         60  slice 3, 2 hits
                   4   0:03.500         70  slice 4
            2      5   0:04.000         80  slice 1
                   6   0:04.500         90  slice 2, reversed
                   7   0:05.000        100  slice 3, 2 hits
                   8   0:05.500        110  slice 4

        Eight 2
          bar  count       time     sample  sound
            3      1   0:06.000        120  slice 1
                   2   0:06.500        130  slice 2, reversed
                   3   0:07.000        140  slice 3, 2 hits
                   4   0:07.500        150  slice 4

        """,
    )
    expect_sheet(
      "mix.raw -b 16 -p '1 16' --rate 20 -o again.raw",
      """
        2 beats at 120 BPM
        0:01.000 long, 20 sample pairs at 20 Hz

        Eight 1
          bar  count       time     sample  sound
            1      1   0:00.000          0  slice 1
                   2   0:00.500         10  slice 16

        """,
    )
  })
}

test "the count-in's last beat takes up the rounding" with scenarios {
  with_tool(() => {
    // Three beats are 82,687.5 pairs, which by themselves would round up.
    write_file("drums.raw", letters(200))
    expect_sheet(
      "drums.raw -b 4 -p 2 -t 96 --count-in 3 -o mix.wav",
      """
        4 beats at 96 BPM
        0:02.500 long, 110250 sample pairs at 44100 Hz

        Count-in
          bar  count       time     sample  sound
                   6   0:00.000          0  click
                   7   0:00.625      27563  click
                   8   0:01.250      55125  click

        Eight 1
          bar  count       time     sample  sound
            1      1   0:01.875      82687  slice 2

        """,
    )
  })
}
