// The count sheet says what the mix plays, and when.
import random
import server/scenarios { CommandResult, read_file, read_file_bytes, run_command, write_file }
import ../dancer
import ../helpers { letters, to_bytes, to_pairs }
import ../main { expect_sheet, with_tool }
import ../model { Request, nearest }

const syllables: List<List<Text>> = [[], ["&"], ["&", "a"], ["e", "&", "a"]]

test "any count sheet says what its mix plays, and when" (seed: u64) with scenarios {
  var rng = random.new(seed)
  (beats, per_beat, rate) = (1 + rng.below(3), 1 + rng.below(4), 500 + rng.below(1500))

  // A slot lasts 160 frames or more, so that `dancer` can tell its hits apart.
  recording = dancer.marked_recording(beats * per_beat * 160 + rng.below(500), beats * per_beat)
  fastest = 60_000 * rate / (160 * per_beat)
  count_in_beats = if rng.below(3) == 0 { 0 } else { 1 + rng.below(8) }
  request = Request {
    beats,
    words: model.any_words(edit rng, beats, per_beat),
    loops: 1 + rng.below(5),
    count_in: count_in_beats,
    slices_per_beat: per_beat,
    tempo_thousandths: if rng.below(3) == 0 { none } else { fastest - rng.below(fastest / 2) },
    rate,
    reach_micros: rng.below(50_000),
  }

  with_tool(() => {
    write_file("marked", to_bytes(recording))
    expect run_command("marked {request.options()} -o mix -s sheet") == CommandResult {}
    (mix, sheet) = (to_pairs(read_file_bytes("mix") else []), read_file("sheet") else "")
    expect run_command("marked {request.options()} -o mix").stdout == sheet

    rows = dancer.rows(sheet)
    expect rows.map(row => row.sound) == dancer.sounds_heard(rows, mix)

    slot = request.slot(recording.size)
    expect rows.all(row => row.millis == nearest(row.sample * 1000, rate))
    for beat, row in rows[..count_in_beats] {
      expect row.sample == nearest(beat * per_beat * slot.0, slot.1)
      expect (row.eight, row.bar, row.count, row.sound)
        == (0, "", "{9 - count_in_beats + beat}", "click")
    }

    steps = rows[count_in_beats..]
    expect (steps[0].sample * slot.1 - count_in_beats * per_beat * slot.0).abs() < slot.1
    for at, row in steps {
      (beat, part) = (at / per_beat, at % per_beat)
      expect row.sample == steps[0].sample + nearest(at * slot.0, slot.1)
      expect row.eight == beat / 8 + 1
      expect row.bar == if part == 0 and beat % 4 == 0 { "{beat / 4 + 1}" } else { "" }
      expect row.count
        == if part == 0 { "{beat % 8 + 1}" } else { syllables[per_beat - 1][part - 1] }
    }

    [mix_beats, _, "at", tempo, "BPM", time, "long,", size, "sample", "pairs", "at", hertz, ..] =
      sheet.words().list() else panic("the sheet begins with its two lines of totals")
    expect mix_beats == "{count_in_beats + steps.size / per_beat}" and steps.size % per_beat == 0
    expect tempo.to_float() == F64(nearest(60_000 * rate * slot.1, slot.0 * per_beat)) / 1000.0
    expect dancer.millis(time) == nearest(mix.size * 1000, rate)
    expect size == "{mix.size}" and hertz == "{rate}"
  })
}

test "each third or quarter of a beat has a row, at its nearest pair" with scenarios {
  with_tool(() => {
    write_file("short", letters(200))
    expect_sheet(
      "short -b 2 --slices-per-beat 3 -p '1 2rh 6ds1 .x2' --rate 40 -o mix.raw",
      """
        2 beats at 96 BPM
        0:01.250 long, 50 sample pairs at 40 Hz

        Eight 1
          bar  count       time     sample  sound
            1      1   0:00.000          0  slice 1
                   &   0:00.200          8  slice 2, reversed, half speed
                   a   0:00.425         17  (hold)
                   2   0:00.625         25  slice 6, double speed
                   &   0:00.825         33  rest
                   a   0:01.050         42  rest

        """,
    )

    expect_sheet(
      "short -b 2 --slices-per-beat 4 -p '8 1rd 3s3x2' -t 92.5 -l 2 --reach 0s -o mix.wav",
      """
        2 beats at 92.5 BPM
        0:01.297 long, 57211 sample pairs at 44100 Hz

        Eight 1
          bar  count       time     sample  sound
            1      1   0:00.000          0  slice 8
                   e   0:00.162       7151  slice 1, reversed, double speed, 2 hits
                   &   0:00.324      14303  slice 3, 3 hits
                   a   0:00.486      21454  slice 3, 3 hits
                   2   0:00.649      28605  slice 8
                   e   0:00.811      35757  slice 1, reversed, double speed, 2 hits
                   &   0:00.973      42908  slice 3, 3 hits
                   a   0:01.135      50059  slice 3, 3 hits

        """,
    )
  })
}
