import ./clip { Source }
import ./count_in { Beats }
import ./helpers { ramp, to_bytes }

// The recording has two beats, at 90 BPM.
fn sheet_for(
  text: Str,
  slices_per_beat: grid.SlicesPerBeat,
  loops: grid.Count = 1,
  clicks: Beats = 0,
) -> Text {
  recording = to_bytes(ramp(400))
  source = Source { recording, grid: grid.of_recording(400, 2, slices_per_beat), reach: 5 }
  steps = pattern.parse(text, source.grid.slots, slices_per_beat)
  mix = Mix.new(source, steps, source.grid, slices_per_beat, loops).after_count_in(clicks)
  var bytes = List<u8>()
  write(mix, 300, piece => bytes.extend(piece))
  bytes.utf8_lossy()
}

test "the sheet counts in eights, and names every step" {
  expect sheet_for("1x2 2rh | . 2d 1s3 1rds1 | 2", 1) == """
    9 beats at 90 BPM
    0:06.000 long, 1800 sample pairs at 300 Hz

    Eight 1
      bar  count       time     sample  sound
        1      1   0:00.000          0  slice 1
               2   0:00.667        200  slice 1
               3   0:01.333        400  slice 2, reversed, half speed
               4   0:02.000        600  (hold)
        2      5   0:02.667        800  rest
               6   0:03.333       1000  slice 2, double speed, 2 hits
               7   0:04.000       1200  slice 1, 3 hits
               8   0:04.667       1400  slice 1, reversed, double speed

    Eight 2
      bar  count       time     sample  sound
        3      1   0:05.333       1600  slice 2

    """
}

test "a count-in has a row for each beat, ends on 8, and moves the times but not the counts" {
  expect sheet_for("1 2r", 2, loops: 2, clicks: 3) == """
    5 beats at 90 BPM
    0:03.333 long, 1000 sample pairs at 300 Hz

    Count-in
      bar  count       time     sample  sound
               6   0:00.000          0  click
               7   0:00.667        200  click
               8   0:01.333        400  click

    Eight 1
      bar  count       time     sample  sound
        1      1   0:02.000        600  slice 1
               &   0:02.333        700  slice 2, reversed
               2   0:02.667        800  slice 1
               &   0:03.000        900  slice 2, reversed

    """
}

fn counts_in(sheet: Str) -> Text { sheet.lines()[5..].map(line => line[7..12].trim()).join(" ") }

test "parts of a beat are counted as dancers say them, and the count runs on through loops" {
  expect counts_in(sheet_for("1 2", 2, loops: 2)) == "1 & 2 &"
  expect counts_in(sheet_for("1 2h", 3, loops: 2)) == "1 & a 2 & a"
  expect counts_in(sheet_for("1x4", 4, loops: 2)) == "1 e & a 2 e & a"
}

expect time_text(2_645_999, 44_100) == "1:00.000"
expect time_text(44_100 * 3725 + 441, 44_100) == "62:05.010"
