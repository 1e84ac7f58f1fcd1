// The command line. The comments on `Options` and its fields are the text of --help.
import cli
import ./count_in
import ./grid { Count, Rate, SlicesPerBeat, Tempo }
import ./position { Position }

pub type Reach = Duration where it >= 0s, "can't be negative"

// Rebuilds a drum loop from a pattern, and writes the mix and a count sheet.
// Audio is WAV, or else raw stereo, signed 16-bit little-endian.
// To replace an old mix or sheet, name RECORDING first, before the options.
//
// A pattern is steps such as "1 2r 3s4 . | 1x2 4h". A step is a slice number,
// or . for a rest, and then any of:
// - r to reverse it
// - h for half speed, over two slots
// - d for double speed, played twice
// - sN to stutter N times within the step
// - xN to repeat the step N times
//
pub data Options {
  recording: cli.File,
  beats: Count,  // how many beats the recording has, from --from to --to
  pattern: Text,  // which slices to play, and how
  out: cli.File,  // where to save the mix, as WAV if the name ends in .wav
  sheet: cli.File?,  // where to save the count sheet, in place of printing it
  from: Position?,  // where the loop starts in the recording, as 62.5 or 1:02.5
  to: Position?,  // where it ends, also counted from the recording's start
  loops: Count = 1,  // how many times to play the pattern
  count_in: count_in.Beats = 0,  // how many beats of clicks to start with
  tempo: Tempo?,  // the mix's beats a minute, if not the recording's
  slices_per_beat: SlicesPerBeat = 1,  // how finely to slice the recording
  reach: Reach = 5ms,  // how far a cut may move to find a quiet point
  rate: Rate?,  // sample pairs a second: a WAV's own, or else 44100 by default
}

pub Options is cli.Cli {
  recording as "RECORDING",
  beats as "-b --beats N",
  pattern as "-p --pattern STEPS",
  out as "-o --out FILE",
  sheet as "-s --sheet FILE",
  from as "--from TIME",
  to as "--to TIME",
  loops as "-l --loops N",
  tempo as "-t --tempo BPM"
}
