// Writes the count sheet. It reads the same cues and grid as the mix is rendered from.
import ./count_in
import ./grid { Bpm, Rate, beats_per_bar }
import ./mix { Mix }
import ./pattern { Step }

// Dancers count in eights, which is two bars.
const beats_per_eight = 8

// Passes the sheet to `add` a piece at a time. It has a row for every click, and for every slot of
// the pattern.
pub fn write<E>(mix: Mix, rate: Rate, add: fn([u8]) fails E) {
  beats = mix.slots() / mix.slices_per_beat
  add("{beats.with_noun("beat", "beats")} at {tempo_text(mix, rate)} BPM\n")
  add("{time_text(mix.frames(), rate)} long, {mix.frames()} sample pairs at {rate} Hz\n")

  if mix.count_in_beats > 0 { add(heading("Count-in")) }
  for beat in 0..mix.count_in_beats {
    count = beats_per_eight - mix.count_in_beats + beat + 1
    frame = count_in.click_frame(mix.grid, mix.slices_per_beat, beat)
    add(row("", "{count}", time_text(frame, rate), "{frame}", "click"))
  }

  pattern_start = mix.count_in_frames()
  var slot = 0
  for _ in 0..mix.loops {
    for cue in mix.cues {
      for held in 0..cue.step.slots() {
        (beat, part) = (slot / mix.slices_per_beat, slot % mix.slices_per_beat)
        if part == 0 and beat % beats_per_eight == 0 {
          add(heading("Eight {beat / beats_per_eight + 1}"))
        }

        count = if part == 0 {
          "{beat % beats_per_eight + 1}"
        } else {
          syllable(mix.slices_per_beat, part)
        }

        bar = if part == 0 and beat % beats_per_bar == 0 {
          "{beat / beats_per_bar + 1}"
        } else {
          ""
        }

        frame = pattern_start + mix.grid.frame_at(slot)
        sound = if held == 0 { describe(cue.step) } else { "(hold)" }
        add(row(bar, count, time_text(frame, rate), "{frame}", sound))
        slot += 1
      }
    }
  }
}

fn heading(title: Str) -> Text {
  "\n{title}\n" + row("bar", "count", "time", "sample", "sound")
}

fn row(bar: Str, count: Str, time: Str, sample: Str, sound: Str) -> Text {
  "{bar.pad_start(5)}  {count.pad_start(5)}  {time.pad_start(9)}  {sample.pad_start(9)}  {sound}\n"
}

// What's said for a part of a beat after its first.
table syllable(slices_per_beat: Int, part: Int) -> Str {
  4 | 1 => "e"
  4 | 2 => "&"
  _ | 1 => "&"
  _ | _ => "a"
}

fn describe(step: Step) -> Text {
  slice = step.slice else return "rest"
  var text = "slice {slice}"
  if step.motion.is_reversed { text += ", reversed" }
  text += match step.motion.speed {
    :half => ", half speed"
    :normal => ""
    :double => ", double speed"
  }

  if step.hits > 1 { text += ", {step.hits} hits" }
  text
}

// Minutes, seconds and the nearest thousandth, as in 1:05.250.
fn time_text(frame: Size, rate: Rate) -> Text {
  millis = (i128(frame) * 2000 + rate) / (2 * rate)
  "{millis / 60_000}:{Int(millis / 1000 % 60).zero_pad(2)}.{Int(millis % 1000).zero_pad(3)}"
}

// The tempo to the nearest thousandth, since a recording's own is seldom a round number.
fn tempo_text(mix: Mix, rate: Rate) -> Text {
  (frames, slots) = (mix.grid.frames, mix.grid.slots)
  tempo = Bpm.from_ratio(60 * rate * slots, frames * mix.slices_per_beat, :half_up)
    else panic("the limits on rates and slots keep a tempo in range")
  tempo.text().without_trailing_zeros()
}
