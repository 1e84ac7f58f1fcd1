// A dancer who follows a count sheet while listening to the mix. It's given only those two, and
// calls none of the program's code.
import ./helpers { Pair, silence }
import ./model { nearest }

const echo_delay = 4

// Returns a recording whose slices can be told by ear. Each has its number as a mark on the left
// on its beat, and then as an echo on the right, which shows the direction and the speed. Silence
// before a mark draws the cut there, as long as a hit has time for 40 frames.
pub fn marked_recording(frames: Size, slices: Int) -> List<Pair> {
  var recording = silence(frames)
  for slice in 1..=slices {
    beat = nearest((slice - 1) * frames, slices)
    recording[beat] = (i16(slice), 0)
    recording[beat + echo_delay] = (0, i16(slice))
  }

  recording
}

// Where each sound in one channel begins.
fn onsets(channel: [i16]) -> List<Int> {
  List
    .filled_by(channel.size, at => at)
    .filter(at => channel[at] != 0 and (at == 0 or channel[at - 1] == 0))
}

// Says what one step's part of the mix sounds like, in the sheet's words, with a line for each row.
fn hear(step: [Pair]) -> List<Text> {
  if step == model.count_in(1, (step.size, 1), step.size) { return ["click"] }
  if step.all(pair => pair == (0, 0)) { return ["rest"] }
  is_reversed = step[0] == (0, 0)
  forward = if is_reversed { step.reversed() } else { copy step }
  (slice, hits) = (forward[0].0, onsets(forward.map(pair => pair.0)))
  echoes = onsets(forward.map(pair => pair.1))
  if slice == 0 or echoes.size != hits.size { return ["something off the beat"] }

  // The hits are all of one slice at one speed, and divide the step evenly.
  expect step.all(pair => pair == (0, 0) or pair == (slice, 0) or pair == (0, slice))
  for hit, at in hits {
    expect (at * hits.size - hit * step.size).abs() <= hits.size
    expect echoes[hit] - at == echoes[0]
  }

  speed = match echoes[0] {
    2 => ", double speed"
    4 => ""
    8 => ", half speed"
    else => ", some other speed"
  }

  stutter = if hits.size > 1 { ", {hits.size} hits" } else { "" }
  sound = "slice {slice}{if is_reversed { ", reversed" } else { "" }}{speed}{stutter}"
  if speed == ", half speed" { [sound, "(hold)"] } else { [sound] }
}

pub data Row { eight: Int, bar: Text, count: Text, millis: Int, sample: Int, sound: Text }

fn number(text: Str) -> Int {
  text.trim().to_int() else panic("the sheet has a number here")
}

// Reads a time such as 1:05.250.
pub fn millis(time: Str) -> Int {
  (minutes, seconds) = time.cut(':')
  number(minutes) * 60_000 + number((seconds else "").replace(".", ""))
}

// Reads every line below the sheet's first two. The count-in is eight 0.
pub fn rows(sheet: Str) -> List<Row> {
  var found = List<Row>(), eight = 0
  for line in sheet.lines()[2..] {
    if line.is_blank() or line.starts_with("  bar") or line == "Count-in" { continue }
    if line.strip_prefix("Eight ") is some(rest) {
      eight = number(rest)
      continue
    }

    found.push(Row {
      eight,
      bar: line[..5].trim(),
      count: line[5..12].trim(),
      millis: millis(line[12..23]),
      sample: number(line[23..34]),
      sound: line[36..],
    })
  }

  found
}

// Listens from each row that begins a step up to the next, and returns what the rows should say.
pub fn sounds_heard(sheet: [Row], mix: [Pair]) -> List<Text> {
  edges = sheet.filter(row => row.sound != "(hold)").map(row => row.sample) + [mix.size]
  expect edges[0] == 0
  List.filled_by(edges.size - 1, at => at).flat_map(at => hear(mix[edges[at]..edges[at + 1]]))
}
