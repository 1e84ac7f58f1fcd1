// A slow, plain model of the whole mix, written from README.md. It calls none of the program's
// code.
import random
import ./helpers { Pair, clipped_sum, silence }

// A word of a pattern. Slice 0 is a rest, `speed` is "", "h" or "d", and a `stutter` of 0 is none.
pub data Word { slice: Int, is_reversed: Bool, speed: Text, stutter: Int, repeats: Int }

pub fn any_word(edit rng: random.Rng, slices: Int) -> Word {
  (slice, repeats) = (rng.below(slices + 1), 1 + rng.below(2))
  if slice == 0 {
    return Word { slice, is_reversed: false, speed: "", stutter: 0, repeats }
  }

  speed = ["", "h", "d"][rng.below(3)]
  Word { slice, is_reversed: rng.below(2) == 0, speed, stutter: rng.below(5), repeats }
}

pub fn Word.text(self) -> Text {
  if @slice == 0 { return ".x{@repeats}" }
  stutter = if @stutter > 0 { "s{@stutter}" } else { "" }
  "{@slice}{if @is_reversed { "r" } else { "" }}{@speed}{stutter}x{@repeats}"
}

pub fn Word.slots(self) -> Int {
  if @speed == "h" { 2 } else { 1 }
}

pub fn Word.hits(self) -> Int {
  if @stutter > 0 { @stutter } else if @speed == "d" { 2 } else { 1 }
}

pub fn nearest(numerator: Int, denominator: Int) -> Int {
  below = numerator.floor_div(denominator)
  if 2 * (numerator - below * denominator) < denominator { below } else { below + 1 }
}

fn loudness(recording: [Pair], cut: Int) -> Int {
  var total = 0
  for away in 0..32 {
    for at in [cut - 1 - away, cut + away] {
      if recording.get(at) is some((left, right)) {
        total += (32 - away) * (Int(left).abs() + Int(right).abs())
      }
    }
  }

  total
}

fn quiet_cut(recording: [Pair], target: Int, reach: Int) -> Int {
  if target == 0 or target == recording.size { return target }
  List
      .filled_by(2 * reach + 1, at => target - reach + at)
      .filter(cut => 0 <= cut <= recording.size)
      .min_by(cut => (loudness(recording, cut), (cut - target).abs(), cut))
    else panic("the target itself is in reach")
}

// Returns each pair that one forward hit plays, with how long after the beat it plays.
fn sound(
  recording: [Pair],
  slices: Int,
  word: Word,
  reach: Int,
  slot: (Int, Int),
) -> List<(Int, Pair)> {
  beat = nearest((word.slice - 1) * recording.size, slices)
  room = (slot.0 * if word.speed == "d" { 2 } else { 1 }).ceil_div(slot.1 * word.hits())
  end = min(nearest(word.slice * recording.size, slices), beat + room)
  allowed = min(reach, min(room / 4, recording.size / (4 * slices)))

  var played = List<(Int, Pair)>()
  for at in quiet_cut(recording, beat, allowed)..quiet_cut(recording, end, allowed) {
    after = at - beat
    times: List<Int> = match word.speed[..] {
      "h" => [2 * after, 2 * after + 1]
      "d" => if after % 2 == 0 { [after / 2] } else { [] }
      else => [after]
    }

    for time in times { played.push((time, recording[at])) }
  }

  played
}

// A slot of the mix lasts `slot.0 / slot.1` frames.
pub fn mix(
  recording: [Pair],
  slices: Int,
  words: [Word],
  reach: Int,
  slot: (Int, Int),
  loops: Int,
) -> List<Pair> {
  pattern_slots = words.sum(word => word.slots() * word.repeats)
  var out = silence(nearest(loops * pattern_slots * slot.0, slot.1))
  sounds = words.map(word => {
    if word.slice == 0 { List<(Int, Pair)>() } else { sound(recording, slices, word, reach, slot) }
  })

  // One more pass at each end gives what spills into the mix when it's looped.
  var now = -pattern_slots
  for _ in 0..loops + 2 {
    for index, word in words {
      hits = word.hits()
      for _ in 0..word.repeats {
        edges = List.filled_by(hits + 1, hit => {
          nearest((now * hits + hit * word.slots()) * slot.0, hits * slot.1)
        })

        for hit in 0..hits {
          for (time, pair) in sounds[index] {
            at = if word.is_reversed { edges[hit + 1] - 1 - time } else { edges[hit] + time }
            if 0 <= at < out.size { out[at] = clipped_sum(out[at], pair) }
          }
        }

        now += word.slots()
      }
    }
  }

  out
}

// Returns a count-in that's `frames` long, whose beats last `beat.0 / beat.1` frames.
pub fn count_in(beats: Int, beat: (Int, Int), frames: Int) -> List<Pair> {
  var out = List<Pair>()
  for next in 1..=beats {
    end = if next == beats { frames } else { nearest(next * beat.0, beat.1) }
    out += List.filled_by(end - out.size, at => {
      level = i16(if at >= 400 { 0 } else if at % 40 < 20 { 16_000 } else { -16_000 })
      (level, level)
    })
  }

  out
}

// What a user asks for. An option that's none is left off the command line.
pub data Request {
  beats: Int,
  words: List<Word>,
  loops: Int?,
  count_in: Int?,
  slices_per_beat: Int?,
  tempo_thousandths: Int?,
  rate: Int?,
  reach_micros: Int?,
}

// Returns a number from `low` to `high`, or none one time in four.
fn maybe(edit rng: random.Rng, low: Int, high: Int) -> Int? {
  if rng.below(4) == 0 { none } else { low + rng.below(high - low + 1) }
}

// Returns up to four words, and then any rests that it takes to finish the beat.
pub fn any_words(edit rng: random.Rng, beats: Int, slices_per_beat: Int) -> List<Word> {
  var words = List.filled_by(1 + rng.below(4), _ => any_word(edit rng, beats * slices_per_beat))
  while words.sum(word => word.slots() * word.repeats) % slices_per_beat != 0 {
    words.push(Word { slice: 0, is_reversed: false, speed: "", stutter: 0, repeats: 1 })
  }

  words
}

// The tempo and the reach are drawn to suit the rate, so that a mix stays small and a cut isn't
// always held back by the size of its piece.
pub fn any_request(edit rng: random.Rng) -> Request {
  (beats, slices_per_beat) = (1 + rng.below(3), maybe(edit rng, 1, 4))
  rate = maybe(edit rng, 1, [20, 3000][rng.below(2)])
  slowest = (200 * (rate else 44_100)).clamp(1000, 900_000)
  Request {
    beats,
    words: any_words(edit rng, beats, slices_per_beat else 1),
    loops: maybe(edit rng, 1, 3),
    count_in: maybe(edit rng, 0, 8),
    slices_per_beat,
    tempo_thousandths: maybe(edit rng, slowest, min(10 * slowest, 1_000_000)),
    rate,
    reach_micros: maybe(edit rng, 0, 20_000_000 / (rate else 44_100)),
  }
}

pub fn Request.options(self) -> Text {
  var text = "--beats {@beats} --pattern '{@words.map(word => word.text()).join(" ")}'"
  if @loops is some(loops) { text += " --loops {loops}" }
  if @count_in is some(beats) { text += " --count-in {beats}" }
  if @slices_per_beat is some(slices) { text += " --slices-per-beat {slices}" }
  if @tempo_thousandths is some(n) { text += " --tempo {n / 1000}.{(n % 1000).zero_pad(3)}" }
  if @rate is some(rate) { text += " --rate {rate}" }
  if @reach_micros is some(n) { text += " --reach {n / 1000}.{(n % 1000).zero_pad(3)}ms" }
  text
}

// A slot of the mix lasts `result.0 / result.1` frames, given a recording of this many.
pub fn Request.slot(self, frames: Int) -> (Int, Int) {
  slices_per_beat = @slices_per_beat else 1
  thousandths = @tempo_thousandths else return (frames, @beats * slices_per_beat)
  (60 * (@rate else 44_100) * 1000, thousandths * slices_per_beat)
}

// Returns the mix, or none if a slice or a hit would be shorter than a sample.
pub fn Request.mix_of(self, recording: [Pair]) -> List<Pair>? {
  (slices, slot) = (@beats * (@slices_per_beat else 1), @slot(recording.size))
  if recording.size < slices { return none }
  if @words.any(word => word.slots() * slot.0 < word.hits() * slot.1) { return none }
  reach = (@reach_micros else 5000) * (@rate else 44_100) / 1_000_000
  drums = mix(recording, slices, @words, reach, slot, @loops else 1)

  // The clicks' beats count toward the mix's length, which is rounded once.
  beat = (slot.0 * (@slices_per_beat else 1), slot.1)
  slots = @words.sum(word => word.slots() * word.repeats) * (@loops else 1)
  frames = nearest((@count_in else 0) * beat.0 + slots * slot.0, slot.1)
  count_in(@count_in else 0, beat, frames - drums.size) + drums
}
