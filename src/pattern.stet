// Reads a pattern such as "1 2r 3s4 . | 1x2 4h". README.md describes the letters.
import ./grid { SlicesPerBeat, Slots, beats_per_bar }
import ./shuffle { Motion }

pub type Times = Int where 1 <= it <= 64

// One word of a pattern.
pub data Step {
  slice: Slots?,  // This counts from 1, and is none for a rest.
  motion: Motion = Motion {},
  hits: Times = 1,  // The step is divided evenly among this many starts of the slice.
  repeats: Times = 1,
}

// How many slots one repeat takes. At half speed a slice needs two.
pub fn Step.slots(self) -> Int {
  if @motion.speed is :half { 2 } else { 1 }
}

// How many slots the steps fill. This is README.md's rule, and doesn't rely on `Step.slots`.
pub spec fn slots_filled(steps: [Step]) -> Int {
  steps.sum(step => if step.motion.speed is :half { 2 * step.repeats } else { Int(step.repeats) })
}

pub type Problem =
  | no_slice_number
  | no_such_slice(last: Int)
  | unknown_letter
  | letter_twice
  | two_speeds
  | bad_times
  | changed_rest

Problem is Shown {
  fn text(self) -> Text {
    match self {
      :no_slice_number => "a step begins with a slice number, or with . for a rest"
      :no_such_slice(last) => "the recording has slices 1 to {last}"
      :unknown_letter => "only r, h, d, sN and xN can follow the slice number"
      :letter_twice => "it has the same letter twice"
      :two_speeds => "it can't have both half and double speed"
      :bad_times => "s and x need a number from 1 to 64 after them"
      :changed_rest => "only xN can follow a rest"
    }
  }
}

pub type Mistake =
  | empty
  | bad_step(word: Text, Problem)
  | misplaced_bar_line(number: Int, slots: Int, slots_per_bar: Int)
  | unfinished_beat(slots: Int, slots_per_beat: Int)

Mistake is Shown {
  fn text(self) -> Text {
    match self {
      :empty => "the pattern has no steps"
      :bad_step(word, problem) => "in the pattern's step \"{word}\": {problem}"
      :misplaced_bar_line(number, slots, slots_per_bar) => "the pattern's bar line {number} comes after {slots.with_noun("slot", "slots")}, but a bar has {slots_per_bar}"
      :unfinished_beat(slots, slots_per_beat) =>
        "the pattern ends after {slots.with_noun("slot", "slots")}, but a beat has {slots_per_beat}"
    }
  }
}

// Returns steps that fill one or more whole beats, and that name only slices up to `slice_count`.
pub fn parse(text: Str, slice_count: Slots, slices_per_beat: SlicesPerBeat) -> List<Step> {
  claim if succeeds {
    slots_filled(result) > 0 and slots_filled(result) % slices_per_beat == 0
  }

  slots_per_bar = beats_per_bar * slices_per_beat
  var steps = List<Step>(), slots = 0
  for bar_lines, part in text.split('|').list() {
    if slots % slots_per_bar != 0 {
      fail Mistake.misplaced_bar_line(bar_lines, slots, slots_per_bar)
    }

    for word in part.words() {
      step = parse_step(word, slice_count) catch problem { fail Mistake.bad_step(word, problem) }
      slots += step.slots() * step.repeats
      steps.push(step)
    }
  }

  if steps.is_empty() { fail Mistake.empty }
  if slots % slices_per_beat != 0 { fail Mistake.unfinished_beat(slots, slices_per_beat) }
  steps
}

const digits = ascii_set("0123456789")

fn parse_step(word: [u8], slice_count: Slots) -> Step fails Problem {
  is_rest = word.starts_with(".")
  var at = if is_rest { 1 } else { word.skip(0, digits) }
  var step = Step { slice: if is_rest { none } else { parse_slice(word[..at], slice_count) } }
  var seen = List<u8>()
  while at < word.size {
    letter = word[at]
    end = word.skip(at + 1, digits)
    number = word[at + 1..end]
    if is_rest and letter != 'x' { fail :changed_rest }
    if seen.has(letter) { fail :letter_twice }
    match letter {
      'r' if number.is_empty() => step.motion.is_reversed = true
      'h' if number.is_empty() => step.motion.speed = :half
      'd' if number.is_empty() => step.motion.speed = :double
      's' => step.hits = parse_times(number)
      'x' => step.repeats = parse_times(number)
      else => fail :unknown_letter
    }

    seen.push(letter)
    at = end
  }

  if seen.has('h') and seen.has('d') { fail :two_speeds }

  // At double speed a slice is over in half a slot, so it plays twice unless a stutter says
  // otherwise.
  if seen.has('d') and not seen.has('s') { step.hits = 2 }
  step
}

fn parse_slice(number: [u8], slice_count: Slots) -> Slots fails Problem {
  if number.is_empty() { fail :no_slice_number }
  if number.parse_digits(10) is some(slice) and 1 <= slice <= slice_count { return slice }
  fail :no_such_slice(slice_count)
}

fn parse_times(number: [u8]) -> Times fails Problem {
  times = number.parse_digits(10) else fail :bad_times
  Times.of(times) else fail :bad_times
}
