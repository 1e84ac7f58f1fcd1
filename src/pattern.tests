fn step_for(word: Str) -> Step { parse(word, 12, 1)[0] }

fn message_for(text: Str, slices_per_beat: SlicesPerBeat = 1) -> Text {
  _ = parse(text, 12, slices_per_beat) catch mistake { return mistake.text() }
  "accepted"
}

test "each letter does its job" {
  expect step_for("12") == Step { slice: 12 }
  expect step_for("2r") == Step { slice: 2, motion: Motion { is_reversed: true } }
  expect step_for("2h") == Step { slice: 2, motion: Motion { speed: :half } }
  expect step_for("2d") == Step { slice: 2, motion: Motion { speed: :double }, hits: 2 }
  expect step_for("2s64") == Step { slice: 2, hits: 64 }
  expect step_for("2x3") == Step { slice: 2, repeats: 3 }
  expect step_for(".") == Step { slice: none }
  expect step_for(".x4") == Step { slice: none, repeats: 4 }
}

test "letters combine in any order" {
  expect step_for(each("3rds1x2", "3x2s1dr", "3s1rx2d"))
    == Step { slice: 3, motion: Motion { speed: :double, is_reversed: true }, hits: 1, repeats: 2 }
}

test "any white space or bar line separates steps" {
  expect parse("| 1\t2h\n3|4x4 |", 12, 1).map(step => Int(step.slice else 0)) == [1, 2, 3, 4]
}

test "a bad step is refused, with its reason" {
  (word, problem) = each(
    ("r", Problem.no_slice_number),
    ("-1", Problem.no_slice_number),
    ("0", Problem.no_such_slice(12)),
    ("13", Problem.no_such_slice(12)),
    ("99999999999999999999", Problem.no_such_slice(12)),
    ("1q", Problem.unknown_letter),
    ("1é", Problem.unknown_letter),
    ("1r2", Problem.unknown_letter),
    ("1,2", Problem.unknown_letter),
    ("1rr", Problem.letter_twice),
    ("1hd", Problem.two_speeds),
    ("1s", Problem.bad_times),
    ("1s0", Problem.bad_times),
    ("1x65", Problem.bad_times),
    (".r", Problem.changed_rest),
    ("..", Problem.changed_rest),
  )

  expect message_for("1 {word} 2") == "in the pattern's step \"{word}\": {problem}"
}

test "a miscounted pattern is refused" {
  expect message_for(each("", " ", "|")) == "the pattern has no steps"
  expect message_for("1x4 | 1 2h 3 4 | 1")
    == "the pattern's bar line 2 comes after 9 slots, but a bar has 4"
  expect message_for("1 2 3 4 | 1 2", 2)
    == "the pattern's bar line 1 comes after 4 slots, but a bar has 8"
  expect message_for("1 2h", 2) == "the pattern ends after 3 slots, but a beat has 2"
}

test "whatever is accepted fills whole beats with slices that exist" (
  keys: List<u8>,
  slices_per_beat: SlicesPerBeat,
) {
  keyboard = "1122390   ..|rhdsx"
  text = keys.map(key => keyboard[Int(key) % keyboard.size]).utf8_lossy()
  steps = parse(text, 12, slices_per_beat) catch _ { return }
  slots = steps.sum(step => step.slots() * step.repeats)
  expect slots > 0 and slots % slices_per_beat == 0
  expect steps.all(step => step.slice is none or step.slice is some(1..=12))
}
