// A time in the recording, counted from its start, as --from and --to give it.
import ./grid { Rate }

pub type Micros = Int where it >= 0

pub data Position { micros: Micros }

const micros_per_second = 1_000_000

Position is Shown {
  fn text(self) -> Text {
    "{@micros / micros_per_second}.{(@micros % micros_per_second).zero_pad(6)}"
  }
}

pub Position is FromText {
  misfit = "must be a time such as 62.5 or 1:02.5, with up to six decimals"

  // A time that doesn't fit is over 290,000 years, and so past the end of any recording.
  fn read(text: Str) -> Position? {
    (whole, decimals) = text.cut('.')
    fraction = if decimals is some(digits) { try read_decimals(digits) } else { 0 }
    micros = try Int.of(try read_seconds(whole) * micros_per_second + fraction)
    Position { micros: try Micros.of(micros) }
  }
}

fn read_seconds(text: Str) -> i128? {
  (first, rest) = text.cut(':')
  number = i128(try first.parse_digits(10))
  digits = rest else return number
  seconds = try digits.parse_digits(10)
  if digits.size == 2 and seconds < 60 { number * 60 + seconds } else { none }
}

// Returns microseconds.
fn read_decimals(digits: Str) -> Int? {
  if 1 <= digits.size <= 6 { digits.pad_end(6, '0').parse_digits(10) } else { none }
}

// Returns the frame that's nearest, or the later of two. It may be far past the recording's end.
pub fn Position.frame(self, rate: Rate) -> Int {
  claim -500_000 < result * 1_000_000 - @micros * rate <= 500_000

  Int((i128(@micros) * rate + micros_per_second / 2) / micros_per_second)
}
