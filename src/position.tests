fn micros(text: Str) -> Int? { Position.read(text)?.micros }

test micros {
  "0"           => 0
  "62.5"        => 62_500_000
  "1:02.5"      => 62_500_000
  "007.000001"  => 7_000_001
  "0:59.999999" => 59_999_999
  "90:00"       => 5_400_000_000
}

test "anything else isn't a time" {
  for text in [
    "", ".", ".5", "5.", "1.2.3", "0.0000001", "1.5000000", "-1", "+1", "1.-5", "1e3", "1_0", "5s",
    " 1", "1,5", ":", ":30", "1:", "1:2", "1:002", "1:60", "1:+5", "1:2.5", "1.5:00", "1:00:00",
    "9223372036854.775808", "9223372036854775807:00", "99999999999999999999",
  ] {
    expect micros(text) is none
  }
}

test "a time reads the same in either form" (minutes: u16, thousandths: u16) {
  (seconds, decimals) = (thousandths / 1000 % 60, (thousandths % 1000).zero_pad(3))
  expected = (Int(minutes) * 60_000 + thousandths % 60_000) * 1000
  expect micros("{minutes}:{seconds.zero_pad(2)}.{decimals}") == expected
  expect micros("{Int(minutes) * 60 + seconds}.{decimals}") == expected
}

test "a position reads back as it's shown" (position: Position) {
  expect Position.read("{position}") == position
}

fn frame(micros: Micros, rate: Rate) -> Int { Position { micros }.frame(rate) }

test frame {
  104_999, 100               => 10
  105_000, 100               => 11
  115_000, 100               => 12
  62_500_000, 44_100         => 2_756_250
  Int.max_value(), 1_000_000 => Int.max_value()
}
