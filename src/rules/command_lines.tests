// Each option is given at most once, and within its range.
import server/scenarios { CommandResult, run_command, write_file }
import ../helpers { letters }
import ../main { expect_refusal, with_tool }
import ../riff

test "a number that's out of range is refused" with scenarios {
  with_tool(() => {
    for option in [
      "-b 0",
      "-t 0",
      "-t 90.0001",
      "-l 0",
      "--rate 0",
      "--slices-per-beat 5",
      "--reach=-1ms",
    ] {
      beats = if option.starts_with("-b") { "" } else { "-b 2" }
      expect run_command("drums {beats} -p 1 -o mix {option}").exit_code == 2
    }
  })
}

test "any option that's given twice is refused, however it's spelled" with scenarios {
  options: List<(Text, List<Text>)> = [
    ("--beats", ["--beats 2", "-b 2"]),
    ("--pattern", ["--pattern 1", "-p1"]),
    ("--out", ["--out mix", "-o mix"]),
    ("--sheet", ["--sheet sheet", "-s sheet"]),
    ("--from", ["--from 0", "--from=0"]),
    ("--to", ["--to 1"]),
    ("--loops", ["--loops 1", "-l 1"]),
    ("--count-in", ["--count-in 0"]),
    ("--tempo", ["--tempo 90", "-t 90"]),
    ("--slices-per-beat", ["--slices-per-beat 1"]),
    ("--reach", ["--reach 5ms"]),
    ("--rate", ["--rate 300"]),
  ]

  command = "drums {options.map(option => option.1[0]).join(" ")}"
  with_tool(() => {
    for (name, spellings) in options {
      for again in spellings {
        expect_refusal("{command} {again}", 2, "{name} was given twice")
      }
    }

    expect run_command(command) == CommandResult {}

    // A second value doesn't replace the first.
    write_file("take.wav", riff.plain(64, letters(768)))
    expect_refusal(
      "take.wav -b 4 -p '1 2 3 4' --pattern '4 3 2 1' -o other.wav",
      2,
      "--pattern was given twice",
    )
  })
}
