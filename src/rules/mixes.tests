// The mix plays the pattern, to its exact length and with quiet cuts.
import random
import server/scenarios { read_file, read_file_bytes, run_command, write_file }
import ../helpers { letters, noise, ramp, silence, to_bytes }
import ../main { expect_refusal, with_tool }
import ../model
import ../riff

test "any command line gives the model's mix" (seed: u64) with scenarios {
  var rng = random.new(seed)
  request = model.any_request(edit rng)
  recording = noise(1 + rng.below([30, 600][rng.below(2)]), seed)
  with_tool(() => {
    write_file("noise", to_bytes(recording))
    result = run_command("noise {request.options()} --out mix")
    if request.mix_of(recording) is some(expected) {
      expect result.exit_code == 0 and read_file_bytes("mix") == to_bytes(expected)
    } else {
      expect result.exit_code == 2 and read_file("mix") == "old mix"
    }
  })
}

test "the mix is as long as its tempo and beats call for" with scenarios {
  with_tool(() => {
    result =
      run_command("drums -b 2 --slices-per-beat 2 -p '1 4h 2' -t 92.5 -l 5 --rate 800 -o mix")
    expect result.stdout.starts_with("10 beats at 92.5 BPM\n0:06.486 long, 5189 sample pairs")
    expect read_file_bytes("mix")?.size == 5189 * 4
  })
}

test "a cut moves as far as --reach allows at the recording's rate, and no further" with scenarios {
  // In a rising ramp, the earliest cut is the quietest.
  (option, cut) = each(("", 195), ("--reach 0s", 200), ("--reach 9.9ms", 191), ("--reach 9h", 150))
  recording = each("drums --rate 1000", "take")
  with_tool(() => {
    write_file("take", riff.plain(1000, to_bytes(ramp(400))))
    expect run_command("{recording} -b 2 -p 1 {option} -o mix").exit_code == 0
    expect read_file_bytes("mix") == to_bytes(ramp(cut) + silence(200 - cut))
  })
}

test "a pattern that can't be played is refused" with scenarios {
  too_fast = "a hit in the pattern would be shorter than one sample"
  with_tool(() => {
    write_file("short", letters(200))
    for (arguments, message) in [
      ("drums -b 2 -p 3r", "in the pattern's step \"3r\": the recording has slices 1 to 2"),
      ("drums -b 100 -p 1s5", too_fast),
      ("short -b 4 -p 1s13", too_fast),
      (
        "short -b 4 -p '1 2h 3 4 | 1'",
        "the pattern's bar line 1 comes after 5 slots, but a bar has 4",
      ),
    ] {
      expect_refusal("{arguments} -o mix", 2, message)
      expect_refusal("{arguments} -o new", 2, message)
    }
  })
}
