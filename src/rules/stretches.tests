// The stretch from --from to --to is chopped as if it had first been converted and trimmed to raw.
import random
import server/scenarios { read_file, read_file_bytes, run_command, write_file }
import ../helpers { letters, noise, ramp, to_bytes }
import ../main { expect_refusal, expect_sheet, in_order_sheet, with_tool }
import ../model { Request }
import ../riff
import ../takes

// It has 257 samples of 24 bits, at 100 Hz.
fn mono_take() -> List<u8> {
  riff.file([riff.chunk("fmt ", riff.format(1, 1, 24, 100)), riff.chunk("data", letters(771))])
}

test "--from and --to pick a stretch, to the nearest pair" with scenarios {
  recording = each("drums --rate 100", "take")
  with_tool(() => {
    write_file("take", riff.plain(100, to_bytes(ramp(400))))
    for (options, first, end) in [
      ("--from 1", 100, 400),
      ("--to 0:01.5", 0, 150),
      ("--from 0.104999 --to 2.115", 10, 212),
      ("--from 0.105 --to 2.114999", 11, 211),
      ("--from 3.98 --to 4.004999", 398, 400),
    ] {
      expect run_command("{recording} {options} -b 2 -p '1 2' -o mix").exit_code == 0
      expect read_file_bytes("mix") == to_bytes(ramp(400)[first..end])
    }

    write_file("mono.wav", mono_take())
    expect_sheet(
      "mono.wav --from 0.105 --to 0:02.114 -b 4 -p '1 2 3 4' -o mix.wav",
      in_order_sheet(120, 100),
    )
  })
}

test "a stretch's ends never move, and nothing outside it is heard or affects a cut"
    with scenarios {
  // Every cut in the stretch is within 32 pairs of an end.
  stretch = noise(40, 1)
  outside = List.filled(100, each((i16(0), i16(0)), (32_767, -32_768)))
  with_tool(() => {
    options = "-b 2 -p '2 . 1r 1d 2h' --rate 100 --reach 1s -o mix"
    write_file("trimmed", to_bytes(stretch))
    (result, mix) = (run_command("trimmed {options}"), read_file_bytes("mix"))
    expect result.exit_code == 0

    write_file("take", to_bytes(outside + stretch + outside))
    expect run_command("take --from 1 --to 1.4 {options}") == result
    expect read_file_bytes("mix") == mix
  })
}

test "any stretch of any WAV gives the mix and sheet that its raw samples do" (seed: u64)
    with scenarios {
  var rng = random.new(seed)
  request = model.any_request(edit rng)
  rate = request.rate else 44_100
  recording = takes.any_wav(edit rng, 1 + rng.below([30, 600][rng.below(2)]), rate)
  (times, stretch) = takes.any_stretch(edit rng, recording.pairs, rate)
  options = Request { ..request, rate: if rng.below(2) == 0 { none } else { rate } }.options()
  with_tool(() => {
    write_file("take", recording.file)
    write_file("mix.wav", "old mix")
    result = run_command("take {times} {options} --out mix.wav")
    if stretch is some(pairs) and request.mix_of(pairs) is some(expected) {
      expect result.exit_code == 0
      expect read_file_bytes("mix.wav") == riff.plain(rate, to_bytes(expected))

      write_file("trimmed", to_bytes(pairs))
      expect run_command("trimmed {request.options()} --out mix") == result
    } else {
      expect result.exit_code == 2 and read_file("mix.wav") == "old mix"
    }
  })
}

test "a stretch that can't be used is refused" with scenarios {
  too_short = "the stretch from --from to --to has fewer sample pairs than slices"
  backward = "the stretch is backward: --from is after --to, or after the recording's end"
  with_tool(() => {
    for (options, message) in [
      ("--to 4.005", "--to is at sample pair 401, but the recording ends at 400"),
      ("--from 1 --to 1.03", too_short),
      ("--from 1.004 --to 1", too_short),
      ("--from 4", too_short),
      ("--to 0", too_short),
      ("--from 2 --to 1", backward),
      ("--from 4.005", backward),
      ("--from 9223372036854", backward),
    ] {
      command = "drums -b 2 --slices-per-beat 2 -p '1 2' --rate 100 {options} -o mix -s sheet"
      expect_refusal(command, 2, message)
    }

    write_file("mono.wav", mono_take())
    expect_refusal(
      "mono.wav --to 2.575 -b 4 -p '1 2 3 4' -o late.wav",
      2,
      "--to is at sample pair 258, but the recording ends at 257",
    )
  })
}

test "a time that's misspelled is refused" with scenarios {
  option = each("--from", "--to")
  with_tool(() => {
    result = run_command("drums -b 2 -p 1 -o mix {option} 1:2")
    expect result.exit_code == 2 and read_file("mix") == "old mix"
    expect result.stderr.contains(option) and result.stderr.contains("62.5 or 1:02.5")
  })
}
