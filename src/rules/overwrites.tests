// No output overwrites the recording or the other output, and none replaces an existing file unless
// the recording was named first. The scripts in test/ try real links and redirections.
import random
import server/scenarios {
  CommandResult, main_host, read_file, read_file_bytes, run_command, write_file,
}
import ../helpers { letters, ramp, to_bytes }
import ../main { all_files, expect_refusal, expect_sheet, in_order_sheet, with_tool }
import ../riff

test "no output overwrites the recording or the other output" with scenarios {
  with_tool(() => {
    expect_refusal("drums -b 2 -p 1 -o ./drums", 2, "--out would overwrite the recording")
    expect_refusal("drums -b 2 -p 1 -o mix -s drums", 2, "--sheet would overwrite the recording")
    expect_refusal("drums -b 4 -p 1 -o new -s ./drums", 2, "--sheet would overwrite the recording")
    expect_refusal("drums -b 2 -p 1 -o new -s ./new", 2, "--sheet would overwrite the mix")
  })
}

test "the sheet doesn't replace a new mix on a disk that ignores case" with scenarios {
  with_tool(() => {
    main_host().edit_disk(disk => { disk.ignores_case = true })
    expect_refusal("drums -b 2 -p 1 -o DRUMS", 2, "--out would overwrite the recording")

    // This is the one refusal that changes a file.
    var expected_files = all_files()
    expected_files["new"] = to_bytes(ramp(400))
    expect run_command("drums -b 2 -p '1 2' -o new -s NEW")
      == CommandResult { exit_code: 2, stderr: "chop: --sheet would overwrite the mix\n" }
    expect all_files() == expected_files
  })
}

test "leaving out the mix's name doesn't replace a take" with scenarios {
  with_tool(() => {
    write_file("take1.wav", riff.plain(64, letters(512)))
    write_file("take2.wav", riff.plain(64, letters(256)))
    expect_refusal(
      "-b 4 -p 1 -o take1.wav take2.wav",
      2,
      "--out would overwrite \"take1.wav\". If you mean it to, name the recording first",
    )
    expect_sheet("-b 4 -p '1 2 3 4' -o new.wav take1.wav", in_order_sheet(120, 64))
  })
}

test "in any order of arguments, a file is replaced only if the recording is first" (seed: u64)
    with scenarios {
  var rng = random.new(seed)
  out = ["mix", "./mix", "new", "/dev/null"][rng.below(4)]
  sheet = ["sheet", "new.txt", ""][rng.below(3)]

  // The recording's name is also the value of two options.
  var arguments: List<Text> = ["2", "-b 2", "-p 2"]
  arguments.push("{["-o ", "-o", "--out ", "--out="][rng.below(4)]}{out}")
  if sheet != "" {
    arguments.push("{["-s ", "-s", "--sheet ", "--sheet="][rng.below(4)]}{sheet}")
  }

  rng.shuffle(edit arguments)
  with_tool(() => {
    write_file("2", to_bytes(ramp(400)))
    old_files = all_files()
    result = run_command(arguments.join(" "))
    if arguments[0] != "2" and (out.ends_with("mix") or sheet == "sheet") {
      expect result.exit_code == 2 and result.stdout == "" and result.stderr.contains("first")
      expect all_files() == old_files
    } else {
      usual = run_command("2 -b 2 -p 2 -o usual")
      expect result.exit_code == 0
      expect out == "/dev/null" or read_file_bytes(out) == read_file_bytes("usual")
      expect if sheet == "" { result == usual } else { read_file(sheet) == usual.stdout }
    }
  })
}

test "an option that's spelled like the recording doesn't put it first" with scenarios {
  with_tool(() => {
    write_file("-omix", "LLRR")
    expect_refusal(
      "-omix -b 1 -p 1 -- -omix",
      2,
      "--out would overwrite \"mix\". If you mean it to, name the recording first",
    )
  })
}
