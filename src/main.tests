// These tests run the real main on a simulated machine.
import file_details
import server/scenarios {
  CommandResult, check_all_or_nothing, check_concurrent, main_host, read_file, read_file_bytes,
  power_loss, remove_file, run_command, set_disk_fault, start_command, write_file,
}
import system { FakeDisk }
import tasks
import unix
import ./helpers { letters, noise, ramp, to_bytes, to_pairs }

// Runs a test's commands on a machine that has a recording of 400 frames, and an earlier mix.
pub fn with_tool(scene: fn()) {
  scenarios.run(main, autostart: false, files: [("mix", "old mix"), ("sheet", "old sheet")], () => {
    write_file("drums", to_bytes(ramp(400)))
    scene()
  })
}

pub fn all_files() -> Map<Text, List<u8>> { main_host().edit_disk(disk => copy disk.files) }

// Expects the command to print just this message, to leave every file as it was, and to make none.
pub fn expect_refusal(command: Str, exit_code: Int, message: Str) {
  old_files = all_files()
  expect run_command(command) == CommandResult { exit_code, stderr: "chop: {message}\n" }
  expect all_files() == old_files
}

// Expects the command to succeed, and to print just this sheet.
pub fn expect_sheet(command: Str, sheet: Str) {
  expect run_command(command) == CommandResult { stdout: sheet }
}

// The sheet of the pattern "1 2 3 4", if a beat is a whole number of milliseconds and of frames.
pub fn in_order_sheet(tempo: Int, rate: Int) -> Text {
  times = List.filled_by(5, beat => "0:0{(F64(60 * beat) / F64(tempo)).to_fixed(3)}")
  frames = List.filled_by(5, beat => "{60 * beat * rate / tempo}")
  """
    4 beats at {tempo} BPM
    {times[4]} long, {frames[4]} sample pairs at {rate} Hz

    Eight 1
      bar  count       time     sample  sound
        1      1   {times[0]}  {frames[0].pad_start(9)}  slice 1
               2   {times[1]}  {frames[1].pad_start(9)}  slice 2
               3   {times[2]}  {frames[2].pad_start(9)}  slice 3
               4   {times[3]}  {frames[3].pad_start(9)}  slice 4

    """
}

// The sheet of `drums -b 2 -p '2r 1r' --rate 300`.
pub const reversal_sheet = """
  2 beats at 90 BPM
  0:01.333 long, 400 sample pairs at 300 Hz

  Eight 1
    bar  count       time     sample  sound
      1      1   0:00.000          0  slice 2, reversed
             2   0:00.667        200  slice 1, reversed

  """

test "it saves the mix, and prints or saves the sheet" with scenarios {
  with_tool(() => {
    command = "drums -b 2 -p '2r 1r' --rate 300 -o mix"
    expect run_command(command) == CommandResult { stdout: reversal_sheet }
    expect read_file_bytes("mix") == to_bytes(ramp(400).reversed())
    expect run_command("{command} --sheet sheet") == CommandResult {}
    expect read_file("sheet") == reversal_sheet
    expect run_command("--help").stdout.contains("stutter")
  })
}

// test/messages.py has the cases in which the system can say where messages go.
test "on a failing disk, a message is kept out of any ordinary file"
    with Fs, Disk, FileInfo, FileControl = FakeDisk.new() {
  Fs.files["log"] = []
  is_file = each(false, true)
  target: Path = if is_file { "/here/log" } else { "/dev/null" }
  file_details.make_symlink(target, standard_error)
  expect not may_be_standard_error("drums")

  FileInfo.stat.answer_next(:failed(:other))
  expect may_be_standard_error("drums") == is_file

  // This time it can't even say whether standard error is a file.
  for _ in 0..2 { FileInfo.stat.answer_next(:failed(:other)) }
  expect may_be_standard_error("drums")
}

test "a mistake in either output's path leaves both files alone" with scenarios {
  with_tool(() => {
    expect_refusal("drums -b 2 -p 1 -o no/mix -s sheet", 3, "\"no/mix\": no such file or folder")
    expect_refusal("drums -b 2 -p 1 -o mix -s no/sheet", 3, "\"no/sheet\": no such file or folder")
    write_file("folder/file", "")
    expect_refusal("drums -b 2 -p 1 -o folder -s sheet", 3, "\"folder\": it's a folder")
    expect_refusal("drums -b 2 -p 1 -o mix -s folder", 3, "\"folder\": it's a folder")
  })
}

test "whatever fails, the mix is the old one or the new one" with scenarios {
  out = each("mix", "mix.wav")
  with_tool(() => check_all_or_nothing("drums -b 2 -p 1r -o {out}"))
}

// Two files can't be replaced in one step, so this asks less than `check_all_or_nothing` does.
test "whatever fails with --sheet, each file is whole, and the sheet is never ahead of the mix"
    with scenarios {
  is_first_run = each(false, true)
  with_tool(() => {
    if is_first_run {
      remove_file("mix")
      remove_file("sheet")
    }

    (old_mix, old_sheet) = (read_file_bytes("mix"), read_file("sheet"))
    new_mix = to_bytes(ramp(400).reversed())
    command = "drums -b 2 -p '2r 1r' --rate 300 -o mix -s sheet"
    result = simulate(() => run_command(command))
    power_loss()

    (mix, sheet) = (read_file_bytes("mix"), read_file("sheet"))
    expect read_file_bytes("drums") == to_bytes(ramp(400))
    expect mix == old_mix or mix == new_mix
    expect sheet == old_sheet or (sheet == reversal_sheet and mix == new_mix)
    if result.exit_code == 0 { expect sheet == reversal_sheet }

    // Running it again finishes the work.
    expect run_command(command) == CommandResult {}
    expect read_file_bytes("mix") == new_mix and read_file("sheet") == reversal_sheet
  })
}

test "whenever it's asked to stop, it leaves whole files and nothing else" with scenarios {
  signal = each(unix.SignalKind.int, :term, :hup)
  sheet_option = each("", "-s sheet")

  // A save syncs twice, so the signal comes during each sync in turn, and then after the last.
  delay = 50ms + 100ms * each(0..5)
  with_tool(() => {
    set_disk_fault(:slow(100ms))
    chop = start_command("drums -b 2 -p '2r 1r' --rate 300 -o mix {sheet_option}")
    _ = tasks.sleep(delay)
    was_running = chop.exit_code() is none
    chop.signal(signal)
    expect chop.wait_for_exit(10s) == if was_running { signal.exit_code() } else { 0 }
    expect chop.stderr() == ""
    expect all_files().keys().sorted() == ["drums", "mix", "sheet"]

    has_new_mix = read_file_bytes("mix") == to_bytes(ramp(400).reversed())
    expect has_new_mix or read_file("mix") == "old mix"
    if delay < 100ms { expect not has_new_mix }  // A long mix spends most of its time in this sync.
    expect read_file("sheet") == "old sheet"
      or (has_new_mix and read_file("sheet") == reversal_sheet)
  })
}

test "a disk with room for the sheet but not the mix leaves both files alone" with scenarios {
  with_tool(() => {
    main_host().edit_disk(disk => { disk.free_bytes = 1000 })
    expect_refusal("drums -b 2 -p '1 2' -o mix -s sheet", 3, "\"mix\": the disk is full")
  })
}

test "two runs at once leave one run's mix" with scenarios {
  with_tool(() => check_concurrent("drums -b 2 -p 1r -o mix", "drums -b 2 -p 2h -o mix"))
}
