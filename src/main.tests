// Runs the real main on a simulated machine. The tests in src/rules/ use these helpers, and have a
// file for each group of rules.
import server/scenarios {
  CommandResult, main_host, read_file, read_file_bytes, run_command, write_file,
}
import ./helpers { ramp, to_bytes }

// Runs a test's commands on a machine that has a recording of 400 frames, and an earlier mix.
pub fn with_tool(scene: fn()) {
  scenarios.run(main, autostart: false, files: [("mix", "old mix"), ("sheet", "old sheet")], () => {
    write_file("drums", to_bytes(ramp(400)))
    scene()
  })
}

pub fn all_files() -> Map<Text, List<u8>> { main_host().edit_disk(disk => copy disk.files) }

// Expects the command to print just this message, to leave every file as it was, and to make none.
pub fn expect_refusal(command: Str, exit_code: Int, message: Str) {
  old_files = all_files()
  expect run_command(command) == CommandResult { exit_code, stderr: "chop: {message}\n" }
  expect all_files() == old_files
}

// Expects the command to succeed, and to print just this sheet.
pub fn expect_sheet(command: Str, sheet: Str) {
  expect run_command(command) == CommandResult { stdout: sheet }
}

// The sheet of the pattern "1 2 3 4", if a beat is a whole number of milliseconds and of frames.
pub fn in_order_sheet(tempo: Int, rate: Int) -> Text {
  times = List.filled_by(5, beat => "0:0{(F64(60 * beat) / F64(tempo)).to_fixed(3)}")
  frames = List.filled_by(5, beat => "{60 * beat * rate / tempo}")
  """
    4 beats at {tempo} BPM
    {times[4]} long, {frames[4]} sample pairs at {rate} Hz

    Eight 1
      bar  count       time     sample  sound
        1      1   {times[0]}  {frames[0].pad_start(9)}  slice 1
               2   {times[1]}  {frames[1].pad_start(9)}  slice 2
               3   {times[2]}  {frames[2].pad_start(9)}  slice 3
               4   {times[3]}  {frames[3].pad_start(9)}  slice 4

    """
}

// The sheet of `drums -b 2 -p '2r 1r' --rate 300`.
pub const reversal_sheet = """
  2 beats at 90 BPM
  0:01.333 long, 400 sample pairs at 300 Hz

  Eight 1
    bar  count       time     sample  sound
      1      1   0:00.000          0  slice 2, reversed
             2   0:00.667        200  slice 1, reversed

  """

test "it saves the mix, and prints or saves the sheet" with scenarios {
  with_tool(() => {
    command = "drums -b 2 -p '2r 1r' --rate 300 -o mix"
    expect run_command(command) == CommandResult { stdout: reversal_sheet }
    expect read_file_bytes("mix") == to_bytes(ramp(400).reversed())
    expect run_command("{command} --sheet sheet") == CommandResult {}
    expect read_file("sheet") == reversal_sheet
    expect run_command("--help").stdout.contains("stutter")
  })
}
