// What the mix, the sheet and a message may overwrite. It's a part of main, since no other module
// may look at a file.
part of main

// A shell can send these to any file.
const standard_output: Path = "/dev/stdout"
const standard_error: Path = "/dev/stderr"

// Refuses the run if its mix or its sheet would go where it mustn't.
fn check_overwrites(options: Options) {
  (recording, out) = (options.recording.path(), options.out.path())

  // A take can't be told from an old mix, and `-o take*.wav` gives one take as --out and the next
  // as the recording.
  if not is_first_argument(options.recording) {
    check_replaces_nothing("--out", out)
    if options.sheet is some(file) { check_replaces_nothing("--sheet", file.path()) }
  }

  check_is_not_recording("--out", out, recording)
  if options.sheet is some(file) {
    check_is_not_recording("--sheet", file.path(), recording)
    check_saved_sheet_is_not_mix(file.path(), out)
  } else {
    check_is_not_recording("the printed sheet", standard_output, recording)
    check_printed_sheet_is_not_mix(out)
  }
}

// An argument that starts with a dash is an option, even if the recording has the same name.
fn is_first_argument(recording: cli.File) -> Bool {
  Env.args() is [first, ..] and recording.text() == first and not first.starts_with("-")
}

fn check_replaces_nothing(option: Str, path: Path) {
  if io.stat(path)?.kind == :file {
    fail Failure.refused(
      "{option} would overwrite \"{path}\". If you mean it to, name the recording first"
    )
  }
}

fn check_is_not_recording(output: Str, path: Path, recording: Path) {
  if io.is_same_file(path, recording) {
    fail Failure.refused("{output} would overwrite the recording")
  }
}

fn check_saved_sheet_is_not_mix(sheet_path: Path, out: Path) {
  // `is_within` also compares names that don't exist yet.
  if io.is_same_file(sheet_path, out) or io.is_within(sheet_path, out) {
    fail Failure.refused("--sheet would overwrite the mix")
  }
}

fn check_printed_sheet_is_not_mix(out: Path) {
  // A device such as /dev/null can take both.
  if io.is_same_file(standard_output, out) and io.stat(out)?.kind == :file {
    fail Failure.refused("the printed sheet would overwrite the mix")
  }
}

// Whether a message might go into the recording.
fn may_be_standard_error(recording: Path) -> Bool {
  io.is_same_file(standard_error, recording) catch e {
    // A name that can't be followed leads to no recording, and the user needs to hear of that.
    if e.reason is :denied | :invalid { return false }

    // When the disk is failing, any ordinary file might be the recording.
    (io.stat(standard_error)?.kind == :file) catch _ { true }
  }
}
