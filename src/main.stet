// The command itself: it reads the arguments and the recording, and saves the mix and its sheet.
part overwrites, saves

import cli
import io
import sockets
import system
import tasks
import ./decode
import ./mix { Mix }
import ./options { Options }
import ./plan { Plan }
import ./sheet
import ./wav

// It can only change a file by a save, which replaces all of it or nothing, or by printing to it.
// Only `io.read` sees what's in one.
claim never uses files except [io.read, io.stat, io.is_same_file, io.is_within, io.save_with]

// The ways that a run can fail. The text is the message for the user.
type Failure = refused(Text) | write_failed(Text) | interrupted

// This is a second reading of the command line. The first has to let repeats through, to learn
// which file is the recording, so that this refusal can be kept out of it.
fn check_no_option_is_repeated() {
  _ = cli.read<Options>("chop", reject_repeats: true) catch e { fail Failure.refused("{e}") }
}

fn read_recording(path: Path) -> List<u8> {
  io.read(path) catch e { fail Failure.refused("{e}") }
}

spec fn is_known_not_to_be_recording(path: Path) -> Bool {
  any read_recording(recording_path) returned _ {
    io.is_same_file(path, recording_path) returned false
  }
}

spec fn is_named_first(recording: cli.File) -> Bool {
  any Env.args() returned arguments { arguments.size > 0 and recording.text() == arguments[0] }
}

spec fn is_known_to_hold_no_file(path: Path) -> Bool {
  any io.stat(asked) returned found { identical(asked, path) and found?.kind != :file }
}

fn run(options: Options) {
  // Nothing is saved or printed until it's known that it won't go to the recording.
  claim before io.save_with(path, _, _) { is_known_not_to_be_recording(path) }
  claim before io.with_stdout(_) { is_known_not_to_be_recording(standard_output) }
  claim never uses Stdout except [io.with_stdout]
  claim never uses Console except [io.with_stdout]

  // No existing file is replaced unless the recording was named first.
  claim before io.save_with(path, _, _) {
    is_named_first(options.recording) or is_known_to_hold_no_file(path)
  }

  // What's chopped is just the stretch that was asked for, as raw stereo.
  claim before plan.mix_for(planned, _) {
    any read_recording(_) returned contents {
      decode.is_stretch_of(planned, contents, options.rate, options.from, options.to)
    }
  }

  // What's saved is the mix that was planned from it.
  claim before save_mix(_, saved_mix, _) {
    any plan.mix_for(_, _) returned planned_mix { identical(saved_mix, planned_mix) }
  }

  // A WAV's header has the recording's rate and the mix's exact length. A raw mix has no header.
  claim before save_mix(saved_header, saved_mix, _) {
    if options.out.text().ends_with_no_case_ascii(".wav") {
      any plan.mix_for(planned, _) returned _ {
        wav.is_header(saved_header, planned.rate, saved_mix.length())
      }
    } else {
      saved_header.is_empty()
    }
  }

  file = read_recording(options.recording.path())
  recording = decode.recording(file, options.rate, options.from, options.to) catch e {
    fail Failure.refused(e.text())
  }

  plan = Plan.new(recording, options) catch e { fail Failure.refused(e.text()) }
  {
    check_overwrites(options)
    save_until_signal(plan, options)
    if options.sheet is none { io.with_stdout(add => sheet.write(plan.mix, plan.rate, add)) }
  } catch io.Error(e) {
    if e.reason is :canceled { fail Failure.interrupted }
    fail Failure.write_failed("{e}")
  }
}

// Prints the message on standard error, with any control characters escaped, unless that could
// damage the recording. Returns the code either way.
fn report_error(exit_code: u8, message: Str, recording: Path) -> u8 {
  if may_be_standard_error(recording) { return exit_code }
  io.report(exit_code, "chop: {system.unquoted_line(message)}")
}

fn main() -> u8 {
  // The recording is the only file that's read.
  claim before io.read(path, _) {
    any cli.read<Options> returned given { identical(path, given.recording.path()) }
  }

  // Once the options are read, no message is written until the system has said that standard error
  // isn't the recording, or that it can't tell.
  claim never uses Log except [cli.report, io.report]
  claim before io.report(_, _) {
    any cli.read<Options> returned given {
      io.is_same_file(standard_error, given.recording.path()) returned false
        or io.is_same_file(standard_error, given.recording.path()) failed _
    }
  }

  options = cli.read<Options>("chop") catch e { return cli.report(e) }
  {
    check_no_option_is_repeated()
    run(options)
  } catch failure {
    return match failure {
      :refused(message) => report_error(2, message, options.recording.path())
      :write_failed(message) => report_error(3, message, options.recording.path())
      :interrupted => 3  // The program ends by the signal, so this code isn't seen.
    }
  }

  0
}
