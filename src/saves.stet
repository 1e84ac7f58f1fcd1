// Saves the mix and any --sheet, so that each file is replaced whole or not at all. It's a part of
// main, since no other module may change a file.
part of main

// How long a stopped save has to clean up. A sync of a long mix to a slow disk has to finish first.
const grace = 1m

// Ctrl-C cancels the saves, so that they remove their unfinished files before it ends the program.
fn save_until_signal(plan: Plan, options: Options) {
  (_, signal) = sockets.until_signal([:int, :term, :hup], grace, () => save(plan, options))
  if signal is some(received) {
    Signals.exit_with_signal(received)
    fail Failure.interrupted
  }
}

fn save(plan: Plan, options: Options) {
  out = options.out.path()
  sheet_path = options.sheet?.path() else return save_mix(plan.header, plan.mix, out)

  // One save is inside the other, so that a mistake in either path leaves both files alone.
  io.save_with(sheet_path, add => {
    sheet.write(plan.mix, plan.rate, row => add_unless_interrupted(row, add))
    save_mix(plan.header, plan.mix, out)

    // Two names may only turn out to be one file once it exists, as when one is a link to the
    // other, or the disk ignores case.
    check_saved_sheet_is_not_mix(sheet_path, out)
  })
}

fn save_mix(header: [u8], mix: Mix, out: Path) {
  io.save_with(out, add => {
    add(header)
    mix.write(chunk => add_unless_interrupted(chunk, add))
  })
}

// A signal is only noticed at a wait, and writing has none of its own.
fn add_unless_interrupted(bytes: [u8], add: fn([u8]) fails io.Error) {
  if not tasks.yield_now() { fail Failure.interrupted }
  add(bytes)
}
