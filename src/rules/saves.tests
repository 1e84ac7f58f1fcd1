// A run that fails or is stopped never leaves half a mix, or half a sheet.
import server/scenarios {
  CommandResult, check_all_or_nothing, check_concurrent, main_host, power_loss, read_file,
  read_file_bytes, remove_file, run_command, set_disk_fault, start_command, write_file,
}
import tasks
import unix
import ../helpers { ramp, to_bytes }
import ../main { all_files, expect_refusal, reversal_sheet, with_tool }

test "a mistake in either output's path leaves both files alone" with scenarios {
  with_tool(() => {
    expect_refusal("drums -b 2 -p 1 -o no/mix -s sheet", 3, "\"no/mix\": no such file or folder")
    expect_refusal("drums -b 2 -p 1 -o mix -s no/sheet", 3, "\"no/sheet\": no such file or folder")
    expect_refusal(
      "drums -b 4 -p 1 -o new -s missing/counts.txt",
      3,
      "\"missing/counts.txt\": no such file or folder",
    )
    write_file("folder/file", "")
    expect_refusal("drums -b 2 -p 1 -o folder -s sheet", 3, "\"folder\": it's a folder")
    expect_refusal("drums -b 2 -p 1 -o mix -s folder", 3, "\"folder\": it's a folder")
  })
}

test "a disk with room for the sheet but not the mix leaves both files alone" with scenarios {
  with_tool(() => {
    main_host().edit_disk(disk => { disk.free_bytes = 1000 })
    expect_refusal("drums -b 2 -p '1 2' -o mix -s sheet", 3, "\"mix\": the disk is full")
  })
}

test "whatever fails, the mix is the old one or the new one" with scenarios {
  out = each("mix", "mix.wav")
  with_tool(() => check_all_or_nothing("drums -b 2 -p 1r -o {out}"))
}

// Two files can't be replaced in one step, so this asks less than `check_all_or_nothing` does.
test "whatever fails with --sheet, each file is whole, and the sheet is never ahead of the mix"
    with scenarios {
  is_first_run = each(false, true)
  with_tool(() => {
    if is_first_run {
      remove_file("mix")
      remove_file("sheet")
    }

    (old_mix, old_sheet) = (read_file_bytes("mix"), read_file("sheet"))
    new_mix = to_bytes(ramp(400).reversed())
    command = "drums -b 2 -p '2r 1r' --rate 300 -o mix -s sheet"
    result = simulate(() => run_command(command))
    power_loss()

    (mix, sheet) = (read_file_bytes("mix"), read_file("sheet"))
    expect read_file_bytes("drums") == to_bytes(ramp(400))
    expect mix == old_mix or mix == new_mix
    expect sheet == old_sheet or (sheet == reversal_sheet and mix == new_mix)
    if result.exit_code == 0 { expect sheet == reversal_sheet }

    // Running it again finishes the work.
    expect run_command(command) == CommandResult {}
    expect read_file_bytes("mix") == new_mix and read_file("sheet") == reversal_sheet
  })
}

test "whenever it's asked to stop, it leaves whole files and nothing else" with scenarios {
  signal = each(unix.SignalKind.int, :term, :hup)
  sheet_option = each("", "-s sheet")

  // A save syncs twice, so the signal comes during each sync in turn, and then after the last.
  delay = 50ms + 100ms * each(0..5)
  with_tool(() => {
    set_disk_fault(:slow(100ms))
    chop = start_command("drums -b 2 -p '2r 1r' --rate 300 -o mix {sheet_option}")
    _ = tasks.sleep(delay)
    was_running = chop.exit_code() is none
    chop.signal(signal)
    expect chop.wait_for_exit(10s) == if was_running { signal.exit_code() } else { 0 }
    expect chop.stderr() == ""
    expect all_files().keys().sorted() == ["drums", "mix", "sheet"]

    has_new_mix = read_file_bytes("mix") == to_bytes(ramp(400).reversed())
    expect has_new_mix or read_file("mix") == "old mix"
    if delay < 100ms { expect not has_new_mix }  // A long mix spends most of its time in this sync.
    expect read_file("sheet") == "old sheet"
      or (has_new_mix and read_file("sheet") == reversal_sheet)
  })
}

test "two runs at once leave one run's mix" with scenarios {
  with_tool(() => check_concurrent("drums -b 2 -p 1r -o mix", "drums -b 2 -p 2h -o mix"))
}
