// What's left when a run fails, is stopped or meets another.
import server/scenarios { check_all_or_nothing, check_concurrent, main_host }
import ../main { inputs, run_apply, scan, small, tangled, with_files }

test "whatever fails, the layers are written whole or not at all" with scenarios {
  set_time_limit(120s)
  with_files(small, () => check_all_or_nothing("apply {inputs} --to out"))
}

test "whatever fails, the game is rebuilt whole or not at all" with scenarios {
  set_time_limit(120s)
  with_files(small, () => {
    run_apply()
    check_all_or_nothing("rebuild out --to again")
  })
}

test "two runs can't mix their layers" with scenarios {
  with_files(small, () => {
    check_concurrent(
      "apply {inputs} --to out",
      "apply clean --clean clean --mods library --to out",
      busy: ["it's busy"],
    )
  })
}

test "Ctrl-C leaves nothing behind" with scenarios {
  with_files(tangled, () => {
    before = scan(".")
    scenarios.set_disk_fault(:slow(100ms))
    process = scenarios.start_command("apply {inputs} --to out")
    scenarios.wait_for(1m, () => main_host()
      .edit_disk(disk => { disk.files.any((path, _) => path.ends_with("/report.txt")) }))

    process.signal(:int)
    expect process.wait_for_exit(1m) == 130
    scenarios.set_disk_fault(:ok)
    expect scan(".") == before
  })
}
