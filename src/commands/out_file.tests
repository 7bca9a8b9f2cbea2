// What a hunt and a fit do with --out. out_file_faults.tests tries every fault and path, and
// test/out.sh has what needs a real machine.
import server/scenarios { CommandResult, read_file, run_command, start_command, write_file }
import ../layout_file
import ./helpers { cut_layout, with_tool }

test "--out never replaces the layout, and a clean hunt writes nothing" with scenarios {
  with_tool(() => {
    expect run_command("hunt full --out ./full")
      == CommandResult { exit_code: 2, stderr: "desync: --out is the layout\n" }
    expect read_file("full") == layout_file.template()
    expect run_command("hunt full --matches 1 --frames 9 --out case").exit_code == 0
    expect read_file("case") is none
  })
}

test "a fit never changes the layout itself" with scenarios {
  with_tool(() => {
    write_file("game", "clock 8\n")
    expect run_command("fit game --out ./game")
      == CommandResult { exit_code: 2, stderr: "desync: --out is the layout\n" }
    expect run_command("fit game --matches 1 --frames 9").exit_code == 1
    expect read_file("game") == "clock 8\n"
  })
}

test "a mistyped --out is refused before the work, but after a mistake in the layout"
    with scenarios {
  (command, layout) = (each("hunt", "fit"), each("cut", "full"))
  with_tool(() => {
    write_file("cut", cut_layout([("clock", 0)]))
    write_file("saved/old.layout", "")
    expect run_command("{command} {layout} --matches 1 --frames 9 --out nodir/case")
      == CommandResult { exit_code: 2, stderr: "desync: nodir/case: no such file or folder\n" }
    expect run_command("{command} {layout} --matches 1 --frames 9 --out saved")
      == CommandResult { exit_code: 2, stderr: "desync: saved: it's a folder\n" }

    write_file("bad", "rng 40")
    expect run_command("{command} bad --out nodir/case").stderr.starts_with("desync: bad:1: ")
  })
}

test "a reproduction that can't be saved is reported" with scenarios {
  with_tool(() => {
    write_file("cut", cut_layout([("clock", 0)]))
    scenarios.set_disk_fault(:full)
    lost = run_command("hunt cut --frames 9 --out case")
    expect lost.exit_code == 3 and lost.stdout.contains(" in clock, ")
    expect lost.stderr.ends_with("desync: case: the disk is full\n")
  })
}

test "a match that doesn't fit on the disk gets a warning, and its reproduction is still saved"
    with scenarios {
  with_tool(() => {
    write_file("cut", cut_layout([("clock", 0)]))
    expected = run_command("hunt cut --matches 1 --frames 600 --out expected")

    scenarios.main_host().edit_disk(disk => { disk.max_file_size = 4096 })
    found = run_command("hunt cut --matches 1 --frames 600 --out case")
    expect found.exit_code == 1 and found.stdout == expected.stdout
    expect found.stderr.lines()[1..]
      == ["desync: couldn't save the match before shrinking it: case: it's too large"]
    expect read_file("case") == read_file("expected")
  })
}

test "a hunt whose output is closed still replaces an earlier reproduction" with scenarios {
  with_tool(() => {
    write_file("cut", cut_layout([("p2.score", 3)]))
    expect run_command("hunt cut --matches 1 --frames 600 --out expected").exit_code == 1

    write_file("case", "# an earlier reproduction\n.+1 . . .\n")
    process = start_command("hunt cut --matches 1 --frames 600 --out case")
    process.close_output()
    expect process.wait_for_exit(1m) == 3
    expect read_file("case") == read_file("expected")
  })
}
