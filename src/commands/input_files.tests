import server/scenarios { CommandResult, run_command, write_file }
import ./helpers { cut_layout, with_tool }

test "a bad file is reported with its name and line" with scenarios {
  with_tool(() => {
    write_file("bad", "# note\nrng 40\n")
    expect run_command("replay bad full")
      == CommandResult { exit_code: 2, stderr: "desync: bad:2: rng can have from 0 to 32 bits\n" }
    expect run_command("replay full bad") == CommandResult {
      exit_code: 2,
      stderr: "desync: bad:2: expected an input for each of the four players\n",
    }

    expect run_command("replay full gone")
      == CommandResult { exit_code: 2, stderr: "desync: gone: no such file or folder\n" }
  })
}

test "a mistake's line number counts every kind of line end" with scenarios {
  with_tool(() => {
    write_file("bad", "# mine\r\nrng 32\r\rclock 16\nrng 8\n")
    expect run_command("hunt bad --out nodir/case")
      == CommandResult { exit_code: 2, stderr: "desync: bad:5: rng is listed twice\n" }
  })
}

test "a full layout whose lines end in CR raises no alarm" with scenarios {
  with_tool(() => {
    write_file("cr", layout_file.template().replace("\n", "\r"))
    expect run_command("hunt cr --matches 1 --frames 9").exit_code == 0
  })
}

test "a failing match whose lines end in CR still fails" with scenarios {
  with_tool(() => {
    write_file("cut", cut_layout([("clock", 3)]))
    write_file("case", "# note\r. . . . x8\r.+1 . . .\r")
    expect run_command("replay cut case").stdout.starts_with("Desync at frame 8 in clock,")
  })
}

test "replay reads files that have a byte order mark and mixed line ends" with scenarios {
  with_tool(() => {
    layout = cut_layout([("p1.x", none)])
    write_file("game", "\u{feff}# mine\r{layout.replace("\n", "\r")}")
    write_file("case", "\u{feff}# a wrong guess\re . . .\r\n.+2 . . .\r.+1 . . .\n. . . . x2")
    expected = """
      Desync at frame 1 in p1.x, which isn't saved.
        straight  001 = 1
        rewound   011 = 3
                   ^

      """
    expect run_command("replay game case") == CommandResult { exit_code: 1, stdout: expected }
  })
}
