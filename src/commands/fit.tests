import server/scenarios { CommandResult, read_file, run_command, write_file }
import ./helpers { cut_layout, with_tool }

test "a fit trims to the spare bits, and exits with 0 as nothing was short" with scenarios {
  with_tool(() => {
    expected = """
      clock 16 -> 13: needs 12. With 11, match 1 goes wrong at frame 2048.
      p1.score 12 -> 9: needs 8. With 7, match 1 goes wrong at frame 2683.
      p2.score 12 -> 9: needs 8. With 7, match 1 goes wrong at frame 3123.
      p3.score 12 -> 9: needs 8. With 7, match 1 goes wrong at frame 3185.
      p4.score 12 -> 9: needs 8. With 7, match 1 goes wrong at frame 2402.
      Bits 256 -> 241, words 4 -> 4.
      The fitted layout has no desync in 20 matches of 3,600 frames.
      More or longer matches might still find one in:
        clock, which has 13 of its 16 bits saved
        p1.score, which has 9 of its 12 bits saved
        p2.score, which has 9 of its 12 bits saved
        p3.score, which has 9 of its 12 bits saved
        p4.score, which has 9 of its 12 bits saved

      """
    expect run_command("fit full --matches 20 --spare 1 --trim")
      == CommandResult { exit_code: 0, stdout: expected }
  })
}

test "spare bits stop at a field's full width" with scenarios {
  with_tool(() => {
    write_file("game", cut_layout([("clock", 10), ("p1.score", 7), ("p3.score", 11)]))
    expected = """
      clock 10 -> 16: needs 10. With 9, match 1 goes wrong at frame 522.
      p1.score 7 -> 12: needs 6. With 5, match 2 goes wrong at frame 582.
      p3.score 11 -> 12: needs 6. With 5, match 1 goes wrong at frame 395.
      Bits 244 -> 256, words 4 -> 4.
      The fitted layout has no desync in 3 matches of 600 frames.

      """
    expect run_command("fit game --matches 3 --frames 600 --max-delay 30 --seed 5 --spare 7")
      == CommandResult { exit_code: 0, stdout: expected }
  })
}

test "a field with no bits needs one, though the hunt would miss it" with scenarios {
  with_tool(() => {
    write_file("game", cut_layout([("p2.stun", 0), ("p4.score", none)]))
    expected = """
      p2.stun 0 -> 1: needs 1.
      p4.score 0 -> 1: needs 1.
      Bits 241 -> 243, words 4 -> 4.
      The fitted layout has no desync in 1 match of 1 frame.
      More or longer matches might still find one in:
        p2.stun, which has 1 of its 3 bits saved
        p4.score, which has 1 of its 12 bits saved

      """
    expect run_command("fit game --matches 1 --frames 1 --max-delay 1")
      == CommandResult { exit_code: 1, stdout: expected }
  })
}

test "a fit can widen and trim at once, and save a word" with scenarios {
  with_tool(() => {
    write_file("game", cut_layout([("dust", 40)]))
    expected = """
      dust 40 -> 62: needs 62. With 61, match 1 goes wrong at frame 0.
      clock 16 -> 3: needs 3. With 2, match 1 goes wrong at frame 5.
      wind 2 -> 1: needs 1.
      calm 7 -> 6: needs 6. With 5, match 1 goes wrong at frame 0.
      coin_square 6 -> 1: needs 1.
      p1.x 3 -> 1: needs 1.
      p1.y 3 -> 1: needs 1.
      p1.facing 2 -> 1: needs 1.
      p1.load 4 -> 1: needs 1.
      p1.score 12 -> 1: needs 1.
      p1.stun 3 -> 1: needs 1.
      p2.y 3 -> 1: needs 1.
      p2.load 4 -> 2: needs 2. With 1, match 2 goes wrong at frame 4.
      p2.score 12 -> 1: needs 1.
      p2.stun 3 -> 1: needs 1.
      p3.x 3 -> 2: needs 2. With 1, match 1 goes wrong at frame 5.
      p3.facing 2 -> 1: needs 1.
      p3.load 4 -> 2: needs 2. With 1, match 1 goes wrong at frame 5.
      p3.score 12 -> 1: needs 1.
      p3.stun 3 -> 1: needs 1.
      p3.cooldown 4 -> 1: needs 1.
      p4.facing 2 -> 1: needs 1.
      p4.load 4 -> 1: needs 1.
      p4.score 12 -> 1: needs 1.
      p4.stun 3 -> 1: needs 1.
      Bits 232 -> 159, words 4 -> 3.
      The fitted layout has no desync in 2 matches of 6 frames.
      More or longer matches might still find one in:
        dust, which has 62 of its 64 bits saved
        clock, which has 3 of its 16 bits saved
        wind, which has 1 of its 2 bits saved
        calm, which has 6 of its 7 bits saved
        coin_square, which has 1 of its 6 bits saved
        p1.x, which has 1 of its 3 bits saved
        p1.y, which has 1 of its 3 bits saved
        p1.facing, which has 1 of its 2 bits saved
        p1.load, which has 1 of its 4 bits saved
        p1.score, which has 1 of its 12 bits saved
        p1.stun, which has 1 of its 3 bits saved
        p2.y, which has 1 of its 3 bits saved
        p2.load, which has 2 of its 4 bits saved
        p2.score, which has 1 of its 12 bits saved
        p2.stun, which has 1 of its 3 bits saved
        p3.x, which has 2 of its 3 bits saved
        p3.facing, which has 1 of its 2 bits saved
        p3.load, which has 2 of its 4 bits saved
        p3.score, which has 1 of its 12 bits saved
        p3.stun, which has 1 of its 3 bits saved
        p3.cooldown, which has 1 of its 4 bits saved
        p4.facing, which has 1 of its 2 bits saved
        p4.load, which has 1 of its 4 bits saved
        p4.score, which has 1 of its 12 bits saved
        p4.stun, which has 1 of its 3 bits saved

      """
    expect run_command("fit game --matches 2 --frames 6 --seed 2 --trim")
      == CommandResult { exit_code: 1, stdout: expected }
  })
}

test "a fit that changes nothing still gives the sizes" with scenarios {
  with_tool(() => {
    expected =
      "Bits 256 -> 256, words 4 -> 4.\nThe fitted layout has no desync in 1 match of 9 frames.\n"
    expect run_command("fit full --matches 1 --frames 9") == CommandResult { stdout: expected }
  })
}

test "a fit refuses a bad layout as a hunt does, and a --spare that's out of range" with scenarios {
  with_tool(() => {
    write_file("bad", "# note\nrng 40\n")
    for file in ["bad", "gone"] {
      refused = run_command("fit {file}")
      expect refused.exit_code == 2 and refused == run_command("hunt {file}")
    }

    for spare in [-1, 65] {
      expect run_command("fit full --spare {spare}").exit_code == 2
    }

    expect run_command("fit full --matches 1 --frames 1 --spare 64").exit_code == 0
  })
}

test "with one bit less, a hunt goes wrong at the match and frame that a fit gave" with scenarios {
  options = "--seed 8 --matches 1200 --frames 12 --max-delay 2"
  with_tool(() => {
    write_file("cut", cut_layout([("p3.load", 3)]))
    expect run_command("fit cut {options}").stdout
      .starts_with("p3.load 3 -> 4: needs 4. With 3, match 1178 goes wrong at frame 11.\n")
    expect run_command("hunt cut {options}").stdout
      .starts_with("Match 1178 of seed 8 went wrong.\nDesync at frame 11 in p3.load,")
  })
}

test "a fit writes the user's own file, which then passes and needs no more fitting"
    with scenarios {
  options = "--matches 2 --frames 20 --max-delay 1"
  with_tool(() => {
    others = cut_layout([("clock", none), ("rng", none), ("p2.score", none), ("p4.held", none)])
    mine = others.replace("\n", "\r\n")
    write_file("mine", "\u{feff}clock\t2 # too few\r{mine}p2.score 0\n# the end")
    write_file("fitted", "an earlier layout")

    expect run_command("fit mine {options} -o fitted").exit_code == 1
    expect read_file("fitted")
      == "\u{feff}clock\t5 # too few\r{mine}p2.score 1\n# the end\nrng 32\np4.held 1\n"
    expect run_command("hunt fitted {options}").exit_code == 0

    again = run_command("fit fitted {options} --out again")
    expect again.exit_code == 0 and again.stdout.starts_with("Bits 234 -> 234, words 4 -> 4.\n")
    expect read_file("again") == read_file("fitted")
  })
}

test "a fit of an empty file passes and needs no more fitting, with or without trimming"
    with scenarios {
  (options, policy) = ("--matches 2 --frames 20", each("", "--trim", "--trim --spare 2"))
  with_tool(() => {
    write_file("empty", "")
    first = run_command("fit empty {options} {policy} --out fitted")
    expect first.exit_code == 1 and first.stdout.contains("\nBits 0 -> ")
    expect run_command("hunt fitted {options}").exit_code == 0

    again = run_command("fit fitted {options} {policy} --out again")
    expect again.exit_code == 0 and again.stdout.starts_with("Bits ")
    expect read_file("again") == read_file("fitted")
  })
}

test "--trim doesn't narrow a kept field, in whatever order or however often it's named"
    with scenarios {
  keep =
    each("--keep p4.score --keep clock --keep dust --keep p4.score", "--keep clock --keep=p4.score")

  with_tool(() => {
    write_file("game", cut_layout([("p4.score", 10)]))
    expected = """
      p1.score 12 -> 8: needs 8. With 7, match 1 goes wrong at frame 2683.
      p2.score 12 -> 8: needs 8. With 7, match 1 goes wrong at frame 3123.
      p3.score 12 -> 8: needs 8. With 7, match 1 goes wrong at frame 3185.
      Bits 254 -> 242, words 4 -> 4.
      The fitted layout has no desync in 20 matches of 3,600 frames.
      More or longer matches might still find one in:
        p1.score, which has 8 of its 12 bits saved
        p2.score, which has 8 of its 12 bits saved
        p3.score, which has 8 of its 12 bits saved
        p4.score, which has 10 of its 12 bits saved

      """
    expect run_command("fit game --matches 20 --trim {keep}") == CommandResult { stdout: expected }
  })
}

test "a kept field's line is saved byte for byte" with scenarios {
  policy = each("--trim", "--spare 4", "--trim --spare 1")
  with_tool(() => {
    line = " clock\t+08  # mine\r\n"
    write_file("mine", line + cut_layout([("clock", none)]))
    fitted = run_command("fit mine --matches 2 --frames 20 {policy} --keep clock --out fitted")
    expect fitted.exit_code == 0 and not fitted.stdout.starts_with("clock ")
    expect (read_file("fitted") else "").starts_with(line)
  })
}

test "a kept field that's short gets just its need, so the saved layout still passes"
    with scenarios {
  options = "--matches 2 --frames 20 --max-delay 1"
  width: Int? = each(4, 0, none)
  with_tool(() => {
    write_file("game", cut_layout([("clock", width)]))
    expected = """
      clock {width else 0} -> 5: needs 5. With 4, match 1 goes wrong at frame 16.
      Bits {240 + (width else 0)} -> 245, words 4 -> 4.
      The fitted layout has no desync in 2 matches of 20 frames.
      More or longer matches might still find one in:
        clock, which has 5 of its 16 bits saved

      """
    expect run_command("fit game {options} --spare 3 --keep clock --out fitted")
      == CommandResult { exit_code: 1, stdout: expected }
    expect run_command("hunt fitted {options}").exit_code == 0

    expect run_command("fit fitted {options} --spare 3 --keep clock --out again").exit_code == 0
    expect read_file("again") == read_file("fitted")
  })
}

test "a --keep that names no field is refused, before any file is read or written" with scenarios {
  (name, layout) =
    (each("p5.score", "Clock", "score", "clock,dust", "-clock"), each("full", "gone"))
  with_tool(() => {
    expect run_command("fit {layout} --trim --keep clock --keep {name} --keep p0.x --out fitted")
      == CommandResult { exit_code: 2, stderr: "desync: --keep: there's no field called {name}\n" }
    expect read_file("fitted") is none
  })
}
