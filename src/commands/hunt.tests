import server/scenarios { CommandResult, read_file, run_command, write_file }
import ../state
import ./helpers { cut_layout, with_tool }

test "a clean hunt says what it tried, and what still isn't saved" with scenarios {
  with_tool(() => {
    summary = "No desync in 2 matches of 1 frame, with 2 rewinds.\n"
    clean = run_command("hunt full --matches 2 --frames 1 --max-delay 1")
    expect clean.exit_code == 0 and clean.stdout == summary
    expect clean.stderr.starts_with("2 rewinds replayed 2 frames")

    write_file("cut", cut_layout([("clock", 15)]))
    expect run_command("hunt cut --matches 2 --frames 1 --max-delay 1").stdout
      == "{summary}More or longer matches might still find one in:\n"
        + "  clock, which has 15 of its 16 bits saved\n"

    write_file("cut", cut_layout([("clock", 12), ("p2.score", 9), ("p4.score", none)]))
    several = run_command("hunt cut --matches 2 --frames 1 --max-delay 1")
    expect several.exit_code == 0
    expect several.stdout
      == "{summary}More or longer matches might still find one in:\n"
        + "  clock, which has 12 of its 16 bits saved\n"
        + "  p2.score, which has 9 of its 12 bits saved\n"
        + "  p4.score, which isn't saved\n"
  })
}

test "a hunt names the field, and says the same each time" with scenarios {
  with_tool(() => {
    write_file("cut", cut_layout([("p3.load", 2)]))
    found = run_command("hunt cut --frames 100 --seed 7")
    expect found.exit_code == 1 and found.stdout.starts_with("Match 4 of seed 7 went wrong.\n")
    expect found.stdout.contains(" in p3.load, which has 2 of its 4 bits saved.\n")
    expect run_command("hunt cut --frames 100 --seed 7").stdout == found.stdout
    expect run_command("hunt cut --frames 100 --seed 7 --matches 3").exit_code == 0
  })
}

test "a hunt prints its reproduction" with scenarios {
  with_tool(() => {
    write_file("cut", cut_layout([("clock", 4)]))
    expected = """
      Shrunk from 100 frames to 17, which fails at frame 16 in clock.

      .      .      .      .      x16
      .+1    .      .      .

      """
    expect run_command("hunt cut --frames 100").stdout.ends_with(expected)
    expect run_command("hunt cut --frames 100 --shrink-work 0").stdout.contains("--shrink-work")
  })
}

test "a desync in the first frame doesn't need the whole match to show it" with scenarios {
  with_tool(() => {
    write_file("cut", cut_layout([("wind", none), ("p1.x", none)]))
    found = run_command("hunt cut --seed 2 --frames 300 --max-delay 60 --shrink-work 0 --out case")
    expect found.stdout.contains("Desync at frame 0 in wind,")
    expect match_file.parse(read_file("case") else "").size <= 60
    expect run_command("replay cut case").stdout.contains(" in wind,")
  })
}

test "a saved reproduction fails until the layout is mended" with scenarios {
  with_tool(() => {
    write_file("cut", cut_layout([("p2.load", 2)]))
    found = run_command("hunt cut --frames 100 --out case")
    expect found.exit_code == 1 and found.stdout.ends_with(" in p2.load.\n")

    replayed = run_command("replay cut case")
    expect replayed.exit_code == 1 and replayed.stdout.contains(" in p2.load, ")
    expect run_command("replay full case").exit_code == 0
  })
}

test "a reproduction can fail well before its last frame" with scenarios {
  with_tool(() => {
    write_file("cut", cut_layout([("p2.stun", 0)]))
    write_file("case", "# an earlier reproduction\n.+1 . . .\n")
    desync = """
      Desync at frame 11 in p2.stun, which isn't saved.
        straight  000 = 0
        rewound   101 = 5
                  ^ ^

      """
    found = run_command("hunt cut --seed 2 --matches 1 --frames 60 --shrink-work 0 --out case")
    expect found.exit_code == 1
    expect found.stdout
      == "Match 1 of seed 2 went wrong.\n{desync}"
        + "Shrunk from 60 frames to 19, which fails at frame 11 in p2.stun.\n"
        + "A larger --shrink-work might make it simpler.\n"
    expect run_command("replay cut case") == CommandResult { exit_code: 1, stdout: desync }
  })
}

test "a reproduction is said to fail where replay finds that it does" with scenarios {
  (field, work) = (each(state.fields), each(0, 2000))
  with_tool(() => {
    write_file("cut", cut_layout([(field.label(), 0)]))
    found = run_command("hunt cut --matches 16 --frames 100 --shrink-work {work} --out case")
    place = run_command("replay cut case").stdout.cut(',').0.trim_prefix("Desync ")
    size = match_file.parse(read_file("case") else "").size
    expect found.stdout.lines()[5] == "Shrunk from 100 frames to {size}, which fails {place}."
  })
}
