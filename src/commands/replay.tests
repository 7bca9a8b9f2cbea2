import server/scenarios { CommandResult, run_command, write_file }
import ../match_file
import ../runs
import ./helpers { cut_layout, with_tool }

test "replay names the frame, the field and the bits" with scenarios {
  with_tool(() => {
    write_file("case", ". . . . x27\ne! .+2 . .\n")
    expect run_command("replay full case")
      == CommandResult { stdout: "No desync in 28 frames, with 1 rewind.\n" }

    write_file("cut", cut_layout([("clock", 3)]))
    expected = """
      Desync at frame 27 in clock, which has 3 of its 16 bits saved.
        straight  0000000000011011 = 27
        rewound   0000000000000011 = 3
                             ^^

      """
    expect run_command("replay cut case") == CommandResult { exit_code: 1, stdout: expected }

    write_file("cut", cut_layout([("p1.held", 0)]))
    expect run_command("replay cut case").stdout
      .starts_with("Desync at frame 27 in p1.held, which isn't saved.\n")
  })
}

test "replay marks the high bits of a wide field" with scenarios {
  with_tool(() => {
    write_file("cut", cut_layout([("dust", 32)]))
    write_file("case", ".+1 . . .\n")
    expected = """
      Desync at frame 0 in dust, which has 32 of its 64 bits saved.
        straight  0010101001010101101010100101010110101010010101011010101001010100
        rewound   0000000000000000000000000000000010101010010101011010101001010100
                    ^ ^ ^  ^ ^ ^ ^^ ^ ^ ^  ^ ^ ^ ^

      """
    expect run_command("replay cut case") == CommandResult { exit_code: 1, stdout: expected }
  })
}

// README.md's reproduction for `p2.score 3`, without its last line, which has its only late input.
const walk_to_score = ". s . . x4\n. w . . x3\n. n . . x2\n. w . . x2\n. e . . x5\n. n . . x2\n"

test "a replay that passes a half-mended layout says what still isn't saved" with scenarios {
  with_tool(() => {
    write_file("case", "{walk_to_score}.+1 . . .\n")
    summary = "No desync in 19 frames, with 1 rewind.\n"
    heading = "More or longer matches might still find one in:\n"
    expect run_command("replay full case") == CommandResult { stdout: summary }

    write_file("cut", cut_layout([("p2.score", 4)]))
    expect run_command("replay cut case") == CommandResult {
      stdout: "{summary}{heading}  p2.score, which has 4 of its 12 bits saved\n",
    }

    several = cut_layout([("clock", 12), ("p2.score", 9), ("p3.stun", 0), ("p4.score", none)])
    write_file("reversed", several.lines().reversed().join("\n"))
    expect run_command("replay reversed case") == CommandResult {
      stdout: "{summary}{heading}"
        + "  clock, which has 12 of its 16 bits saved\n"
        + "  p2.score, which has 9 of its 12 bits saved\n"
        + "  p3.stun, which isn't saved\n"
        + "  p4.score, which isn't saved\n",
    }
  })
}

test "a reproduction that has lost its late input doesn't pass for a mended layout" with scenarios {
  layout = each("cut", "empty", "full")
  inputs = each(copy walk_to_score, "# on time\ne . . .\n", "n+0 e!+0 . w x5\n")
  with_tool(() => {
    write_file("cut", cut_layout([("p2.score", 3)]))
    write_file("empty", "")
    write_file("case", inputs)
    expect run_command("replay {layout} case")
      == CommandResult { exit_code: 2, stderr: "desync: case: the match has no late input\n" }
  })
}

test "an empty reproduction doesn't pass for a mended layout" with scenarios {
  with_tool(() => {
    write_file("cut", cut_layout([("p2.score", 3)]))
    write_file("case", "")
    refusal = CommandResult { exit_code: 2, stderr: "desync: case: the match has no frames\n" }
    expect run_command("replay cut case") == refusal

    write_file("case", "# . . . .+1\r\n\n   \n# x3")
    expect run_command("replay full case") == refusal

    // A mistake in the layout still comes first.
    write_file("bad", "rng 40")
    expect run_command("replay bad case").stderr.starts_with("desync: bad:1: ")
  })
}

table MatchLine | text: Str {
  blank         | " \t"
  comment       | "# . . . .+1"
  on_time       | "e . . . # one frame"
  zero_late     | ".+0 n!+00 . .+0"
  first_late    | ".+1 . . ."
  last_late     | ". . . w+255"
}

test "a match is refused just if it forces no rewind" (lines: List<MatchLine>) with scenarios {
  with_tool(() => {
    text = lines.map(line => line.text).join("\n")
    write_file("case", text)
    size = lines.count(line => line is not :blank | :comment)
    rewinds = runs.effort(match_file.parse(text)).rewinds
    expected = if size == 0 {
      CommandResult { exit_code: 2, stderr: "desync: case: the match has no frames\n" }
    } else if rewinds == 0 {
      CommandResult { exit_code: 2, stderr: "desync: case: the match has no late input\n" }
    } else {
      frames = size.with_noun("frame", "frames")
      CommandResult {
        stdout: "No desync in {frames}, with {rewinds.with_noun("rewind", "rewinds")}.\n",
      }
    }

    expect run_command("replay full case") == expected
  })
}
