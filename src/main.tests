// These tests run the real main on a simulated machine.
import server/scenarios { CommandResult, read_file, run_command, start_command, write_file }
import ./commands/helpers as command_helpers { cut_layout, with_tool }
import ./compare
import ./helpers { layout_with, plain_risks, shuffled_entries }
import ./hunt { Plan }
import ./match_file
import ./runs
import ./state { Field }

test "layout prints every field at its full width, with what it means" with scenarios {
  expected = """
    # A snapshot layout. Each line has a field, and how many of its low bits are saved.
    # Fields are packed in the order that they're listed. These are their full widths.
    # A rewind clears the high bits of a field that's too narrow, and doesn't touch
    # a field that's left out or has 0 bits.

    dust        64  # a bit for each dusty square
    rng         32  # the random number generator
    clock       16  # frames played so far
    wind         2  # which way the next gust blows
    calm         7  # frames until the next gust
    coin_square  6  # where the last coin landed
    has_coin     1  # whether that coin is still there

    p1.x         3  # column
    p1.y         3  # row
    p1.facing    2  # which way a dash goes
    p1.load      4  # dust in the pan
    p1.score    12  # points
    p1.stun      3  # frames until it can move
    p1.cooldown  4  # frames until it can dash
    p1.held      1  # whether dash was down last frame

    p2.x         3  # column
    p2.y         3  # row
    p2.facing    2  # which way a dash goes
    p2.load      4  # dust in the pan
    p2.score    12  # points
    p2.stun      3  # frames until it can move
    p2.cooldown  4  # frames until it can dash
    p2.held      1  # whether dash was down last frame

    p3.x         3  # column
    p3.y         3  # row
    p3.facing    2  # which way a dash goes
    p3.load      4  # dust in the pan
    p3.score    12  # points
    p3.stun      3  # frames until it can move
    p3.cooldown  4  # frames until it can dash
    p3.held      1  # whether dash was down last frame

    p4.x         3  # column
    p4.y         3  # row
    p4.facing    2  # which way a dash goes
    p4.load      4  # dust in the pan
    p4.score    12  # points
    p4.stun      3  # frames until it can move
    p4.cooldown  4  # frames until it can dash
    p4.held      1  # whether dash was down last frame

    """
  with_tool(() => {
    expect run_command("layout") == CommandResult { stdout: expected }
    expect layout_file.template() == expected
  })
}

test "--help gives the usage, and a command is needed" with scenarios {
  with_tool(() => {
    expect run_command("--help").stdout.contains("usage")
    expect run_command("").exit_code == 2
  })
}

test "a hunt's help lists its options, with their ranges and defaults" with scenarios {
  expected = """
    usage: desync hunt [options] LAYOUT
    check a layout on many made-up matches
      --matches N      how many matches to play (at least 1) (1000 by default)
      --frames N       how long each one is (1 to 65535) (3600 by default)
      --max-delay N    how many frames late an input can be (1 to 255) (8 by default)
      --seed N         picks the inputs and the delays (1 by default)
      --shrink-work N  about how many frames to play while shrinking (at least 0) (100000000 by default)
      -o, --out PATH   save the reproduction here, in place of printing it
      -h, --help

    """
  with_tool(() => {
    expect run_command("hunt --help") == CommandResult { stdout: expected }
  })
}

test "a fit's help lists its options, with their ranges and defaults" with scenarios {
  expected = """
    usage: desync fit [options] LAYOUT
    give each field the width that a hunt needs
      --matches N     how many matches to play (at least 1) (1000 by default)
      --frames N      how long each one is (1 to 65535) (3600 by default)
      --max-delay N   how many frames late an input can be (1 to 255) (8 by default)
      --seed N        picks the inputs and the delays (1 by default)
      --spare N       how many bits to allow above each field's need (0 to 64) (0 by default)
      --trim          also narrow the fields that have more than that
      --keep FIELD    keep this field's width, unless it's below its need (can be repeated)
      -o, --out PATH  save the fitted layout here
      -h, --help

    """
  with_tool(() => {
    expect run_command("fit --help") == CommandResult { stdout: expected }
  })
}

test "output that's lost is reported, whatever was being printed" with scenarios {
  command = each(
    "layout",
    "hunt full --matches 1 --frames 9",
    "hunt cut --matches 1 --frames 9",
    "fit full --matches 1 --frames 9",
    "fit cut --matches 1 --frames 9",
    "replay full case",
    "replay cut case",
    "--help",
    "hunt --help",
  )

  with_tool(() => {
    write_file("cut", cut_layout([("clock", 0)]))
    write_file("case", ".+1 . . .\n")
    process = start_command(command)
    process.close_output()
    expect process.wait_for_exit(1m) == 3
  })
}

test "replay names the frame, the field and the bits" with scenarios {
  with_tool(() => {
    write_file("case", ". . . . x27\ne! .+2 . .\n")
    expect run_command("replay full case")
      == CommandResult { stdout: "No desync in 28 frames, with 1 rewind.\n" }

    write_file("cut", cut_layout([("clock", 3)]))
    expected = """
      Desync at frame 27 in clock, which has 3 of its 16 bits saved.
        straight  0000000000011011 = 27
        rewound   0000000000000011 = 3
                             ^^

      """
    expect run_command("replay cut case") == CommandResult { exit_code: 1, stdout: expected }

    write_file("cut", cut_layout([("p1.held", 0)]))
    expect run_command("replay cut case").stdout
      .starts_with("Desync at frame 27 in p1.held, which isn't saved.\n")
  })
}

// README.md's reproduction for `p2.score 3`, without its last line, which has its only late input.
const walk_to_score = ". s . . x4\n. w . . x3\n. n . . x2\n. w . . x2\n. e . . x5\n. n . . x2\n"

test "a replay that passes a half-mended layout says what still isn't saved" with scenarios {
  with_tool(() => {
    write_file("case", "{walk_to_score}.+1 . . .\n")
    summary = "No desync in 19 frames, with 1 rewind.\n"
    heading = "More or longer matches might still find one in:\n"
    expect run_command("replay full case") == CommandResult { stdout: summary }

    write_file("cut", cut_layout([("p2.score", 4)]))
    expect run_command("replay cut case") == CommandResult {
      stdout: "{summary}{heading}  p2.score, which has 4 of its 12 bits saved\n",
    }

    several = cut_layout([("clock", 12), ("p2.score", 9), ("p3.stun", 0), ("p4.score", none)])
    write_file("reversed", several.lines().reversed().join("\n"))
    expect run_command("replay reversed case") == CommandResult {
      stdout: "{summary}{heading}"
        + "  clock, which has 12 of its 16 bits saved\n"
        + "  p2.score, which has 9 of its 12 bits saved\n"
        + "  p3.stun, which isn't saved\n"
        + "  p4.score, which isn't saved\n",
    }
  })
}

test "whichever command passes a layout names just the fields that aren't saved in full" (
  seed: Int,
  cuts: List<(Field, u8)>,
) with scenarios {
  // Both commands play the same match. A cut that it would catch is undone, so that they pass.
  options = "--matches 1 --frames 1 --max-delay 1"
  frames = Plan { seed: 1, matches: 1, frames: 1, max_delay: 1 }.match_at(1)
  entries = shuffled_entries(seed, cuts).map(((field, width)) => {
    is_caught = compare.check(layout_with(field, width), frames).desync is not none
    (field, if is_caught { field.width() } else { width })
  })

  with_tool(() => {
    write_file("game", entries.map(((field, width)) => "{field.label()} {width}").join("\n"))
    write_file("case", match_file.format(frames))
    for command in ["hunt game {options}", "replay game case"] {
      passed = run_command(command)
      expect passed.exit_code == 0 and passed.stdout.cut('\n').1 == plain_risks(entries)
    }
  })
}

test "replay marks the high bits of a wide field" with scenarios {
  with_tool(() => {
    write_file("cut", cut_layout([("dust", 32)]))
    write_file("case", ".+1 . . .\n")
    expected = """
      Desync at frame 0 in dust, which has 32 of its 64 bits saved.
        straight  0010101001010101101010100101010110101010010101011010101001010100
        rewound   0000000000000000000000000000000010101010010101011010101001010100
                    ^ ^ ^  ^ ^ ^ ^^ ^ ^ ^  ^ ^ ^ ^

      """
    expect run_command("replay cut case") == CommandResult { exit_code: 1, stdout: expected }
  })
}

test "a bad file is reported with its name and line" with scenarios {
  with_tool(() => {
    write_file("bad", "# note\nrng 40\n")
    expect run_command("replay bad full")
      == CommandResult { exit_code: 2, stderr: "desync: bad:2: rng can have from 0 to 32 bits\n" }
    expect run_command("replay full bad") == CommandResult {
      exit_code: 2,
      stderr: "desync: bad:2: expected an input for each of the four players\n",
    }

    expect run_command("replay full gone")
      == CommandResult { exit_code: 2, stderr: "desync: gone: no such file or folder\n" }
  })
}

test "an empty reproduction doesn't pass for a mended layout" with scenarios {
  with_tool(() => {
    write_file("cut", cut_layout([("p2.score", 3)]))
    write_file("case", "")
    refusal = CommandResult { exit_code: 2, stderr: "desync: case: the match has no frames\n" }
    expect run_command("replay cut case") == refusal

    write_file("case", "# . . . .+1\r\n\n   \n# x3")
    expect run_command("replay full case") == refusal

    // A mistake in the layout still comes first.
    write_file("bad", "rng 40")
    expect run_command("replay bad case").stderr.starts_with("desync: bad:1: ")
  })
}

test "a reproduction that has lost its late input doesn't pass for a mended layout" with scenarios {
  layout = each("cut", "empty", "full")
  inputs = each(copy walk_to_score, "# on time\ne . . .\n", "n+0 e!+0 . w x5\n")
  with_tool(() => {
    write_file("cut", cut_layout([("p2.score", 3)]))
    write_file("empty", "")
    write_file("case", inputs)
    expect run_command("replay {layout} case")
      == CommandResult { exit_code: 2, stderr: "desync: case: the match has no late input\n" }
  })
}

table MatchLine | text: Str {
  blank         | " \t"
  comment       | "# . . . .+1"
  on_time       | "e . . . # one frame"
  zero_late     | ".+0 n!+00 . .+0"
  first_late    | ".+1 . . ."
  last_late     | ". . . w+255"
}

test "a match is refused just if it forces no rewind" (lines: List<MatchLine>) with scenarios {
  with_tool(() => {
    text = lines.map(line => line.text).join("\n")
    write_file("case", text)
    size = lines.count(line => line is not :blank | :comment)
    rewinds = runs.effort(match_file.parse(text)).rewinds
    expected = if size == 0 {
      CommandResult { exit_code: 2, stderr: "desync: case: the match has no frames\n" }
    } else if rewinds == 0 {
      CommandResult { exit_code: 2, stderr: "desync: case: the match has no late input\n" }
    } else {
      frames = size.with_noun("frame", "frames")
      CommandResult {
        stdout: "No desync in {frames}, with {rewinds.with_noun("rewind", "rewinds")}.\n",
      }
    }

    expect run_command("replay full case") == expected
  })
}

test "a full layout whose lines end in CR raises no alarm" with scenarios {
  with_tool(() => {
    write_file("cr", layout_file.template().replace("\n", "\r"))
    expect run_command("hunt cr --matches 1 --frames 9").exit_code == 0
  })
}

test "a failing match whose lines end in CR still fails" with scenarios {
  with_tool(() => {
    write_file("cut", cut_layout([("clock", 3)]))
    write_file("case", "# note\r. . . . x8\r.+1 . . .\r")
    expect run_command("replay cut case").stdout.starts_with("Desync at frame 8 in clock,")
  })
}

test "replay reads files that have a byte order mark and mixed line ends" with scenarios {
  with_tool(() => {
    layout = cut_layout([("p1.x", none)])
    write_file("game", "\u{feff}# mine\r{layout.replace("\n", "\r")}")
    write_file("case", "\u{feff}# a wrong guess\re . . .\r\n.+2 . . .\r.+1 . . .\n. . . . x2")
    expected = """
      Desync at frame 1 in p1.x, which isn't saved.
        straight  001 = 1
        rewound   011 = 3
                   ^

      """
    expect run_command("replay game case") == CommandResult { exit_code: 1, stdout: expected }
  })
}

test "a mistake's line number counts every kind of line end" with scenarios {
  with_tool(() => {
    write_file("bad", "# mine\r\nrng 32\r\rclock 16\nrng 8\n")
    expect run_command("hunt bad --out nodir/case")
      == CommandResult { exit_code: 2, stderr: "desync: bad:5: rng is listed twice\n" }
  })
}

test "a clean hunt says what it tried, and what still isn't saved" with scenarios {
  with_tool(() => {
    summary = "No desync in 2 matches of 1 frame, with 2 rewinds.\n"
    clean = run_command("hunt full --matches 2 --frames 1 --max-delay 1")
    expect clean.exit_code == 0 and clean.stdout == summary
    expect clean.stderr.starts_with("2 rewinds replayed 2 frames")

    write_file("cut", cut_layout([("clock", 15)]))
    expect run_command("hunt cut --matches 2 --frames 1 --max-delay 1").stdout
      == "{summary}More or longer matches might still find one in:\n"
        + "  clock, which has 15 of its 16 bits saved\n"

    write_file("cut", cut_layout([("clock", 12), ("p2.score", 9), ("p4.score", none)]))
    several = run_command("hunt cut --matches 2 --frames 1 --max-delay 1")
    expect several.exit_code == 0
    expect several.stdout
      == "{summary}More or longer matches might still find one in:\n"
        + "  clock, which has 12 of its 16 bits saved\n"
        + "  p2.score, which has 9 of its 12 bits saved\n"
        + "  p4.score, which isn't saved\n"
  })
}

test "a hunt names the field, and says the same each time" with scenarios {
  with_tool(() => {
    write_file("cut", cut_layout([("p3.load", 2)]))
    found = run_command("hunt cut --frames 100 --seed 7")
    expect found.exit_code == 1 and found.stdout.starts_with("Match 4 of seed 7 went wrong.\n")
    expect found.stdout.contains(" in p3.load, which has 2 of its 4 bits saved.\n")
    expect run_command("hunt cut --frames 100 --seed 7").stdout == found.stdout
    expect run_command("hunt cut --frames 100 --seed 7 --matches 3").exit_code == 0
  })
}

test "options that are out of range are refused" with scenarios {
  option = each("--matches 0", "--frames 0", "--frames 65536", "--max-delay 0", "--max-delay 256")
  command = each("hunt", "fit")
  with_tool(() => {
    refused = run_command("{command} full {option}")
    expect refused.exit_code == 2 and refused.stdout == ""
  })
}

test "a hunt prints its reproduction" with scenarios {
  with_tool(() => {
    write_file("cut", cut_layout([("clock", 4)]))
    expected = """
      Shrunk from 100 frames to 17, which fails at frame 16 in clock.

      .      .      .      .      x16
      .+1    .      .      .

      """
    expect run_command("hunt cut --frames 100").stdout.ends_with(expected)
    expect run_command("hunt cut --frames 100 --shrink-work 0").stdout.contains("--shrink-work")
  })
}

test "a desync in the first frame doesn't need the whole match to show it" with scenarios {
  with_tool(() => {
    write_file("cut", cut_layout([("wind", none), ("p1.x", none)]))
    found = run_command("hunt cut --seed 2 --frames 300 --max-delay 60 --shrink-work 0 --out case")
    expect found.stdout.contains("Desync at frame 0 in wind,")
    expect match_file.parse(read_file("case") else "").size <= 60
    expect run_command("replay cut case").stdout.contains(" in wind,")
  })
}

test "a saved reproduction fails until the layout is mended" with scenarios {
  with_tool(() => {
    write_file("cut", cut_layout([("p2.load", 2)]))
    found = run_command("hunt cut --frames 100 --out case")
    expect found.exit_code == 1 and found.stdout.ends_with(" in p2.load.\n")

    replayed = run_command("replay cut case")
    expect replayed.exit_code == 1 and replayed.stdout.contains(" in p2.load, ")
    expect run_command("replay full case").exit_code == 0
  })
}

test "a reproduction can fail well before its last frame" with scenarios {
  with_tool(() => {
    write_file("cut", cut_layout([("p2.stun", 0)]))
    write_file("case", "# an earlier reproduction\n.+1 . . .\n")
    desync = """
      Desync at frame 11 in p2.stun, which isn't saved.
        straight  000 = 0
        rewound   101 = 5
                  ^ ^

      """
    found = run_command("hunt cut --seed 2 --matches 1 --frames 60 --shrink-work 0 --out case")
    expect found.exit_code == 1
    expect found.stdout
      == "Match 1 of seed 2 went wrong.\n{desync}"
        + "Shrunk from 60 frames to 19, which fails at frame 11 in p2.stun.\n"
        + "A larger --shrink-work might make it simpler.\n"
    expect run_command("replay cut case") == CommandResult { exit_code: 1, stdout: desync }
  })
}

test "a reproduction is said to fail where replay finds that it does" with scenarios {
  (field, work) = (each(state.fields), each(0, 2000))
  with_tool(() => {
    write_file("cut", cut_layout([(field.label(), 0)]))
    found = run_command("hunt cut --matches 16 --frames 100 --shrink-work {work} --out case")
    place = run_command("replay cut case").stdout.cut(',').0.trim_prefix("Desync ")
    size = match_file.parse(read_file("case") else "").size
    expect found.stdout.lines()[5] == "Shrunk from 100 frames to {size}, which fails {place}."
  })
}

test "a fit trims to the spare bits, and exits with 0 as nothing was short" with scenarios {
  with_tool(() => {
    write_file("game", layout_file.template())
    expected = """
      clock 16 -> 13: needs 12. With 11, match 1 goes wrong at frame 2048.
      p1.score 12 -> 9: needs 8. With 7, match 1 goes wrong at frame 2683.
      p2.score 12 -> 9: needs 8. With 7, match 1 goes wrong at frame 3123.
      p3.score 12 -> 9: needs 8. With 7, match 1 goes wrong at frame 3185.
      p4.score 12 -> 9: needs 8. With 7, match 1 goes wrong at frame 2402.
      Bits 256 -> 241, words 4 -> 4.
      The fitted layout has no desync in 20 matches of 3,600 frames.
      More or longer matches might still find one in:
        clock, which has 13 of its 16 bits saved
        p1.score, which has 9 of its 12 bits saved
        p2.score, which has 9 of its 12 bits saved
        p3.score, which has 9 of its 12 bits saved
        p4.score, which has 9 of its 12 bits saved

      """
    expect run_command("fit game --matches 20 --spare 1 --trim")
      == CommandResult { exit_code: 0, stdout: expected }
  })
}

test "spare bits stop at a field's full width" with scenarios {
  with_tool(() => {
    write_file("game", cut_layout([("clock", 10), ("p1.score", 7), ("p3.score", 11)]))
    expected = """
      clock 10 -> 16: needs 10. With 9, match 1 goes wrong at frame 522.
      p1.score 7 -> 12: needs 6. With 5, match 2 goes wrong at frame 582.
      p3.score 11 -> 12: needs 6. With 5, match 1 goes wrong at frame 395.
      Bits 244 -> 256, words 4 -> 4.
      The fitted layout has no desync in 3 matches of 600 frames.

      """
    expect run_command("fit game --matches 3 --frames 600 --max-delay 30 --seed 5 --spare 7")
      == CommandResult { exit_code: 0, stdout: expected }
  })
}

test "a field with no bits needs one, though the hunt would miss it" with scenarios {
  with_tool(() => {
    write_file("game", cut_layout([("p2.stun", 0), ("p4.score", none)]))
    expected = """
      p2.stun 0 -> 1: needs 1.
      p4.score 0 -> 1: needs 1.
      Bits 241 -> 243, words 4 -> 4.
      The fitted layout has no desync in 1 match of 1 frame.
      More or longer matches might still find one in:
        p2.stun, which has 1 of its 3 bits saved
        p4.score, which has 1 of its 12 bits saved

      """
    expect run_command("fit game --matches 1 --frames 1 --max-delay 1")
      == CommandResult { exit_code: 1, stdout: expected }
  })
}

test "a fit can widen and trim at once, and save a word" with scenarios {
  with_tool(() => {
    write_file("game", cut_layout([("dust", 40)]))
    expected = """
      dust 40 -> 62: needs 62. With 61, match 1 goes wrong at frame 0.
      clock 16 -> 3: needs 3. With 2, match 1 goes wrong at frame 5.
      wind 2 -> 1: needs 1.
      calm 7 -> 6: needs 6. With 5, match 1 goes wrong at frame 0.
      coin_square 6 -> 1: needs 1.
      p1.x 3 -> 1: needs 1.
      p1.y 3 -> 1: needs 1.
      p1.facing 2 -> 1: needs 1.
      p1.load 4 -> 1: needs 1.
      p1.score 12 -> 1: needs 1.
      p1.stun 3 -> 1: needs 1.
      p2.y 3 -> 1: needs 1.
      p2.load 4 -> 2: needs 2. With 1, match 2 goes wrong at frame 4.
      p2.score 12 -> 1: needs 1.
      p2.stun 3 -> 1: needs 1.
      p3.x 3 -> 2: needs 2. With 1, match 1 goes wrong at frame 5.
      p3.facing 2 -> 1: needs 1.
      p3.load 4 -> 2: needs 2. With 1, match 1 goes wrong at frame 5.
      p3.score 12 -> 1: needs 1.
      p3.stun 3 -> 1: needs 1.
      p3.cooldown 4 -> 1: needs 1.
      p4.facing 2 -> 1: needs 1.
      p4.load 4 -> 1: needs 1.
      p4.score 12 -> 1: needs 1.
      p4.stun 3 -> 1: needs 1.
      Bits 232 -> 159, words 4 -> 3.
      The fitted layout has no desync in 2 matches of 6 frames.
      More or longer matches might still find one in:
        dust, which has 62 of its 64 bits saved
        clock, which has 3 of its 16 bits saved
        wind, which has 1 of its 2 bits saved
        calm, which has 6 of its 7 bits saved
        coin_square, which has 1 of its 6 bits saved
        p1.x, which has 1 of its 3 bits saved
        p1.y, which has 1 of its 3 bits saved
        p1.facing, which has 1 of its 2 bits saved
        p1.load, which has 1 of its 4 bits saved
        p1.score, which has 1 of its 12 bits saved
        p1.stun, which has 1 of its 3 bits saved
        p2.y, which has 1 of its 3 bits saved
        p2.load, which has 2 of its 4 bits saved
        p2.score, which has 1 of its 12 bits saved
        p2.stun, which has 1 of its 3 bits saved
        p3.x, which has 2 of its 3 bits saved
        p3.facing, which has 1 of its 2 bits saved
        p3.load, which has 2 of its 4 bits saved
        p3.score, which has 1 of its 12 bits saved
        p3.stun, which has 1 of its 3 bits saved
        p3.cooldown, which has 1 of its 4 bits saved
        p4.facing, which has 1 of its 2 bits saved
        p4.load, which has 1 of its 4 bits saved
        p4.score, which has 1 of its 12 bits saved
        p4.stun, which has 1 of its 3 bits saved

      """
    expect run_command("fit game --matches 2 --frames 6 --seed 2 --trim")
      == CommandResult { exit_code: 1, stdout: expected }
  })
}

test "a fit that changes nothing still gives the sizes" with scenarios {
  with_tool(() => {
    expected =
      "Bits 256 -> 256, words 4 -> 4.\nThe fitted layout has no desync in 1 match of 9 frames.\n"
    expect run_command("fit full --matches 1 --frames 9") == CommandResult { stdout: expected }
  })
}

test "a fit refuses a bad layout as a hunt does, and a --spare that's out of range" with scenarios {
  with_tool(() => {
    write_file("bad", "# note\nrng 40\n")
    for file in ["bad", "gone"] {
      refused = run_command("fit {file}")
      expect refused.exit_code == 2 and refused == run_command("hunt {file}")
    }

    for spare in [-1, 65] {
      expect run_command("fit full --spare {spare}").exit_code == 2
    }

    expect run_command("fit full --matches 1 --frames 1 --spare 64").exit_code == 0
  })
}

test "a fit writes the user's own file, which then passes and needs no more fitting"
    with scenarios {
  options = "--matches 2 --frames 20 --max-delay 1"
  with_tool(() => {
    others = cut_layout([("clock", none), ("rng", none), ("p2.score", none), ("p4.held", none)])
    mine = others.replace("\n", "\r\n")
    write_file("mine", "\u{feff}clock\t2 # too few\r{mine}p2.score 0\n# the end")
    write_file("fitted", "an earlier layout")

    expect run_command("fit mine {options} -o fitted").exit_code == 1
    expect read_file("fitted")
      == "\u{feff}clock\t5 # too few\r{mine}p2.score 1\n# the end\nrng 32\np4.held 1\n"
    expect run_command("hunt fitted {options}").exit_code == 0

    again = run_command("fit fitted {options} --out again")
    expect again.exit_code == 0 and again.stdout.starts_with("Bits 234 -> 234, words 4 -> 4.\n")
    expect read_file("again") == read_file("fitted")
  })
}

test "a fit of an empty file passes and needs no more fitting, with or without trimming"
    with scenarios {
  (options, policy) = ("--matches 2 --frames 20", each("", "--trim", "--trim --spare 2"))
  with_tool(() => {
    write_file("empty", "")
    first = run_command("fit empty {options} {policy} --out fitted")
    expect first.exit_code == 1 and first.stdout.contains("\nBits 0 -> ")
    expect run_command("hunt fitted {options}").exit_code == 0

    again = run_command("fit fitted {options} {policy} --out again")
    expect again.exit_code == 0 and again.stdout.starts_with("Bits ")
    expect read_file("again") == read_file("fitted")
  })
}

test "with one bit less, a hunt goes wrong at the match and frame that a fit gave" with scenarios {
  options = "--seed 8 --matches 1200 --frames 12 --max-delay 2"
  with_tool(() => {
    write_file("cut", cut_layout([("p3.load", 3)]))
    expect run_command("fit cut {options}").stdout
      .starts_with("p3.load 3 -> 4: needs 4. With 3, match 1178 goes wrong at frame 11.\n")
    expect run_command("hunt cut {options}").stdout
      .starts_with("Match 1178 of seed 8 went wrong.\nDesync at frame 11 in p3.load,")
  })
}

test "--trim doesn't narrow a kept field, in whatever order or however often it's named"
    with scenarios {
  keep =
    each("--keep p4.score --keep clock --keep dust --keep p4.score", "--keep clock --keep=p4.score")

  with_tool(() => {
    write_file("game", cut_layout([("p4.score", 10)]))
    expected = """
      p1.score 12 -> 8: needs 8. With 7, match 1 goes wrong at frame 2683.
      p2.score 12 -> 8: needs 8. With 7, match 1 goes wrong at frame 3123.
      p3.score 12 -> 8: needs 8. With 7, match 1 goes wrong at frame 3185.
      Bits 254 -> 242, words 4 -> 4.
      The fitted layout has no desync in 20 matches of 3,600 frames.
      More or longer matches might still find one in:
        p1.score, which has 8 of its 12 bits saved
        p2.score, which has 8 of its 12 bits saved
        p3.score, which has 8 of its 12 bits saved
        p4.score, which has 10 of its 12 bits saved

      """
    expect run_command("fit game --matches 20 --trim {keep}") == CommandResult { stdout: expected }
  })
}

test "a kept field's line is saved byte for byte" with scenarios {
  policy = each("--trim", "--spare 4", "--trim --spare 1")
  with_tool(() => {
    line = " clock\t+08  # mine\r\n"
    write_file("mine", line + cut_layout([("clock", none)]))
    fitted = run_command("fit mine --matches 2 --frames 20 {policy} --keep clock --out fitted")
    expect fitted.exit_code == 0 and not fitted.stdout.starts_with("clock ")
    expect (read_file("fitted") else "").starts_with(line)
  })
}

test "a kept field that's short gets just its need, so the saved layout still passes"
    with scenarios {
  options = "--matches 2 --frames 20 --max-delay 1"
  width: Int? = each(4, 0, none)
  with_tool(() => {
    write_file("game", cut_layout([("clock", width)]))
    expected = """
      clock {width else 0} -> 5: needs 5. With 4, match 1 goes wrong at frame 16.
      Bits {240 + (width else 0)} -> 245, words 4 -> 4.
      The fitted layout has no desync in 2 matches of 20 frames.
      More or longer matches might still find one in:
        clock, which has 5 of its 16 bits saved

      """
    expect run_command("fit game {options} --spare 3 --keep clock --out fitted")
      == CommandResult { exit_code: 1, stdout: expected }
    expect run_command("hunt fitted {options}").exit_code == 0

    expect run_command("fit fitted {options} --spare 3 --keep clock --out again").exit_code == 0
    expect read_file("again") == read_file("fitted")
  })
}

test "a --keep that names no field is refused, before any file is read or written" with scenarios {
  (name, layout) =
    (each("p5.score", "Clock", "score", "clock,dust", "-clock"), each("full", "gone"))
  with_tool(() => {
    expect run_command("fit {layout} --trim --keep clock --keep {name} --keep p0.x --out fitted")
      == CommandResult { exit_code: 2, stderr: "desync: --keep: there's no field called {name}\n" }
    expect read_file("fitted") is none
  })
}

test "only a fit takes --keep" with scenarios {
  with_tool(() => {
    expect run_command("fit --help").stdout.contains("--keep FIELD")
    write_file("case", ". . . .\n")
    for command in ["layout", "hunt full", "replay full case"] {
      refused = run_command("{command} --keep clock")
      expect refused.exit_code == 2 and refused.stderr.contains("unknown option --keep")
    }
  })
}
