// The command line, and what holds for several commands. Each has its own tests in commands/.
import server/scenarios { CommandResult, run_command, start_command, write_file }
import ./commands/helpers as command_helpers { cut_layout, with_tool }
import ./compare
import ./helpers { layout_with, plain_risks, shuffled_entries }
import ./hunt { Plan }
import ./match_file
import ./state { Field }

test "layout prints every field at its full width, with what it means" with scenarios {
  expected = """
    # A snapshot layout. Each line has a field, and how many of its low bits are saved.
    # Fields are packed in the order that they're listed. These are their full widths.
    # A rewind clears the high bits of a field that's too narrow, and doesn't touch
    # a field that's left out or has 0 bits.

    dust        64  # a bit for each dusty square
    rng         32  # the random number generator
    clock       16  # frames played so far
    wind         2  # which way the next gust blows
    calm         7  # frames until the next gust
    coin_square  6  # where the last coin landed
    has_coin     1  # whether that coin is still there

    p1.x         3  # column
    p1.y         3  # row
    p1.facing    2  # which way a dash goes
    p1.load      4  # dust in the pan
    p1.score    12  # points
    p1.stun      3  # frames until it can move
    p1.cooldown  4  # frames until it can dash
    p1.held      1  # whether dash was down last frame

    p2.x         3  # column
    p2.y         3  # row
    p2.facing    2  # which way a dash goes
    p2.load      4  # dust in the pan
    p2.score    12  # points
    p2.stun      3  # frames until it can move
    p2.cooldown  4  # frames until it can dash
    p2.held      1  # whether dash was down last frame

    p3.x         3  # column
    p3.y         3  # row
    p3.facing    2  # which way a dash goes
    p3.load      4  # dust in the pan
    p3.score    12  # points
    p3.stun      3  # frames until it can move
    p3.cooldown  4  # frames until it can dash
    p3.held      1  # whether dash was down last frame

    p4.x         3  # column
    p4.y         3  # row
    p4.facing    2  # which way a dash goes
    p4.load      4  # dust in the pan
    p4.score    12  # points
    p4.stun      3  # frames until it can move
    p4.cooldown  4  # frames until it can dash
    p4.held      1  # whether dash was down last frame

    """
  with_tool(() => {
    expect run_command("layout") == CommandResult { stdout: expected }
    expect layout_file.template() == expected
  })
}

test "--help gives the usage, and a command is needed" with scenarios {
  with_tool(() => {
    expect run_command("--help").stdout.contains("usage")
    expect run_command("").exit_code == 2
  })
}

test "a hunt's help lists its options, with their ranges and defaults" with scenarios {
  expected = """
    usage: desync hunt [options] LAYOUT
    check a layout on many made-up matches
      --matches N      how many matches to play (at least 1) (1000 by default)
      --frames N       how long each one is (1 to 65535) (3600 by default)
      --max-delay N    how many frames late an input can be (1 to 255) (8 by default)
      --seed N         picks the inputs and the delays (1 by default)
      --shrink-work N  about how many frames to play while shrinking (at least 0) (100000000 by default)
      -o, --out PATH   save the reproduction here, in place of printing it
      -h, --help

    """
  with_tool(() => {
    expect run_command("hunt --help") == CommandResult { stdout: expected }
  })
}

test "a fit's help lists its options, with their ranges and defaults" with scenarios {
  expected = """
    usage: desync fit [options] LAYOUT
    give each field the width that a hunt needs
      --matches N     how many matches to play (at least 1) (1000 by default)
      --frames N      how long each one is (1 to 65535) (3600 by default)
      --max-delay N   how many frames late an input can be (1 to 255) (8 by default)
      --seed N        picks the inputs and the delays (1 by default)
      --spare N       how many bits to allow above each field's need (0 to 64) (0 by default)
      --trim          also narrow the fields that have more than that
      --keep FIELD    keep this field's width, unless it's below its need (can be repeated)
      -o, --out PATH  save the fitted layout here
      -h, --help

    """
  with_tool(() => {
    expect run_command("fit --help") == CommandResult { stdout: expected }
  })
}

test "output that's lost is reported, whatever was being printed" with scenarios {
  command = each(
    "layout",
    "hunt full --matches 1 --frames 9",
    "hunt cut --matches 1 --frames 9",
    "fit full --matches 1 --frames 9",
    "fit cut --matches 1 --frames 9",
    "replay full case",
    "replay cut case",
    "--help",
    "hunt --help",
  )

  with_tool(() => {
    write_file("cut", cut_layout([("clock", 0)]))
    write_file("case", ".+1 . . .\n")
    process = start_command(command)
    process.close_output()
    expect process.wait_for_exit(1m) == 3
  })
}

test "whichever command passes a layout names just the fields that aren't saved in full" (
  seed: Int,
  cuts: List<(Field, u8)>,
) with scenarios {
  // Both commands play the same match. A cut that it would catch is undone, so that they pass.
  options = "--matches 1 --frames 1 --max-delay 1"
  frames = Plan { seed: 1, matches: 1, frames: 1, max_delay: 1 }.match_at(1)
  entries = shuffled_entries(seed, cuts).map(((field, width)) => {
    is_caught = compare.check(layout_with(field, width), frames).desync is not none
    (field, if is_caught { field.width() } else { width })
  })

  with_tool(() => {
    write_file("game", entries.map(((field, width)) => "{field.label()} {width}").join("\n"))
    write_file("case", match_file.format(frames))
    for command in ["hunt game {options}", "replay game case"] {
      passed = run_command(command)
      expect passed.exit_code == 0 and passed.stdout.cut('\n').1 == plain_risks(entries)
    }
  })
}

test "a hunt and a fit refuse options that are out of range" with scenarios {
  option = each("--matches 0", "--frames 0", "--frames 65536", "--max-delay 0", "--max-delay 256")
  command = each("hunt", "fit")
  with_tool(() => {
    refused = run_command("{command} full {option}")
    expect refused.exit_code == 2 and refused.stdout == ""
  })
}

test "only a fit takes --keep" with scenarios {
  with_tool(() => {
    expect run_command("fit --help").stdout.contains("--keep FIELD")
    write_file("case", ". . . .\n")
    for command in ["layout", "hunt full", "replay full case"] {
      refused = run_command("{command} --keep clock")
      expect refused.exit_code == 2 and refused.stderr.contains("unknown option --keep")
    }
  })
}
