// desync: finds the field that a snapshot layout saves wrongly, by rewinding and replaying a game.
import cli
import io
import system
import ./bots { Lag }
import ./compare
import ./hunt { FrameCount, MatchCount, Plan }
import ./layout_file
import ./match_file
import ./report
import ./source { Mistake }

// Finds the field that a snapshot layout saves wrongly, by rewinding and replaying a game.
type Command =
  | layout                               // print a layout that saves everything, for you to edit
  | hunt(layout: cli.File, HuntOptions)  // check a layout on many made-up matches
  // check a layout on one match, such as a reproduction
  | replay(layout: cli.File, inputs: cli.File)

Command is cli.Cli

data HuntOptions {
  matches: MatchCount = 1000,  // how many matches to play
  frames: FrameCount = 3600,   // how long each one is
  max_delay: Lag = 8,          // how many frames late an input can be
  seed: Int = 1,               // picks the inputs and the delays
}

HuntOptions is cli.Cli

const exit_clean: u8 = 0
const exit_desync: u8 = 1
const exit_bad_input: u8 = 2
const exit_output_lost: u8 = 3

data Failure { exit_code: u8, message: Text }

// Reads a file, and says where any mistake in it is.
fn read<T: Owned>(file: cli.File, parse: fn(Str) -> T fails Mistake) -> T {
  text = io.read_text(file.path()) catch error {
    fail Failure { exit_code: exit_bad_input, message: "{error.unquoted()}" }
  }

  parse(text) catch mistake {
    message = "{file.text()}:{mistake.line_number}: {mistake.message}"
    fail Failure { exit_code: exit_bad_input, message }
  }
}

fn print(text: Str) {
  io.write_stdout(text) catch error {
    fail Failure { exit_code: exit_output_lost, message: "output was lost: {error}" }
  }
}

fn print_template() -> u8 {
  print(layout_file.template())
  exit_clean
}

fn run_hunt(layout_source: cli.File, options: HuntOptions) -> u8 {
  layout = read(layout_source, layout_file.parse)
  HuntOptions { matches, frames, max_delay, seed } = options
  plan = Plan { seed, matches, frames, max_delay }

  // The speed goes to standard error, so that the report itself is the same on every run.
  started = Clock.monotonic()
  outcome = hunt.search(layout, plan)
  io.print_error(report.speed(outcome.effort, Clock.monotonic() - started))

  found = outcome.desync else {
    print(report.clean_hunt(plan, outcome.effort, layout))
    return exit_clean
  }

  print(report.failed_hunt(plan, outcome.matches_played, found, layout))
  exit_desync
}

fn run_replay(layout_source: cli.File, inputs: cli.File) -> u8 {
  layout = read(layout_source, layout_file.parse)
  frames = read(inputs, match_file.parse)
  verdict = compare.check(layout, frames)
  found = verdict.desync else {
    print(report.clean_replay(frames.size, verdict.effort))
    return exit_clean
  }

  print(report.desync(found, layout))
  exit_desync
}

fn run(command: Command) -> u8 {
  match command {
    :layout => print_template()
    :hunt(layout, options) => run_hunt(layout, options)
    :replay(layout, inputs) => run_replay(layout, inputs)
  }
}

fn main() -> u8 {
  command = cli.read<Command>("desync") catch error { return cli.report(error) }
  run(command) catch failure {
    io.report(failure.exit_code, "desync: {system.unquoted_line(failure.message)}")
  }
}
