// desync: finds the field that a snapshot layout saves wrongly, by rewinding and replaying a game.
must only panic explicitly

import cli
import io
import ./commands/console { print, try_print }
import ./commands/exit
import ./commands/fit as fit_command { FitOptions }
import ./commands/input_files { read_layout, was_read }
import ./commands/out_file
import ./commands/replay as replay_command
import ./compare
import ./hunt { Plan }
import ./layout_file
import ./match_file
import ./report
import ./shrink
import ./timeline

// No file is written unless it was just found not to be the one that the report goes to.
claim never uses files except [files.read, io.save_or_print]

claim before io.save_or_print(out, _) {
  if out is some(path) { last io.is_same_file(path, out_file.stdout()) returned false }
}

// Finds the field that a snapshot layout saves wrongly, by rewinding and replaying a game.
type Command =
  | layout                               // print a layout that saves everything, for you to edit
  | hunt(layout: cli.File, HuntOptions)  // check a layout on many made-up matches
  | fit(layout: cli.File, FitOptions)    // give each field the width that a hunt needs
  // check a layout on one match, such as a reproduction
  | replay(layout: cli.File, inputs: cli.File)

Command is cli.Cli

data HuntOptions {
  plan: Plan,
  shrink_work: Work = 100_000_000,  // about how many frames to play while shrinking
  out: cli.File?,                   // save the reproduction here, in place of printing it
}

type Work = Int where it >= 0

HuntOptions is cli.Cli { out as "-o --out" }

fn print_template() -> u8 {
  print(layout_file.template())
  exit.clean
}

fn run_hunt(layout_source: cli.File, options: HuntOptions) -> u8 {
  // What's handed to the reports is true of the layout that was read. Their words are only tested.
  claim before report.clean_hunt(asked, _, blamed) {
    was_read(blamed)
      and asked == options.plan
      and every number in 1..=asked.matches { asked.is_clean(blamed, number) }
  }

  claim before report.failed_hunt(asked, number, desync, blamed) {
    was_read(blamed)
      and asked == options.plan
      and 1 <= number <= asked.matches
      and compare.is_verdict(blamed, asked.match_at(number), desync)
      and every earlier in 1..number { asked.is_clean(blamed, earlier) }
  }

  claim before report.reproduction(shrunk, original_size) {
    last read_layout returned loaded
      and compare.is_verdict(loaded.layout, shrunk.frames, shrunk.desync)
      and original_size == options.plan.frames
      and 1 <= shrunk.frames.size <= original_size
      and timeline.forces_a_rewind(shrunk.frames)
      and any report.failed_hunt(_, _, desync, _) returned _ { desync.field == shrunk.desync.field }
  }

  // By the time that a desync is told, there's been a try at saving a match that fails in that way.
  claim before report.failed_hunt(_, _, desync, blamed) {
    if options.out is some(file) {
      any out_file.save_unshrunk(path, saved) returned _ {
        identical(path, file.path()) and compare.is_verdict(blamed, saved, desync)
      }
    }
  }

  // Any match that's formatted after that is the reproduction.
  claim before match_file.format(written) {
    not report.failed_hunt called
      or any report.reproduction(shrunk, _) returned _ { written == shrunk.frames }
  }

  // --out gets those two and nothing else, and only once it's known not to be the layout.
  claim never uses out_file.write except [out_file.save_unshrunk, out_file.save]
  claim before out_file.save_unshrunk(path, _) {
    not out_file.save_unshrunk called
      and not report.failed_hunt called
      and out_file.was_checked(path)
  }

  claim before out_file.save(path, text) {
    last match_file.format(written) returned formatted
      and text == formatted
      and (any report.reproduction(shrunk, _) returned _ { written == shrunk.frames })
      and out_file.was_checked(path)
  }

  claim before hunt.search(_, _) { options.out is none or out_file.check returned _ }

  // Whatever else fails, a desync is never found without a try at saving it to --out.
  claim after hunt.search(_, _) returned searched {
    if searched.desync is not none and options.out is some(file) {
      out_file.save(file.path(), _) called
    }
  }

  claim if succeeds and result != exit.clean and options.out is not none {
    out_file.save returned _
  }

  claim if succeeds {
    last hunt.search returned searched
      and result == if print failed _ { exit.output_lost } else { exit.code_for(searched.desync) }
  }

  layout = read_layout(layout_source).layout
  if options.out is some(file) { out_file.check(file, layout_source) }
  out = options.out?.path()

  plan = options.plan

  // The speed goes to standard error, so that the report itself is the same on every run.
  started = Clock.monotonic()
  outcome = hunt.search(layout, plan)
  io.print_error(report.speed(outcome.effort, Clock.monotonic() - started))

  found = outcome.desync else {
    print(report.clean_hunt(plan, outcome.effort, layout))
    return exit.clean
  }

  failing = plan.match_at(outcome.matches_played)
  if out is some(path) { out_file.save_unshrunk(path, failing) }

  // Losing the report mustn't stop the shrinking, since --out is owed the reproduction.
  var is_printed = try_print(report.failed_hunt(plan, outcome.matches_played, found, layout))
  if not is_printed and out is none { return exit.output_lost }

  short = shrink.shrink(layout, failing, found, options.shrink_work)
  proof compare.fails_only_with_a_rewind(layout, short.frames, short.desync)
  summary = report.reproduction(short, plan.frames)
  inputs = match_file.format(short.frames)
  if out is some(path) {
    is_printed = is_printed and try_print(summary)
    out_file.save(path, inputs)
  } else {
    print("{summary}\n{inputs}")
  }

  if is_printed { exit.desync } else { exit.output_lost }
}

fn run() -> u8 {
  command = cli.read<Command>("desync", prints_help: false) catch error {
    if error.reason is not :help { return cli.report(error) }
    for line in error.help { print("{line}\n") }
    return exit.clean
  }

  match command {
    :layout => print_template()
    :hunt(layout, options) => run_hunt(layout, options)
    :fit(layout, options) => fit_command.run(layout, options)
    :replay(layout, inputs) => replay_command.run(layout, inputs)
  }
}

fn main() -> u8 {
  claim never panics except [hunt.total, shrink.as_cost]
  claim if last run_hunt returned code { result == code }
  claim if last fit_command.run returned code { result == code }
  claim if last replay_command.run returned code { result == code }

  run() catch failure { exit.complain(failure) }
}
