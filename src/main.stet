// desync: finds the field that a snapshot layout saves wrongly, by rewinding and replaying a game.
must only panic explicitly

import cli
import io
import ./commands/console { print, try_print }
import ./commands/exit { Failure }
import ./commands/input_files { LayoutFile, read_layout, read_match, was_read }
import ./commands/out_file
import ./compare
import ./fit { Fit, Policy, Spare }
import ./hunt { Plan }
import ./layout { Layout }
import ./layout_file
import ./match_file
import ./needs { Needs }
import ./report
import ./shrink
import ./state { Field }
import ./timeline

// No file is written unless it was just found not to be the one that the report goes to.
claim never uses files except [files.read, io.save_or_print]

claim before io.save_or_print(out, _) {
  if out is some(path) { last io.is_same_file(path, out_file.stdout()) returned false }
}

// Finds the field that a snapshot layout saves wrongly, by rewinding and replaying a game.
type Command =
  | layout                               // print a layout that saves everything, for you to edit
  | hunt(layout: cli.File, HuntOptions)  // check a layout on many made-up matches
  | fit(layout: cli.File, FitOptions)    // give each field the width that a hunt needs
  // check a layout on one match, such as a reproduction
  | replay(layout: cli.File, inputs: cli.File)

Command is cli.Cli

data HuntOptions {
  plan: Plan,
  shrink_work: Work = 100_000_000,  // about how many frames to play while shrinking
  out: cli.File?,                   // save the reproduction here, in place of printing it
}

type Work = Int where it >= 0

HuntOptions is cli.Cli { out as "-o --out" }

data FitOptions {
  plan: Plan,
  spare: Spare = 0,         // how many bits to allow above each field's need
  trim: Bool,               // also narrow the fields that have more than that
  keep: List<cli.AnyText>,  // keep this field's width, unless it's below its need
  out: cli.File?,           // save the fitted layout here
}

FitOptions is cli.Cli { keep as "--keep FIELD", out as "-o --out" }

spec fn FitOptions.ask_for(self, policy: Policy) -> Bool {
  policy.spare == @spare and policy.trim == @trim and are_labels_of(@keep, policy.kept)
}

spec fn are_labels_of(labels: [cli.AnyText], fields: [Field]) -> Bool {
  labels.size == fields.size
    and every at, label in labels { Field.labeled(label.text()) == fields[at] }
}

fn print_template() -> u8 {
  print(layout_file.template())
  exit.clean
}

fn run_hunt(layout_source: cli.File, options: HuntOptions) -> u8 {
  // What's handed to the reports is true of the layout that was read. Their words are only tested.
  claim before report.clean_hunt(asked, _, blamed) {
    was_read(blamed)
      and asked == options.plan
      and every number in 1..=asked.matches { asked.is_clean(blamed, number) }
  }

  claim before report.failed_hunt(asked, number, desync, blamed) {
    was_read(blamed)
      and asked == options.plan
      and 1 <= number <= asked.matches
      and compare.is_verdict(blamed, asked.match_at(number), desync)
      and every earlier in 1..number { asked.is_clean(blamed, earlier) }
  }

  claim before report.reproduction(shrunk, original_size) {
    last read_layout returned loaded
      and compare.is_verdict(loaded.layout, shrunk.frames, shrunk.desync)
      and original_size == options.plan.frames
      and 1 <= shrunk.frames.size <= original_size
      and timeline.forces_a_rewind(shrunk.frames)
      and any report.failed_hunt(_, _, desync, _) returned _ { desync.field == shrunk.desync.field }
  }

  // By the time that a desync is told, there's been a try at saving a match that fails in that way.
  claim before report.failed_hunt(_, _, desync, blamed) {
    if options.out is some(file) {
      any out_file.save_unshrunk(path, saved) returned _ {
        identical(path, file.path()) and compare.is_verdict(blamed, saved, desync)
      }
    }
  }

  // Any match that's formatted after that is the reproduction.
  claim before match_file.format(written) {
    not report.failed_hunt called
      or any report.reproduction(shrunk, _) returned _ { written == shrunk.frames }
  }

  // --out gets those two and nothing else, and only once it's known not to be the layout.
  claim never uses out_file.write except [out_file.save_unshrunk, out_file.save]
  claim before out_file.save_unshrunk(path, _) {
    not out_file.save_unshrunk called
      and not report.failed_hunt called
      and out_file.was_checked(path)
  }

  claim before out_file.save(path, text) {
    last match_file.format(written) returned formatted
      and text == formatted
      and (any report.reproduction(shrunk, _) returned _ { written == shrunk.frames })
      and out_file.was_checked(path)
  }

  claim before hunt.search(_, _) { options.out is none or out_file.check returned _ }

  // Whatever else fails, a desync is never found without a try at saving it to --out.
  claim after hunt.search(_, _) returned searched {
    if searched.desync is not none and options.out is some(file) {
      out_file.save(file.path(), _) called
    }
  }

  claim if succeeds and result != exit.clean and options.out is not none {
    out_file.save returned _
  }

  claim if succeeds {
    last hunt.search returned searched
      and result == if print failed _ { exit.output_lost } else { exit.code_for(searched.desync) }
  }

  layout = read_layout(layout_source).layout
  if options.out is some(file) { out_file.check(file, layout_source) }
  out = options.out?.path()

  plan = options.plan

  // The speed goes to standard error, so that the report itself is the same on every run.
  started = Clock.monotonic()
  outcome = hunt.search(layout, plan)
  io.print_error(report.speed(outcome.effort, Clock.monotonic() - started))

  found = outcome.desync else {
    print(report.clean_hunt(plan, outcome.effort, layout))
    return exit.clean
  }

  failing = plan.match_at(outcome.matches_played)
  if out is some(path) { out_file.save_unshrunk(path, failing) }

  // Losing the report mustn't stop the shrinking, since --out is owed the reproduction.
  var is_printed = try_print(report.failed_hunt(plan, outcome.matches_played, found, layout))
  if not is_printed and out is none { return exit.output_lost }

  short = shrink.shrink(layout, failing, found, options.shrink_work)
  proof compare.fails_only_with_a_rewind(layout, short.frames, short.desync)
  summary = report.reproduction(short, plan.frames)
  inputs = match_file.format(short.frames)
  if out is some(path) {
    is_printed = is_printed and try_print(summary)
    out_file.save(path, inputs)
  } else {
    print("{summary}\n{inputs}")
  }

  if is_printed { exit.desync } else { exit.output_lost }
}

// The names are looked up here, since cli's own errors leave out an option's value.
fn fields_to_keep(labels: [cli.AnyText]) -> List<Field> {
  claim succeeds == every label in labels { Field.labeled(label.text()) is not none }
  claim if succeeds { are_labels_of(labels, result) }

  labels.map(label => {
    Field.labeled(label.text())
      else fail Failure.bad_input("--keep: there's no field called {label.text()}")
  })
}

fn run_fit(layout_source: cli.File, options: FitOptions) -> u8 {
  // What's fitted is the layout that was read, in the way that was asked for.
  claim before Fit.new(given, found, policy) {
    was_read(given) and found.plan == options.plan and options.ask_for(policy)
  }

  claim before report.fit(asked, given, shown) {
    any Fit.new(source, found, _) returned made {
      shown == made and given == source and asked == found.plan
    }
  }

  // --out gets the text that was read with the changes that were reported, and is never the layout.
  claim before layout_file.with_widths(own_text, widths) {
    last read_layout returned loaded
      and own_text == loaded.text
      and any report.fit(_, _, shown) returned _ { widths == shown.new_widths() }
  }

  claim before out_file.save(path, saved) {
    last layout_file.with_widths returned edited and saved == edited and out_file.was_checked(path)
  }

  claim before Needs.new(_) { options.out is none or out_file.check returned _ }
  claim if options.out is none { out_file.save never called }

  // Whatever else fails, a layout is never fitted without a try at saving it to --out.
  claim after Fit.new(_, _, _) returned _ {
    if options.out is some(file) { out_file.save(file.path(), _) called }
  }

  claim if succeeds {
    last Fit.new returned made
      and result
        == if print failed _ {
          exit.output_lost
        } else if made.was_short {
          exit.short
        } else {
          exit.clean
        }
  }

  kept = fields_to_keep(options.keep)
  LayoutFile { layout: original, text } = read_layout(layout_source)
  if options.out is some(file) { out_file.check(file, layout_source) }
  out = options.out?.path()

  FitOptions { plan, spare, trim, .. } = options
  fitted = Fit(original, Needs(plan), Policy { spare, trim, kept })

  // Losing the report mustn't stop the save, or --out would be left with an earlier layout.
  is_printed = try_print(report.fit(plan, original, fitted))
  if out is some(path) {
    out_file.save(path, layout_file.with_widths(text, fitted.new_widths()))
  }

  if not is_printed { return exit.output_lost }
  if fitted.was_short { exit.short } else { exit.clean }
}

fn run_replay(layout_source: cli.File, inputs: cli.File) -> u8 {
  claim before report.clean_replay(frame_count, _, blamed) {
    was_read(blamed)
      and last read_match returned played
      and frame_count == played.size
      and compare.is_verdict(blamed, played, none)
  }

  claim before report.desync(desync, blamed) {
    was_read(blamed)
      and last read_match returned played
      and compare.is_verdict(blamed, played, desync)
  }

  claim if succeeds {
    last compare.check returned checked and result == exit.code_for(checked.desync)
  }

  // A match that forces no rewind shows nothing about a layout, so it never gets a report or
  // passes.
  claim before print(_) {
    last read_match returned played and timeline.forces_a_rewind(played)
  }

  claim if succeeds {
    last read_match returned played and timeline.forces_a_rewind(played)
  }

  layout = read_layout(layout_source).layout
  frames = read_match(inputs)
  verdict = compare.check(layout, frames)
  found = verdict.desync else {
    print(report.clean_replay(frames.size, verdict.effort, layout))
    return exit.clean
  }

  print(report.desync(found, layout))
  exit.desync
}

fn run() -> u8 {
  command = cli.read<Command>("desync", prints_help: false) catch error {
    if error.reason is not :help { return cli.report(error) }
    for line in error.help { print("{line}\n") }
    return exit.clean
  }

  match command {
    :layout => print_template()
    :hunt(layout, options) => run_hunt(layout, options)
    :fit(layout, options) => run_fit(layout, options)
    :replay(layout, inputs) => run_replay(layout, inputs)
  }
}

fn main() -> u8 {
  claim never panics except [hunt.total, shrink.as_cost]
  claim if last run_hunt returned code { result == code }
  claim if last run_fit returned code { result == code }
  claim if last run_replay returned code { result == code }

  run() catch failure { exit.complain(failure) }
}
