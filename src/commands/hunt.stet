// `desync hunt`, which checks a layout on many made-up matches, and shrinks the first that fails.
import cli
import io
import ../compare { Desync }
import ../hunt { Outcome, Plan }
import ../layout { Layout }
import ../match_file
import ../report
import ../runs { Frame }
import ../shrink
import ../timeline
import ./console { print, try_print }
import ./exit
import ./input_files { read_layout, was_read }
import ./out_file

pub data HuntOptions {
  plan: Plan,
  shrink_work: Work = 100_000_000,  // about how many frames to play while shrinking
  out: cli.File?,                   // save the reproduction here, in place of printing it
}

type Work = Int where it >= 0

HuntOptions is cli.Cli { out as "-o --out" }

pub fn run(layout_source: cli.File, options: HuntOptions) -> u8 {
  // A pass is told only if the user's layout is clean in every match that was asked for.
  claim before report.clean_hunt(asked, _, passed) {
    was_read(passed)
      and asked == options.plan
      and every number in 1..=asked.matches { asked.is_clean(passed, number) }
  }

  // A desync is told with the first match and frame that differ, and a field that differs there.
  claim before report.failed_hunt(asked, number, desync, blamed) {
    was_read(blamed)
      and asked == options.plan
      and 1 <= number <= asked.matches
      and compare.is_verdict(blamed, asked.match_at(number), desync)
      and every earlier in 1..number { asked.is_clean(blamed, earlier) }
  }

  // A reproduction still fails, in the field that was told, and is no longer than its match.
  claim before report.reproduction(shrunk, original_size) {
    last read_layout returned loaded
      and compare.is_verdict(loaded.layout, shrunk.frames, shrunk.desync)
      and original_size == options.plan.frames
      and 1 <= shrunk.frames.size <= original_size
      and timeline.forces_a_rewind(shrunk.frames)
      and any report.failed_hunt(_, _, told, _) returned _ { told.field == shrunk.desync.field }
  }

  // A bad --out is refused before any match is played.
  claim before hunt.search(_, _) { options.out is none or out_file.check returned _ }

  // Telling of a desync and saving it are left to one call of `reproduce`, with the checked --out.
  claim never uses report.failed_hunt except [reproduce]
  claim never uses match_file.format except [reproduce]
  claim never uses out_file.write except [reproduce]
  claim before reproduce(out: path) {
    not reproduce called
      and identical(path, options.out?.path())
      and if path is some(given) { out_file.was_checked(given) }
  }

  // Whatever else fails, a desync is never found without a try at saving it to --out.
  claim after hunt.search(_, _) returned searched {
    if searched.desync is not none and options.out is some(file) {
      out_file.save(file.path(), _) called
    }
  }

  // If that try fails, so does the hunt.
  claim if succeeds and result != exit.clean and options.out is not none {
    out_file.save returned _
  }

  // The exit code says whether there was a desync, unless the report was lost.
  claim if succeeds {
    last hunt.search returned searched
      and result == if print failed _ { exit.output_lost } else { exit.code_for(searched.desync) }
  }

  layout = read_layout(layout_source).layout
  if options.out is some(file) { out_file.check(file, layout_source) }

  HuntOptions { plan, shrink_work, .. } = options
  outcome = timed_search(layout, plan)
  found = outcome.desync else {
    print(report.clean_hunt(plan, outcome.effort, layout))
    return exit.clean
  }

  reproduce(layout, plan, outcome.matches_played, found, shrink_work, options.out?.path())
}

// The speed goes to standard error, so that the report itself is the same on every run.
fn timed_search(layout: Layout, plan: Plan) -> Outcome {
  started = Clock.monotonic()
  outcome = hunt.search(layout, plan)
  io.print_error(report.speed(outcome.effort, Clock.monotonic() - started))
  outcome
}

// Tells of the desync in a match, shrinks that match, and prints or saves the reproduction.
fn reproduce(
  layout: Layout,
  plan: Plan,
  match_number: Int,
  found: Desync,
  work: Work,
  out: Path?,
) -> u8 {
  proved require compare.is_verdict(layout, plan.match_at(match_number), found)

  // By the time that a desync is told, there's been a try at saving a match that fails in that way.
  claim before report.failed_hunt(_, _, desync, blamed) {
    if out is some(given) {
      any out_file.save_unshrunk(path, saved) returned _ {
        identical(path, given) and compare.is_verdict(blamed, saved, desync)
      }
    }
  }

  // That's done only once, and never afterward.
  claim before out_file.save_unshrunk(path, _) {
    identical(out, path) and not out_file.save_unshrunk called and not report.failed_hunt called
  }

  // From then on, the only match that's printed or saved is the reproduction.
  claim before match_file.format(frames) {
    not report.failed_hunt called or is_reproduction(frames)
  }

  claim never uses out_file.write except [out_file.save_unshrunk, out_file.save]
  claim before out_file.save(path, text) {
    identical(out, path)
      and last match_file.format(frames) returned formatted
      and text == formatted
      and is_reproduction(frames)
  }

  failing = plan.match_at(match_number)
  if out is some(path) { out_file.save_unshrunk(path, failing) }

  // Losing the report mustn't stop the shrinking, since --out is owed the reproduction.
  var is_printed = try_print(report.failed_hunt(plan, match_number, found, layout))
  if not is_printed and out is none { return exit.output_lost }

  shrunk = shrink.shrink(layout, failing, found, work)
  proof compare.fails_only_with_a_rewind(layout, shrunk.frames, shrunk.desync)
  summary = report.reproduction(shrunk, plan.frames)
  inputs = match_file.format(shrunk.frames)
  if out is some(path) {
    is_printed = is_printed and try_print(summary)
    out_file.save(path, inputs)
  } else {
    print("{summary}\n{inputs}")
  }

  if is_printed { exit.desync } else { exit.output_lost }
}

// Whether these are the frames of the reproduction that the report was given.
spec fn is_reproduction(frames: [Frame]) -> Bool {
  any report.reproduction(shrunk, _) returned _ { frames == shrunk.frames }
}
