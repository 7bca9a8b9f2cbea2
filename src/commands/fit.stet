// `desync fit`, which gives each field of a layout the width that a hunt needs.
import cli
import ../fit { Fit, Policy, Spare }
import ../hunt { Plan }
import ../layout_file
import ../needs { Needs }
import ../report
import ../state { Field }
import ./console { print, try_print }
import ./exit { Failure }
import ./input_files { LayoutFile, read_layout, was_read }
import ./out_file

pub data FitOptions {
  plan: Plan,
  spare: Spare = 0,         // how many bits to allow above each field's need
  trim: Bool,               // also narrow the fields that have more than that
  keep: List<cli.AnyText>,  // keep this field's width, unless it's below its need
  out: cli.File?,           // save the fitted layout here
}

FitOptions is cli.Cli { keep as "--keep FIELD", out as "-o --out" }

spec fn FitOptions.ask_for(self, policy: Policy) -> Bool {
  policy.spare == @spare and policy.trim == @trim and are_labels_of(@keep, policy.kept)
}

spec fn are_labels_of(labels: [cli.AnyText], fields: [Field]) -> Bool {
  labels.size == fields.size
    and every at, label in labels { Field.labeled(label.text()) == fields[at] }
}

pub fn run(layout_source: cli.File, options: FitOptions) -> u8 {
  // What's fitted is the layout that was read, in the way that was asked for.
  claim before Fit.new(given, found, policy) {
    was_read(given) and found.plan == options.plan and options.ask_for(policy)
  }

  // The report is given that fit.
  claim before report.fit(asked, given, shown) {
    any Fit.new(source, found, _) returned made {
      shown == made and given == source and asked == found.plan
    }
  }

  // --out gets the text that was read with the changes that were reported, and is never the layout.
  claim before layout_file.with_widths(own_text, widths) {
    last read_layout returned loaded
      and own_text == loaded.text
      and any report.fit(_, _, shown) returned _ { widths == shown.new_widths() }
  }

  claim before out_file.save(path, saved) {
    last layout_file.with_widths returned edited and saved == edited and out_file.was_checked(path)
  }

  // A bad --out is refused before any match is played, and without --out nothing is saved.
  claim before Needs.new(_) { options.out is none or out_file.check returned _ }
  claim if options.out is none { out_file.save never called }

  // Whatever else fails, a layout is never fitted without a try at saving it to --out.
  claim after Fit.new(_, _, _) returned _ {
    if options.out is some(file) { out_file.save(file.path(), _) called }
  }

  // The exit code says whether a field was short, unless the report was lost.
  claim if succeeds {
    last Fit.new returned made
      and result
        == if print failed _ {
          exit.output_lost
        } else if made.was_short {
          exit.short
        } else {
          exit.clean
        }
  }

  kept = fields_to_keep(options.keep)
  LayoutFile { layout: original, text } = read_layout(layout_source)
  if options.out is some(file) { out_file.check(file, layout_source) }
  out = options.out?.path()

  FitOptions { plan, spare, trim, .. } = options
  fitted = Fit(original, Needs(plan), Policy { spare, trim, kept })

  // Losing the report mustn't stop the save, or --out would be left with an earlier layout.
  is_printed = try_print(report.fit(plan, original, fitted))
  if out is some(path) {
    out_file.save(path, layout_file.with_widths(text, fitted.new_widths()))
  }

  if not is_printed { return exit.output_lost }
  if fitted.was_short { exit.short } else { exit.clean }
}

// The names are looked up here, since cli's own errors leave out an option's value.
fn fields_to_keep(labels: [cli.AnyText]) -> List<Field> {
  claim succeeds == every label in labels { Field.labeled(label.text()) is not none }
  claim if succeeds { are_labels_of(labels, result) }

  labels.map(label => {
    Field.labeled(label.text())
      else fail Failure.bad_input("--keep: there's no field called {label.text()}")
  })
}
