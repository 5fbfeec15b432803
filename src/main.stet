// checkouts FILE
//
// Reads a study of checkout designs, and prints which variants to test, how to split the traffic
// among them, and how precisely each effect could be measured.
import cli
import io
import system
import ./effects { TooManyEffects, max_effects }
import ./plan { Refusal, Request, Visitors }
import ./report { Percent }
import ./selection { Effort, StartCount, VariantCount }
import ./sheet
import ./study_file { Mistake }

// Picks the checkout variants that an experiment should test.
data Options {
  file: cli.FileOrDash,  // the choices, forbidden combinations and interactions, or - for stdin
  variants: VariantCount = 30,  // how many variants to test, including the current checkout
  visitors: Visitors = 100_000,  // how many visitors the whole experiment will get
  conversion: Percent = 3.0,  // the percentage of those visitors who buy today
  starts: StartCount?,  // how many random starts to search from, which is otherwise set by size
  seed: Int = 1,  // another seed gives other starts
  sheet: Bool,  // print the plan as CSV, to fill in with the experiment's results
}

Options is cli.Cli {
  file as "FILE"
  conversion as "--conversion PERCENT"
}

// `warning` is for standard error.
type Answer { output: Text, warning: Text? = none }

fn answer(text: Str, options: Options) -> Answer {
  study = study_file.parse(text)
  requested = effects.requested(study)
  effort = Effort { starts: options.starts, seed: options.seed }
  request = Request { variants: options.variants, visitors: options.visitors, effort }
  planned = plan.make(study, requested, request)
  if not options.sheet {
    return Answer { output: report.write(study, requested, planned, options.conversion) }
  }

  Answer { output: sheet.write(study, planned), warning: report.warning(study, requested, planned) }
}

fn complain(exit_code: u8, message: Str) -> u8 {
  io.report(exit_code, "checkouts: {system.unquoted_line(message)}")
}

fn main() -> u8 {
  options = cli.read<Options>("checkouts") catch e { return cli.report(e) }
  bytes = io.reader_or_stdin(options.file.path()).read_all() catch e { return complain(2, "{e}") }
  text = bytes.utf8() else return complain(1, "the study isn't UTF-8 text")
  Answer { output, warning } = answer(text, options) catch e {
    return complain(1, match e {
      Mistake(mistake) => mistake.describe()
      TooManyEffects(excess) =>
        "the study has {excess.count} effects, and the limit is {max_effects}"
      Refusal(refusal) => refusal.describe()
    })
  }

  if warning is some(lines) { io.print_error(lines.trim_end()) }
  io.with_stdout(add => add(output)) catch e { return complain(3, "the report is incomplete: {e}") }
  0
}
