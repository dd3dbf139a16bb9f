// award FILE [--steps N] [--seed N] [--csv]
//
// Reads a tender, and prints the orders and what each policy adds to their cost.
import cli
import io
import system
import ./awards
import ./exports
import ./plans
import ./reports
import ./tenders

// Splits a year's purchases among suppliers. Exits with 1 if the award leaves a need uncovered, a
// contract short or a critical part without a second source.
data Options {
  file: cli.FileOrDash,               // the needs and quotes, in JSON, or - for standard input
  steps: Size = plans.default_steps,  // try at most N changes in all
  seed: u64 = 0,                      // another seed searches differently
  csv: Bool,                          // print the orders as CSV, and any gaps to standard error
}

Options is cli.Cli { file as "FILE" }

fn report_error(exit_code: u8, message: Str) -> u8 {
  // `unquoted_line` escapes every other character that's unsafe to print.
  line = system.unquoted_line(message.replace("\t", `\x09`))
  io.report(exit_code, "award: {line}")
}

fn main() -> u8 {
  // The exit code says whether the orders give the buyer all that she asked for.
  claim every plans.make(tender, _, _) returned plan {
    result == 3 or result == (if awards.serves_every_part(tender, plan.award) { 0 } else { 1 })
  }

  // An award that falls short never leaves as CSV without its gaps, unless output was lost.
  claim after exports.csv(tender, plan) returned _ {
    result == 3
      or plan.award.is_complete()
      or Stderr.write(reports.gaps_section(tender, plan.award).bytes) returned :done
  }

  options = cli.read<Options>("award") catch e { return cli.report(e) }
  tender = tenders.from_json(io.reader_or_stdin(options.file.path()).read_all()) catch e {
    return report_error(2, "{e}")
  }

  plan = plans.make(tender, options.steps, options.seed)
  output = if options.csv { exports.csv(tender, plan) } else { reports.text(tender, plan) }
  io.write_stdout(output) catch e { return report_error(3, "the output is incomplete: {e}") }
  if plan.award.is_complete() { return 0 }

  // The CSV has no place for the gaps, and the buyer still has to be told of them.
  if options.csv and Stderr.write(reports.gaps_section(tender, plan.award)) is not :done {
    return report_error(3, "the output is incomplete: the award's gaps couldn't be written")
  }

  1
}
