// award FILE [--steps N] [--seed N]
//
// Reads a tender, and prints the orders and what each policy adds to their cost.
import cli
import io
import system
import ./awards
import ./plans
import ./reports
import ./tenders

// Splits a year's purchases among suppliers. Exits with 1 if the award leaves a need uncovered, a
// contract short or a critical part without a second source.
data Options {
  file: cli.FileOrDash,               // the needs and quotes, in JSON, or - for standard input
  steps: Size = plans.default_steps,  // try at most N changes in all
  seed: u64 = 0,                      // another seed searches differently
}

Options is cli.Cli { file as "FILE" }

fn report_error(exit_code: u8, message: Str) -> u8 {
  // `unquoted_line` escapes every other character that's unsafe to print.
  line = system.unquoted_line(message.replace("\t", `\x09`))
  io.report(exit_code, "award: {line}")
}

fn main() -> u8 {
  // The exit code says whether the orders give the buyer all that she asked for.
  claim every plans.make(tender, _, _) returned plan {
    result == 3 or result == (if awards.serves_every_part(tender, plan.award) { 0 } else { 1 })
  }

  options = cli.read<Options>("award") catch e { return cli.report(e) }
  tender = tenders.from_json(io.reader_or_stdin(options.file.path()).read_all()) catch e {
    return report_error(2, "{e}")
  }

  plan = plans.make(tender, options.steps, options.seed)
  io.write_stdout(reports.text(tender, plan)) catch e {
    return report_error(3, "the output is incomplete: {e}")
  }

  if plan.award.is_complete() { 0 } else { 1 }
}
