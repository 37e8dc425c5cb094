import cli
import io
import system
import ./layout { Fault }
import ./report
import ./sheet { Sheet }

// Turns the ditto marks, braces, arrows and footnotes of a typed hotel price sheet into explicit
// nightly rates, each with its source.
type Command =
  | rates(sheet: cli.FileOrDash)  // list every room's rates

Command is cli.Cli

table Outcome | exit_code: u8 {
  settled     | 0
  needs_query | 1
  refused     | 2
  output_lost | 3
}

data Answer { text: Text, outcome: Outcome }

fn read_sheet(file: cli.FileOrDash) -> Sheet {
  bytes = io.reader_or_stdin(file.path()).read_all()
  page = bytes.utf8() else {
    line = bytes.split('\n').list().find_where(text => text.utf8() is none)
      else panic("a line is invalid")
    fail Fault { line: line + 1, message: "this isn't UTF-8 text" }
  }

  unfolded = Sheet.read(page)
  for warning in unfolded.warnings { complain("line {warning.line}: {warning.message}") }
  unfolded
}

fn list_rates(unfolded: Sheet) -> Answer {
  lines = report.rate_lines(unfolded)
  is_open = not unfolded.warnings.is_empty()
    or lines.any(line => line.period.verdict.rate is :unpriced(problem) and problem.needs_query)
  Answer {
    text: report.rates_table(unfolded, lines),
    outcome: if is_open { :needs_query } else { :settled },
  }
}

fn run(command: Command) -> Answer {
  match command {
    :rates(file) => list_rates(read_sheet(file))
  }
}

fn complain(message: Str) { _ = io.report(0, "unfold: {system.unquoted_line(message)}") }

fn main() -> u8 {
  command = cli.read<Command>("unfold") catch e { return cli.report(e) }
  answer = run(command) catch e {
    complain(match e {
      Fault(fault) => "line {fault.line}: {fault.message}"
      io.Error(reason) => "{reason}"
    })

    return Outcome.refused.exit_code
  }

  io.with_stdout(add => add(answer.text)) catch e {
    complain("the output is incomplete: {e}")
    return Outcome.output_lost.exit_code
  }

  answer.outcome.exit_code
}
