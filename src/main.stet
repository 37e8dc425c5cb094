import cli
import io
import system
import time
import ./export
import ./nights { Night }
import ./offers { Rate }
import ./page { Fault }
import ./report
import ./sheet { Sheet }
import ./stay { CostTooLarge, TotalTooLarge }

// Turns the ditto marks, braces, arrows and footnotes of a typed hotel price sheet into explicit
// nightly rates, each with its source.
data Options {
  csv: Bool,    // write CSV in place of a table
  terms: Bool,  // read the footnotes' supplements and minimum stays
  command: Command,
}

type Command =
  | rates(sheet: cli.FileOrDash)          // list every room's rates
  | stay(sheet: cli.FileOrDash, Booking)  // price a stay, night by night

data Booking {
  room: Text,         // the room type, as the sheet names it
  arrive: time.Date,  // the first night, as in 2027-07-12
  depart: time.Date,  // the morning on which the guest leaves
} where arrive < depart, "--depart has to be after --arrive"

Options is cli.Cli { command as "COMMAND" }

Booking is cli.Cli {
  room as "--room NAME", arrive as "--arrive DATE", depart as "--depart DATE"
}

type NoSuchRoom { name: Text, choices: List<Text> }

table Outcome | exit_code: u8 {
  settled     | 0
  needs_query | 1
  refused     | 2
  output_lost | 3
}

data Answer { text: Text, outcome: Outcome }

fn read_sheet(file: cli.FileOrDash, reads_terms: Bool) -> Sheet {
  bytes = io.reader_or_stdin(file.path()).read_all()
  page = bytes.utf8() else {
    line = bytes.split('\n').list().find_where(text => text.utf8() is none)
      else panic("a line is invalid")
    fail Fault { line: line + 1, message: "this isn't UTF-8 text" }
  }

  unfolded = Sheet.read(page, reads_terms)
  for warning in unfolded.warnings { complain("line {warning.line}: {warning.message}") }
  unfolded
}

spec fn is_fault(rate: Rate) -> Bool { rate is :unpriced(:conflict | :blank | :unclear) }

// What README.md promises of exit code 0, for each command.
spec fn are_rates_settled(unfolded: Sheet) -> Bool {
  unfolded.warnings.is_empty() and every room in unfolded.rooms {
    every night: Night {
      not (room.is_reached(night) and is_fault(room.verdict(night).rate))
    }
  }
}

spec fn is_stay_settled(unfolded: Sheet, booking: Booking) -> Bool {
  unfolded.warnings.is_empty()
    and unfolded.find_room(booking.room) is some(room)
    and every night in booking.arrive.day_number()..booking.depart.day_number() {
      stay.can_be_sold(
        room.verdict(night),
        booking.depart.day_number() - booking.arrive.day_number(),
      )
    }
}

spec fn is_settled(command: Command, unfolded: Sheet) -> Bool {
  match command {
    :rates(_) => are_rates_settled(unfolded)
    :stay(_, booking) => is_stay_settled(unfolded, booking)
  }
}

fn list_rates(unfolded: Sheet, as_csv: Bool) -> Answer {
  claim if succeeds {
    result.outcome == if are_rates_settled(unfolded) { :settled } else { :needs_query }
  }

  lines = report.rate_lines(unfolded)
  has_gaps =
    lines.any(line => line.period.verdict.rate is :unpriced(problem) and problem.needs_query)
  prove every line in lines { line.room.agrees_with(line.period) }
  prove every line in lines {
    line.period.verdict == line.room.verdict(line.period.span.first)
  }

  prove every room in unfolded.rooms {
    every night: Night {
      if room.is_reached(night) {
        any line in lines { line.period.verdict == room.verdict(night) }
      }
    }
  }

  text = if as_csv { export.rates(unfolded, lines) } else { report.rates_table(unfolded, lines) }
  Answer { text, outcome: outcome(unfolded, has_gaps) }
}

fn price_stay(unfolded: Sheet, booking: Booking, as_csv: Bool) -> Answer {
  claim if succeeds {
    result.outcome == if is_stay_settled(unfolded, booking) { :settled } else { :needs_query }
  }

  room = unfolded.find_room(booking.room)
    else fail NoSuchRoom { name: booking.room, choices: unfolded.rooms.map(other => other.name) }
  quote = stay.quote(room, booking.arrive.day_number(), booking.depart.day_number())
  text = if as_csv {
    export.stay(unfolded, room, quote)
  } else {
    report.stay_table(unfolded, room, quote)
  }

  if quote.shortfall is some(short) {
    length = quote.verdicts.size
    complain(
      "line {short.line}: the minimum stay is {short.minimum} nights, and this stay has {length}"
    )
  }

  Answer { text, outcome: outcome(unfolded, quote.total is none) }
}

fn outcome(unfolded: Sheet, has_gaps: Bool) -> Outcome {
  if has_gaps or not unfolded.warnings.is_empty() { :needs_query } else { :settled }
}

fn run(options: Options) -> Answer {
  match options.command {
    :rates(file) => list_rates(read_sheet(file, options.terms), options.csv)
    :stay(file, booking) => price_stay(read_sheet(file, options.terms), booking, options.csv)
  }
}

fn complain(message: Str) { _ = io.report(0, "unfold: {system.unquoted_line(message)}") }

fn main() -> u8 {
  // A run that gives a warning never ends with 0.
  claim if result == 0 { complain never called }

  // A run ends with 0 only if it has read a sheet and all is settled, and with 1 only if it isn't.
  claim cli.read<Options> called
  claim after cli.read<Options>(_, _, _, _, _) returned options {
    if result <= 1 {
      any Sheet.read(_, reads_terms) returned unfolded {
        reads_terms == options.terms and (result == 0) == is_settled(options.command, unfolded)
      }
    }
  }

  options = cli.read<Options>("unfold") catch e { return cli.report(e) }
  answer = run(options) catch e {
    complain(match e {
      Fault(fault) => "line {fault.line}: {fault.message}"
      NoSuchRoom(room) => "there's no room \"{room.name}\", only {room.choices.join(", ")}"
      TotalTooLarge(_) => "the total is too large to work out"
      CostTooLarge(_) => "a night's cost is too large to work out"
      io.Error(reason) => "{reason}"
    })

    return Outcome.refused.exit_code
  }

  io.with_stdout(add => add(answer.text)) catch e {
    complain("the output is incomplete: {e}")
    return Outcome.output_lost.exit_code
  }

  answer.outcome.exit_code
}
