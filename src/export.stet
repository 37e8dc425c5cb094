// Writes the results as CSV, for a spreadsheet or a booking system.
import csv
import printf
import ./nights { Span, date_of }
import ./offers { Verdict }
import ./report { RateLine }
import ./rooms { Room }
import ./sheet { Sheet }
import ./stay { Quote }

const headings: List<Text> = [
  "room", "first_night", "last_night", "status", "rate", "currency", "source", "remarks",
]

const term_headings: List<Text> = ["supplement", "cost", "min_stay"]

pub fn rates(unfolded: Sheet, lines: [RateLine]) -> Text {
  var writer = new_writer(unfolded)
  for line in lines {
    writer.write_row(row(unfolded, line.room, line.period.span, line.period.verdict))
  }

  writer.take_text()
}

// There's a row for each night, and none for the total, so that the column can be added up.
pub fn stay(unfolded: Sheet, room: Room, quote: Quote) -> Text {
  var writer = new_writer(unfolded)
  for offset, verdict in quote.verdicts {
    night = quote.arrival + offset
    writer.write_row(row(unfolded, room, Span { first: night, last: night }, verdict))
  }

  writer.take_text()
}

// The hotel wrote some of the cells, so none may run as a formula.
fn new_writer(unfolded: Sheet) -> csv.Writer {
  var writer = csv.Writer.for_people(',', line_ending: :lf)
  writer.write_row(if unfolded.reads_terms { headings + term_headings } else { headings })
  writer
}

fn row(unfolded: Sheet, room: Room, span: Span, verdict: Verdict) -> List<Text> {
  (status, rate): (Text, Text) = match verdict.rate {
    :priced(amount) => ("priced", amount.text())
    :unpriced(problem) => (problem.name, "")
  }

  cells: List<Text> = [
    room.name,
    "{date_of(span.first)}",
    "{date_of(span.last)}",
    status,
    rate,
    unfolded.currency else "",
    report.explain(verdict),
    room.remarks.join("; "),
  ]

  cells.map(cell => printf.replace_control_chars(cell)) + report.term_cells(unfolded, verdict)
}
