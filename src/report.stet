// Writes the results as tables for people.
import unicode
import ./dates
import ./nights { date_of }
import ./offers { Rate, Source, Term, Verdict }
import ./rooms { Period, Room }
import ./sheet { Sheet }
import ./stay { Quote }

pub data RateLine { room: read Room, period: Period }

pub fn rate_lines(unfolded: Sheet) -> List<RateLine> {
  // The runs are in the rooms' order, and none comes twice.
  claim result.map(line => line.period) == unfolded.rooms.flat_map(room => room.periods())

  // Each line is a run of its own room's, and no room's run is left out.
  claim every line in result {
    any room in unfolded.rooms {
      identical(room, line.room) and room.periods().has(line.period)
    }
  }

  claim every room in unfolded.rooms {
    every period in room.periods() {
      any line in result { identical(line.room, room) and line.period == period }
    }
  }

  unfolded.rooms.flat_map(room => room.periods().map(period => RateLine { room, period }))
}

pub fn rates_table(unfolded: Sheet, lines: [RateLine]) -> Text {
  var rows: List<List<Text>> = [headings(unfolded, ["Room", "First night", "Last night"])]
  for line in lines {
    Period { span, verdict } = line.period
    rows.push(
      row(unfolded, [line.room.name, "{date_of(span.first)}", "{date_of(span.last)}"], verdict)
    )
  }

  title(unfolded) + aligned(rows, label_count: 3) + remarks(unfolded.rooms)
}

// Both tables have some columns of labels, then the figures, and then the source.
fn headings(unfolded: Sheet, take cells: List<Text>) -> List<Text> {
  cells.push(rate_heading(unfolded))
  if unfolded.reads_terms { cells.extend(["Supplement", "Cost", "Min stay"]) }
  cells.push("Source")
  cells
}

fn row(unfolded: Sheet, take cells: List<Text>, verdict: Verdict) -> List<Text> {
  terms = term_cells(unfolded, verdict)
  cells.reserve(terms.size + 2)
  cells.push(rate_text(verdict.rate))
  cells.append(terms)
  cells.push(explain(verdict))
  cells
}

fn aligned(rows: [List<Text>], label_count: Size) -> Text {
  figure_count = rows[0].size - label_count - 1
  unicode.format_table(
    rows,
    List.filled(label_count, unicode.Align.left) + List.filled(figure_count, unicode.Align.right),
  )
}

// Returns a night's supplement, cost and minimum stay, if terms were asked for.
pub fn term_cells(unfolded: Sheet, verdict: Verdict) -> List<Text> {
  if not unfolded.reads_terms { return [] }
  cost = stay.cost_of(verdict) else return ["", "", ""]
  var supplement = "", minimum = ""
  for term in verdict.terms {
    match term.demand {
      :supplement(figure) => supplement = figure.amount.text()
      :minimum(length) => minimum = "{length}"
    }
  }

  [supplement, cost.text(), minimum]
}

// The title is repeated because it can change what a rate means, as "per person" does.
fn title(unfolded: Sheet) -> Text {
  if unfolded.title.is_empty() { "" } else { paragraph(unfolded.title) + "\n" }
}

fn remarks(rooms: [Room]) -> Text {
  lines = rooms.flat_map(room => room.remarks.map(remark => "{room.name} / {remark}"))
  if lines.is_empty() { "" } else { "\n" + paragraph(lines) }
}

// A table of one column keeps the sheet's control characters away from the terminal.
fn paragraph(lines: [Text]) -> Text {
  unicode.format_table(lines.map(line => [unicode.words(line).join(" ")]), [])
}

fn rate_heading(unfolded: Sheet) -> Text {
  if unfolded.currency is some(currency) { "Rate {currency}" } else { "Rate" }
}

fn rate_text(rate: Rate) -> Text {
  match rate {
    :priced(amount) => amount.text()
    :unpriced(problem) => if problem.needs_query {
      problem.label.upper_ascii()
    } else {
      problem.label
    }
  }
}

pub fn explain(verdict: Verdict) -> Text {
  (link, term_link) = if verdict.rate is :priced(_) {
    ("; also ", "; and ")
  } else {
    ("; against ", "; against ")
  }

  var text = verdict.sources.map(source => cite(source)).join(link)
  for term in verdict.terms { text.add("{term_link}{cite_term(term)}") }
  text
}

fn cite(source: Source) -> Text {
  said: Str = match source.content {
    :price(figure) => figure.printed
    :withheld(words) | :unclear(words) => words
    :blank => "no price"
  }

  "{said} on line {source.line} ({source.place})"
}

fn cite_term(term: Term) -> Text {
  said: Text = match term.demand {
    :supplement(figure) => "+{figure.printed}"
    :minimum(length) => "minimum {length}"
  }

  "{said} on line {term.line} ({term.place})"
}

pub fn stay_table(unfolded: Sheet, room: Room, quote: Quote) -> Text {
  var rows: List<List<Text>> = [headings(unfolded, ["Night"])]
  for offset, verdict in quote.verdicts {
    date = date_of(quote.arrival + offset)
    weekday = dates.weekday_names[date.weekday() - 1][..3]
    rows.push(row(unfolded, ["{weekday} {date}"], verdict))
  }

  var summary = "{quote.verdicts.size.with_noun("night", "nights")} in {room.name}"
  unpriced = quote.verdicts.count(verdict => verdict.rate is :unpriced(_))
  if unpriced > 0 {
    summary.add(", with {unpriced} left unpriced")
  } else if quote.shortfall is some(short) {
    summary.add(", under the minimum of {short.minimum}")
  }

  total: Text = if quote.total is some(sum) { sum.text() } else { "none" }
  rows.push(
    if unfolded.reads_terms {
      ["Total", "", "", total, "", summary]
    } else {
      ["Total", total, summary]
    }
  )

  title(unfolded) + aligned(rows, label_count: 1) + remarks([room])
}
