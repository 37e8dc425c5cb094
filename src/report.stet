// Writes the results as tables for people.
import unicode
import ./dates
import ./nights { date_of }
import ./offers { Rate, Source, Verdict }
import ./sheet { Period, Room, Sheet }
import ./stay { Quote }

pub data RateLine { room: read Room, period: Period }

pub fn rate_lines(unfolded: Sheet) -> List<RateLine> {
  // The runs are in the rooms' order, and none comes twice.
  claim result.map(line => line.period) == unfolded.rooms.flat_map(room => room.periods())

  // Each line is a run of its own room's, and no room's run is left out.
  claim every line in result {
    any room in unfolded.rooms {
      identical(room, line.room) and room.periods().has(line.period)
    }
  }

  claim every room in unfolded.rooms {
    every period in room.periods() {
      any line in result { identical(line.room, room) and line.period == period }
    }
  }

  unfolded.rooms.flat_map(room => room.periods().map(period => RateLine { room, period }))
}

pub fn rates_table(unfolded: Sheet, lines: [RateLine]) -> Text {
  var rows: List<List<Text>> = [
    ["Room", "First night", "Last night", rate_heading(unfolded), "Source"],
  ]
  for line in lines {
    Period { span, verdict } = line.period
    rows.push([
      line.room.name,
      "{date_of(span.first)}",
      "{date_of(span.last)}",
      rate_text(verdict.rate),
      explain(verdict),
    ])
  }

  title(unfolded)
    + unicode.format_table(rows, [:left, :left, :left, :right])
    + remarks(unfolded.rooms)
}

// The title is repeated because it can change what a rate means, as "per person" does.
fn title(unfolded: Sheet) -> Text {
  if unfolded.title.is_empty() { "" } else { paragraph(unfolded.title) + "\n" }
}

fn remarks(rooms: [Room]) -> Text {
  lines = rooms.flat_map(room => room.remarks.map(remark => "{room.name} / {remark}"))
  if lines.is_empty() { "" } else { "\n" + paragraph(lines) }
}

// A table of one column keeps the sheet's control characters away from the terminal.
fn paragraph(lines: [Text]) -> Text {
  unicode.format_table(lines.map(line => [unicode.words(line).join(" ")]), [])
}

fn rate_heading(unfolded: Sheet) -> Text {
  if unfolded.currency is some(currency) { "Rate {currency}" } else { "Rate" }
}

fn rate_text(rate: Rate) -> Text {
  match rate {
    :priced(amount) => amount.text()
    :unpriced(problem) => if problem.needs_query {
      problem.label.upper_ascii()
    } else {
      problem.label
    }
  }
}

pub fn explain(verdict: Verdict) -> Text {
  link = if verdict.rate is :priced(_) { "; also " } else { "; against " }
  verdict.sources.map(source => cite(source)).join(link)
}

fn cite(source: Source) -> Text {
  said: Str = match source.content {
    :price(figure) => figure.printed
    :withheld(words) | :unclear(words) => words
    :blank => "no price"
  }

  "{said} on line {source.line} ({source.place})"
}

pub fn stay_table(unfolded: Sheet, room: Room, quote: Quote) -> Text {
  var rows: List<List<Text>> = [["Night", rate_heading(unfolded), "Source"]]
  for offset, verdict in quote.verdicts {
    date = date_of(quote.arrival + offset)
    weekday = dates.weekday_names[date.weekday() - 1][..3]
    rows.push(["{weekday} {date}", rate_text(verdict.rate), explain(verdict)])
  }

  length = "{quote.verdicts.size.with_noun("night", "nights")} in {room.name}"
  unpriced = quote.verdicts.count(verdict => verdict.rate is :unpriced(_))
  rows.push(match quote.total {
    some(total) => ["Total", total.text(), length]
    none => ["Total", "none", "{length}, with {unpriced} left unpriced"]
  })

  title(unfolded) + unicode.format_table(rows, [:left, :right]) + remarks([room])
}
