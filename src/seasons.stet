// Reads the seasons from the table's header.
import unicode
import ./dates { When }
import ./layout { Fault, Row }
import ./nights { Nights }
import ./terms { Terms }

pub data Season { name: Text, nights: Nights }

pub fn read(header: [Row], terms: Terms) -> List<Season> {
  var seasons = List<Season>()
  for column in 0..header[0].cells.size {
    seasons.push(read_season(heading_lines(header, column), header[0].line, terms))
  }

  seasons
}

// Returns the lines of one heading, with a range that was split over two lines joined up again.
fn heading_lines(header: [Row], column: Int) -> List<Text> {
  var lines = List<Text>()
  for row in header {
    text = row.cells[column]
    if text.is_empty() { continue }
    if edit lines.last() is some(previous) {
      if row.label.trim_suffix(":").equals_no_case_ascii("to") {
        previous.add(" - {text}")
        continue
      }

      if ["-", "–", ",", "&", " to"].any(
        link => previous.ends_with(link) or text.starts_with(link)
      ) {
        previous.add(" {text}")
        continue
      }
    }

    lines.push(text)
  }

  lines
}

fn read_season(lines: [Text], line: Int, terms: Terms) -> Season {
  if lines.is_empty() { fail Fault { line, message: "a column has no heading" } }
  (name, period) = split_heading(lines)
  if period.is_empty() {
    fail Fault { line, message: "the season \"{name}\" has no dates" }
  }

  when = When.read(period) else fail Fault { line, message: "can't read the dates \"{period}\"" }
  if not when.has_dates() {
    fail Fault { line, message: "the season \"{period}\" has no dates" }
  }

  if when.needs_year() and terms.start is none {
    message = "\"{period}\" has no year: add a line such as \"Year: 2027\" above the table"
    fail Fault { line, message }
  }

  covered = when.nights(terms.start)
    else fail Fault { line, message: "\"{period}\" runs backwards, or isn't in the calendar" }
  if covered.is_empty() { fail Fault { line, message: "\"{period}\" has no nights" } }
  if terms.end is some(end) and covered.spans.any(span => span.last > end.day_number()) {
    fail Fault { line, message: "\"{period}\" goes past {end}, when the sheet ends" }
  }

  Season { name: if name.is_empty() { period } else { name }, nights: covered }
}

// Returns a heading's name and its dates. The name is either a line of its own, such as
// "Season 1" or "May Day", or the words before the dates.
fn split_heading(lines: [Text]) -> (Text, Text) {
  is_dated = dates.mentions_date(lines[0]) and lines[0].bytes.any(b => b.is_digit())
  if lines.size > 1 and not is_dated {
    below = without_brackets(lines[1..].join(", "))
    is_weekdays = When.read(lines[0]) is some(when) and not when.has_dates()
    return (lines[0], if is_weekdays { "{lines[0]} in {below}" } else { below })
  }

  words = unicode.words(lines[0])
  at = words.find_where(word => dates.mentions_date(word) or word.bytes.any(b => b.is_digit()))
    else words.size
  name = words[..at].join(" ")
  period = ([words[at..].join(" ")] + lines[1..]).join(", ")
  (name.trim_suffix(":"), without_brackets(period))
}

fn without_brackets(text: Str) -> Text { text.replace("(", "").replace(")", "") }
