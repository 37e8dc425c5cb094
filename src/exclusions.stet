// Notices the words with which a heading leaves dates out of its season. All of a heading's dates
// are taken to be in the season, so such a heading gets the sheet refused.
//
// The words count in two kinds of text:
// - A *line* of the heading has its own dates, as "Winter (closed Nov)" does. In a column that
//   offers no room, it's right to take those for the season, so the lines there aren't checked.
// - A *lead* is the season's name, or a row's label. Its dates come after it, as those of "All year
//   except" do. It's checked in every column.
import ./dates
import ./page { Fault }
import ./words { after_phrase, words_of }

// Where the words have to stand to count.
type InLine = nowhere | before_dates | before_dates_or_last
type InLead = nowhere | last | anywhere

// "Stop sale" is read as "closed". A name may end with that, as "Pool closed" does.
table Exclusion | words: Str   | in_line: InLine       | in_lead: InLead {
  apart_from    | "apart from" | :before_dates_or_last | :nowhere
  closed        | "closed"     | :before_dates         | :nowhere
  excluding     | "excluding"  | :before_dates         | :last
  denial        | "not"        | :before_dates         | :last
  but           | "but"        | :nowhere              | :last
  excl          | "excl"       | :nowhere              | :last
  outside       | "outside"    | :nowhere              | :last
  exception     | "except"     | :nowhere              | :anywhere
}

pub fn check_line(text: Str, line: Int) {
  if Exclusion.all.any(exclusion => exclusion.is_in_line(text)) { fail refusal(text, line) }
}

// `words` are those of the lead that count.
pub fn check_lead(lead: Str, words: [Text], line: Int) {
  if Exclusion.all.any(exclusion => exclusion.is_in_lead(words)) { fail refusal(lead, line) }
}

fn Exclusion.is_in_line(self, text: Str) -> Bool {
  match @in_line {
    :nowhere => false
    :before_dates => @is_before_dates(text)
    :before_dates_or_last =>
      @is_before_dates(text) or " {words_of(text).join(" ")}".ends_with(" {@words}")
  }
}

fn Exclusion.is_before_dates(self, text: Str) -> Bool {
  after_phrase(text, @words) is some(rest)
    and (dates.mentions_date(rest) or dates.mentions_numeric_date(rest))
}

fn Exclusion.is_in_lead(self, words: [Text]) -> Bool {
  match @in_lead {
    :nowhere => false
    :last => words.last() == @words
    :anywhere => words.has(@words)
  }
}

fn refusal(text: Str, line: Int) -> Fault {
  Fault { line, message: "can't read \"{text}\": list the dates that are in the season" }
}
