// Reads a sheet for the tests, and shows what it comes to.
import time
import ./offers { Verdict }
import ./sheet { Sheet }

pub const header = "Room | Jan 2027 | Feb 2027 | Mar 2027 | Apr 2027\n"

pub fn verdict_on(page: Str, room: Str, date: Str) -> Verdict {
  unfolded = Sheet.read(page)
  found = unfolded.find_room(room) else panic("no such room")
  offers.decide(found.offers, (time.Date.parse(date) else panic("not a date")).day_number())
}

pub fn shown(verdict: Verdict) -> Text {
  match verdict.rate {
    :priced(amount) => amount.text().without_trailing_zeros()
    :unpriced(problem) => problem.name
  }
}

// Returns a line for each room, with its rate at the start of each of the header's four months.
pub fn unfolded_rows(body: Str) -> List<Text> {
  page = header + body
  Sheet.read(page).rooms.map(room => {
    ["01", "02", "03", "04"]
      .map(month => shown(verdict_on(page, room.name, "2027-{month}-01")))
      .join(" ")
  })
}

pub fn sources(body: Str, room: Str, date: Str) -> List<Text> {
  verdict_on(header + body, room, date).sources.map(source => "{source.line}: {source.place}")
}

// Returns the rate before a marked February, on its first night and on its twentieth.
pub fn rates_around(footnote: Str) -> List<Text> {
  page = "{header}A | 1 | 2* | 3 | 4\n* {footnote}"
  ["01-31", "02-01", "02-20"].map(day => shown(verdict_on(page, "A", "2027-{day}")))
}

pub fn warned_lines(unfolded: Sheet) -> List<Int> { unfolded.warnings.map(warning => warning.line) }

// Returns all that a sheet comes to, or else why it's refused.
pub fn outcome_of(page: Str) -> Text {
  unfolded = Sheet.read(page) catch fault { return "refused: {fault}" }
  runs = unfolded.rooms.flat_map(room => room.periods().map(period => {
    cited = period.verdict.sources.map(source => (source.line, source.place))
    "{room.name} {period.span} {period.verdict.rate} {cited} {room.remarks}"
  }))

  "{unfolded.title} {unfolded.currency else ""} {unfolded.warnings} {runs}"
}

pub type OneToThree = Int where 1 <= it <= 3

pub type Letter = u8 where 'a' <= it <= 'z'
