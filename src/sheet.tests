import time

const header = "Room | Jan 2027 | Feb 2027 | Mar 2027 | Apr 2027\n"

fn verdict_on(page: Str, room: Str, date: Str) -> Verdict {
  unfolded = Sheet.read(page)
  found = unfolded.find_room(room) else panic("no such room")
  offers.decide(found.offers, (time.Date.parse(date) else panic("not a date")).day_number())
}

fn shown(verdict: Verdict) -> Text {
  match verdict.rate {
    :priced(amount) => amount.text().without_trailing_zeros()
    :unpriced(problem) => problem.name
  }
}

// Returns a line for each room, with its rate at the start of each of the header's four months.
fn unfolded_rows(body: Str) -> List<Text> {
  page = header + body
  Sheet.read(page).rooms.map(room => {
    ["01", "02", "03", "04"]
      .map(month => shown(verdict_on(page, room.name, "2027-{month}-01")))
      .join(" ")
  })
}

fn sources(body: Str, room: Str, date: Str) -> List<Text> {
  verdict_on(header + body, room, date).sources.map(source => "{source.line}: {source.place}")
}

test "a ditto repeats the cell above, however it's typed" {
  ditto = each("\"", "''", "\u{3003}", "”", "„", "do.", "-do-", "Ditto")
  expect unfolded_rows("A | 1 | 2 | 3 | 4\nB | {ditto} | 5 | 6 | {ditto}") == ["1 2 3 4", "1 5 6 4"]
}

test "a run of dittos leads back to the printed number" {
  body = """
    A | 1 | closed | 3O | 4
    B | " | "      | "  | 5
    --+---+--------+----+--
    C | " | "      | "  | "
    """
  expect unfolded_rows(body)[2] == "1 not_offered unclear 5"
  expect sources(body, "C", "2027-01-01") == ["2: A / Jan 2027, by 2 dittos"]
  expect sources(body, "C", "2027-04-01") == ["3: B / Apr 2027, by ditto"]
}

test "a blank isn't a ditto, and a ditto can't reach past one" {
  body = """
    A | 1 | " | 0 | 4
    B |   | " | " | -
    C | " | 2 |   | "
    """
  expect unfolded_rows(body)
    == ["1 unclear 0 4", "blank unclear 0 not_offered", "unclear 2 blank not_offered"]
}
