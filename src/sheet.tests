import time

const header = "Room | Jan 2027 | Feb 2027 | Mar 2027 | Apr 2027\n"

fn verdict_on(page: Str, room: Str, date: Str) -> Verdict {
  unfolded = Sheet.read(page)
  found = unfolded.find_room(room) else panic("no such room")
  offers.decide(found.offers, (time.Date.parse(date) else panic("not a date")).day_number())
}

fn shown(verdict: Verdict) -> Text {
  match verdict.rate {
    :priced(amount) => amount.text().without_trailing_zeros()
    :unpriced(problem) => problem.name
  }
}

// Returns a line for each room, with its rate at the start of each of the header's four months.
fn unfolded_rows(body: Str) -> List<Text> {
  page = header + body
  Sheet.read(page).rooms.map(room => {
    ["01", "02", "03", "04"]
      .map(month => shown(verdict_on(page, room.name, "2027-{month}-01")))
      .join(" ")
  })
}

fn sources(body: Str, room: Str, date: Str) -> List<Text> {
  verdict_on(header + body, room, date).sources.map(source => "{source.line}: {source.place}")
}

test "a ditto repeats the cell above, however it's typed" {
  ditto = each("\"", "''", "\u{3003}", "”", "„", "do.", "-do-", "Ditto")
  expect unfolded_rows("A | 1 | 2 | 3 | 4\nB | {ditto} | 5 | 6 | {ditto}") == ["1 2 3 4", "1 5 6 4"]
}

test "a run of dittos leads back to the printed number" {
  body = """
    A | 1 | closed | 3O | 4
    B | " | "      | "  | 5
    --+---+--------+----+--
    C | " | "      | "  | "
    """
  expect unfolded_rows(body)[2] == "1 not_offered unclear 5"
  expect sources(body, "C", "2027-01-01") == ["2: A / Jan 2027, by 2 dittos"]
  expect sources(body, "C", "2027-04-01") == ["3: B / Apr 2027, by ditto"]
}

test "a blank isn't a ditto, and a ditto can't reach past one" {
  body = """
    A | 1 | " | 0 | 4
    B |   | " | " | -
    C | " | 2 |   | "
    """
  expect unfolded_rows(body)
    == ["1 unclear 0 4", "blank unclear 0 not_offered", "unclear 2 blank not_offered"]
}

test "an arrow by itself carries a price into its own cell" {
  (right, left) = each(("->", "<-"), ("----->", "<-----"), ("→", "←"), ("──>", "<──"))
  expect unfolded_rows("A | 1 | {right} | {left} | 4") == ["1 1 4 4"]
  expect unfolded_rows("A | 1 | {right} | {right} | ") == ["1 1 1 blank"]
}

test "an arrow beside a price carries it one cell, and no further" {
  body = """
    A | 1 --> |           |      | <-- 4
    B |       | <-- 2 --> |      |
    C | 1-->  | 2         | 3,-  | 4 -->
    D | 1     | 2         | " -> |
    """
  expect unfolded_rows(body) == ["1 1 4 4", "2 2 2 blank", "1 2 3 4", "1 2 3 3"]
  expect sources(body, "D", "2027-04-01") == ["4: C / Mar 2027, by ditto then arrow"]
}

test "dashes are a long arrow only if they lead to a head" {
  body = """
    A | 1 ---|------|------|---->
    B | <----|------|--- 3 |
    C | 1    | ---  | ---  | 4
    D | 1    | --   | -->  | 4
    """
  expect unfolded_rows(body)
    == ["1 1 1 1", "3 3 3 blank", "1 not_offered not_offered 4", "1 not_offered not_offered 4"]
}

test "marks that bring different prices to one cell conflict" {
  body = """
    A | 1 --> |     | <-- 3 | 4
    B | 5     | <-> | 5     | 6
    C | 7 --> | "   | 8 --> | "
    D | 9     | --> | 1     | "
    """
  expect unfolded_rows(body)
    == ["1 conflict 3 4", "5 5 5 6", "7 conflict 8 conflict", "9 9 1 conflict"]
  expect sources(body, "A", "2027-02-01")
    == ["2: A / Jan 2027, by arrow", "2: A / Mar 2027, by arrow"]
}

test "an arrow with no price behind it prices nothing" {
  expect unfolded_rows("A | --> | <-- | --> | <--") == ["unclear unclear unclear unclear"]
  expect unfolded_rows("A | | --> | 3 | <--") == ["blank unclear 3 unclear"]
  expect unfolded_rows("A | <1 | -2 | 3> | 4-") == ["unclear unclear unclear unclear"]
}

test "a brace gives its price to the rows that it covers, and to no others" {
  body = """
    A | } 1 | }   |     | 4 \{
    B | }   | } 2 | }   |   \{
    C | }   | }   | } 3 |
    D |     | "   | }   | }
    """
  expect unfolded_rows(body) == ["1 2 blank 4", "1 2 3 4", "1 2 3 blank", "blank 2 3 unclear"]
  expect sources(body, "D", "2027-02-01") == ["3: B / Feb 2027, by brace then ditto"]
}

test "braces that touch are told apart by hooks or a rule, or else they conflict" {
  body = """
    A | ⎫ 1 | }   | } 5 | } 7
    B | ⎭   | } 3 | }   | }
    C | ⎫   | }   | }   | }
    D | ⎭ 2 | } 4 | } 5 | }
    --+-----+-----+-----+----
    E | 1   | 1   | } 6 | }
    """
  expect unfolded_rows(body) == ["1 3 5 7", "1 3 5 7", "2 conflict 5 7", "2 4 5 7", "1 1 6 unclear"]
}

test "a brace's price can stand on a line between its rooms" {
  body = """
    A | }   | 2 | 3 | 4
      | } 1 |   |   |
    B | }   | " |   | 5
    """
  expect unfolded_rows(body) == ["1 2 3 4", "1 2 blank 5"]
  expect sources(body, "B", "2027-01-01") == ["3: Jan 2027, by brace"]
}

test "a brace beside the names covers every season" {
  body = """
    A   | 1 | 2   | 3 | 4
    B } |   |     |   | 8
    C } | 5 | --> | " |
    D } |   |     |   | 9
    E   |   |     |   |
    """
  expect unfolded_rows(body)
    == ["1 2 3 4", "5 5 3 8", "5 5 3 conflict", "5 5 3 9", "blank blank blank blank"]
}

test "a brace and an arrow that disagree leave just that cell unpriced" {
  body = """
    A | 1 --> | }   | 3 | } 4
    B | 1     | } 2 | 3 | } -->
    C | 1     | }   | 3 | }
    """
  expect unfolded_rows(body) == ["1 conflict 3 4", "1 2 3 conflict", "1 2 3 4"]
}
