import server/scenarios { CommandResult, run_command }
import ./main { with_tool }
import ./readings { sources, unfolded_rows }

test "a ditto repeats the cell above, however it's typed" {
  ditto = each("\"", "''", "\u{3003}", "”", "„", "do.", "-do-", "Ditto")
  expect unfolded_rows("A | 1 | 2 | 3 | 4\nB | {ditto} | 5 | 6 | {ditto}") == ["1 2 3 4", "1 5 6 4"]
}

test "a run of dittos leads back to the printed number" {
  body = """
    A | 1 | closed | 3O | 4
    B | " | "      | "  | 5
    --+---+--------+----+--
    C | " | "      | "  | "
    """
  expect unfolded_rows(body)[2] == "1 not_offered unclear 5"
  expect sources(body, "C", "2027-01-01") == ["2: A / Jan 2027, by 2 dittos"]
  expect sources(body, "C", "2027-04-01") == ["3: B / Apr 2027, by ditto"]
}

test "a blank isn't a ditto, and a ditto can't reach past one" {
  body = """
    A | 1 | " | 0 | 4
    B |   | " | " | -
    C | " | 2 |   | "
    """
  expect unfolded_rows(body)
    == ["1 unclear 0 4", "blank unclear 0 not_offered", "unclear 2 blank not_offered"]
}

test "an arrow by itself carries a price into its own cell" {
  (right, left) = each(("->", "<-"), ("----->", "<-----"), ("→", "←"), ("──>", "<──"))
  expect unfolded_rows("A | 1 | {right} | {left} | 4") == ["1 1 4 4"]
  expect unfolded_rows("A | 1 | {right} | {right} | ") == ["1 1 1 blank"]
}

test "an arrow beside a price carries it one cell, and no further" {
  body = """
    A | 1 --> |           |      | <-- 4
    B |       | <-- 2 --> |      |
    C | 1-->  | 2         | 3,-  | 4 -->
    D | 1     | 2         | " -> |
    """
  expect unfolded_rows(body) == ["1 1 4 4", "2 2 2 blank", "1 2 3 4", "1 2 3 3"]
  expect sources(body, "D", "2027-04-01") == ["4: C / Mar 2027, by ditto then arrow"]
}

test "dashes are a long arrow only if they lead to a head" {
  body = """
    A | 1 ---|------|------|---->
    B | <----|------|--- 3 |
    C | 1    | ---  | ---  | 4
    D | 1    | --   | -->  | 4
    """
  expect unfolded_rows(body)
    == ["1 1 1 1", "3 3 3 blank", "1 not_offered not_offered 4", "1 not_offered not_offered 4"]
}

test "three dashes make a shaft, two may trail a price, and a shaft keeps its brace" {
  body = """
    A | 1    | ---   | --> | 4
    B | 1 -- | ----> | 3   | 4
    C | 1    | } --- | --> | 4
    D | 2    | }     | 3   | 4
    """
  expect unfolded_rows(body) == ["1 1 1 4", "1 1 3 4", "1 1 1 4", "2 1 3 4"]
}

test "marks that bring different prices to one cell conflict" {
  body = """
    A | 1 --> |     | <-- 3 | 4
    B | 5     | <-> | 5     | 6
    C | 7 --> | "   | 8 --> | "
    D | 9     | --> | 1     | "
    """
  expect unfolded_rows(body)
    == ["1 conflict 3 4", "5 5 5 6", "7 conflict 8 conflict", "9 9 1 conflict"]
  expect sources(body, "A", "2027-02-01")
    == ["2: A / Jan 2027, by arrow", "2: A / Mar 2027, by arrow"]
}

test "an arrow counts even if its head is in a cell that has an entry" {
  body = """
    A | 1     | 2     | 3     | 4
    B | 5     | --> " | " <-- | 6
    C | 7     | ----- | --> 8 | 9
    D | 1 <-- | ----- | ----- | 2
    """
  expect unfolded_rows(body) == ["1 2 3 4", "5 conflict conflict 6", "7 7 8 9", "1 2 2 2"]
}

test "an arrow with no price behind it prices nothing" {
  expect unfolded_rows("A | --> | <-- | --> | <--") == ["unclear unclear unclear unclear"]
  expect unfolded_rows("A | | --> | 3 | <--") == ["blank unclear 3 unclear"]
  expect unfolded_rows("A | <1 | -2 | 3> | 4-") == ["unclear unclear unclear unclear"]
}

test "an arrow and a brace carry their prices, and the blank between them gets none"
    with scenarios {
  page = """
    Hotel Lago 2027, net rates in EUR
    Room type   Low       High
                Apr-Jun   Jul-Aug
    -----------------------------
    Single      70 --------->
    Double      95
    Junior   }
    Suite    }  180       320
    """
  stdout = """
    Hotel Lago 2027, net rates in EUR

    Room    First night  Last night  Rate EUR  Source
    Single  2027-04-01   2027-06-30     70.00  70 on line 5 (Single / Low)
    Single  2027-07-01   2027-08-31     70.00  70 on line 5 (Single / Low, by arrow)
    Double  2027-04-01   2027-06-30     95.00  95 on line 6 (Double / Low)
    Double  2027-07-01   2027-08-31     BLANK  no price on line 6 (Double / High)
    Junior  2027-04-01   2027-06-30    180.00  180 on line 8 (Suite / Low, by brace)
    Junior  2027-07-01   2027-08-31    320.00  320 on line 8 (Suite / High, by brace)
    Suite   2027-04-01   2027-06-30    180.00  180 on line 8 (Suite / Low)
    Suite   2027-07-01   2027-08-31    320.00  320 on line 8 (Suite / High)

    """
  with_tool(() => {
    expect run_command("rates -", input: page) == CommandResult { exit_code: 1, stdout }
  })
}
