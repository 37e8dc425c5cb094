import server/scenarios { CommandResult, run_command }
import ./figures { Money }
import ./main { with_tool }
import ./page { Fault }
import ./readings { OneToThree, header, shown, sources, unfolded_rows, verdict_on, warned_lines }
import ./sheet { Sheet }

test "a brace gives its price to the rows that it covers, and to no others" {
  body = """
    A | } 1 | }   |     | 4 \{
    B | }   | } 2 | }   |   \{
    C | }   | }   | } 3 |
    D |     | "   | }   | }
    """
  expect unfolded_rows(body) == ["1 2 blank 4", "1 2 3 4", "1 2 3 blank", "blank 2 3 unclear"]
  expect sources(body, "D", "2027-02-01") == ["3: B / Feb 2027, by brace then ditto"]
}

test "braces that touch are told apart by hooks or a rule, or else they conflict" {
  body = """
    A | ⎫ 1 | }   | } 5 | } 7
    B | ⎭   | } 3 | }   | }
    C | ⎫   | }   | }   | }
    D | ⎭ 2 | } 4 | } 5 | }
    --+-----+-----+-----+----
    E | 1   | 1   | } 6 | }
    """
  expect unfolded_rows(body) == ["1 3 5 7", "1 3 5 7", "2 conflict 5 7", "2 4 5 7", "1 1 6 unclear"]
}

test "a hooked brace gives a row all its prices, and a plain one just the nearest" {
  body = """
    A | ⎫ 1 | } 1 | ⎫   | ⎫ 1
    B | ⎬ 2 | } 2 | ⎬ 1 | ⎬ 1
    C | ⎭   | }   | ⎭ 2 | ⎭
    """
  expect unfolded_rows(body) == ["1 1 conflict 1", "2 2 1 1", "conflict 2 2 1"]
  expect sources(body, "C", "2027-01-01")
    == ["2: A / Jan 2027, by brace", "3: B / Jan 2027, by brace"]
}

test "a hooked brace prices a row with no entry only if all its prices agree" (
  first: OneToThree,
  more: List<OneToThree?>,
  shift: u8,
) {
  // A price may be typed in the brace, or be brought there by an arrow.
  is_brought = each(false, true)
  (top, middle, bottom) =
    each(("⎫", "⎬", "⎭"), ("⎧", "⎪", "⎩"), ("⎫", "}", "}"), ("}", "}", "⎭"), ("⎬", "⎬", "⎬"))
  is_beside_names = each(false, true)
  var prices: List<OneToThree?> = copy more.first_items(5)
  prices.push(none)
  prices.insert(Int(shift) % (prices.size + 1), first)

  var body = "", cited = List<Int>()
  for row, price in prices {
    piece = if row == 0 { top } else if row == prices.size - 1 { bottom } else { middle }
    entry: Text = if price is some(own) {
      if is_brought { "-->" } else { "{own}" }
    } else {
      ""
    }

    (by_name, in_cell) = if is_beside_names { (piece, "") } else { ("", piece) }
    body.add("R{row} {by_name} | {price else 9} | {in_cell} {entry} | 9 | 9\n")
    if price is not none { cited.push(row + 2) }
  }

  agreed = if prices.all(price => (price else first) == first) { "{first}" } else { "conflict" }
  for row, price in prices {
    verdict = verdict_on(header + body, "R{row}", "2027-02-01")
    if price is some(own) {
      expect shown(verdict) == "{own}"
    } else {
      expect shown(verdict) == agreed and verdict.sources.map(source => source.line) == cited
    }
  }
}

test "a brace's price can stand on a line between its rooms" {
  body = """
    A | }   | 2 | 3 | 4
      | } 1 |   |   |
    B | }   | " |   | 5
    """
  expect unfolded_rows(body) == ["1 2 3 4", "1 2 blank 5"]
  expect sources(body, "B", "2027-01-01") == ["3: Jan 2027, by brace"]
}

test "rows with no name can't hide a price, or a room that's there twice" {
  braced = "A | } | 2 | 3 | 4\n | } 1 | | |\nB | } | 2 | 3 | 4\n"
  expect unfolded_rows(braced + "\n" + braced.replace("A", "C").replace("B", "D")).size == 4
  expect Sheet.read(header + braced + "a | 1 | 2 | 3 | 4") fails Fault { line: 5, .. }
  expect Sheet.read(header + braced + " | | 9 | |") fails Fault { line: 5, .. }
}

test "a brace beside the names covers every season" {
  body = """
    A   | 1 | 2   | 3 | 4
    B } |   |     |   | 8
    C } | 5 | --> | " |
    D } |   |     |   | 9
    E   |   |     |   |
    """
  expect unfolded_rows(body)
    == ["1 2 3 4", "5 5 3 8", "5 5 3 conflict", "5 5 3 9", "blank blank blank blank"]
}

test "a brace and an arrow that disagree leave just that cell unpriced" {
  body = """
    A | 1 --> | }   | 3 | } 4
    B | 1     | } 2 | 3 | } -->
    C | 1     | }   | 3 | }
    """
  expect unfolded_rows(body) == ["1 conflict 3 4", "1 2 3 conflict", "1 2 3 4"]
}

type InBrace = piece | price | ditto

test "each price is offered to a room, or else its line is warned of" (
  drawn: List<(Bool, InBrace, Bool)>,
) {
  rows = drawn.first_items(6)
  var page = "Room | Jan 2027\nFirst | 2"
  for index, (has_name, typed, follows_rule) in rows {
    if follows_rule { page.add("\n---") }
    entry: Text = match typed {
      :piece => ""
      :price => "{page.lines().size + 1}"  // Each price is its own line's number.
      :ditto => "\""
    }

    page.add("\n{if has_name { "R{index}" } else { "" }} | } {entry}")
  }

  unfolded = Sheet.read(page)
  offered = unfolded.rooms.flat_map(room => room.offers).filter_map(offer => offer.source.amount())
  printed = page.lines()[1..].filter_map(line => line.words().last()?.to_int())
  expect warned_lines(unfolded)
    == printed.filter(price => not offered.has(Money.units(100 * price)))
}

test "a price on a line between rooms is warned of if it reaches no room" with scenarios {
  page = each("A | 100\n  | } 120\nB | \"", "A | } 100\n  | } 120\nB | } 100")
  with_tool(() => {
    ran = run_command("rates -", input: "Room | Jan 2027\n{page}")
    expect ran.exit_code == 1
    expect ran.stderr == "unfold: line 3: \"} 120\" reaches no room, so it sets no rate\n"
  })
}

test "a mark on a line between rooms is warned of if it reaches no room" with scenarios {
  (between, footnote) = each(
    ("A } |\n  }* | 100\nB } |", ""),
    ("A } |\n  }* | 100\nB } |", "C* | 70\n* 5 Jan: 150"),
    ("A | } 100\n  | }*\nB | }", ""),
    ("A | 100\n  | *\nB | 100", "C | 70*\n* Sea view"),
  )

  with_tool(() => {
    ran = run_command("rates -", input: "Room | Jan 2027\n{between}\n{footnote}")
    expect ran.exit_code == 1
    expect ran.stderr == "unfold: line 3: the mark * reaches no room, so it sets no rate\n"
  })
}

test "a mark on a brace's price reaches its rooms from the line between them" with scenarios {
  page = "Room | Jan 2027\nA | }\n  | } 100*\nB | }\n* 1-31 Jan: 150"
  with_tool(() => {
    ran = run_command("rates - --csv", input: page)
    expect ran.exit_code == 0 and ran.stderr == "" and ran.stdout.count(",priced,150.00,") == 2
  })
}

test "a brace's two prices and a footnote with no nights are both reported" with scenarios {
  page = """
    Rates 2027
    Room | Jul-Aug
    Single | ⎫ 100
    Double | ⎬ 120
    Twin | ⎭
    Suite | 200*

    * Sat in 14-16 Jul: 175
    """
  stdout = """
    Rates 2027

    Room    First night  Last night      Rate  Source
    Single  2027-07-01   2027-08-31    100.00  100 on line 3 (Single / Jul-Aug)
    Double  2027-07-01   2027-08-31    120.00  120 on line 4 (Double / Jul-Aug)
    Twin    2027-07-01   2027-08-31  CONFLICT  100 on line 3 (Single / Jul-Aug, by brace); against 120 on line 4 (Double / Jul-Aug, by brace)
    Suite   2027-07-01   2027-08-31    200.00  200 on line 6 (Suite / Jul-Aug)

    """
  stderr = "unfold: line 8: this names no nights, so it sets no rate: Sat in 14-16 Jul: 175\n"
  with_tool(() => {
    expect run_command("rates -", input: page) == CommandResult { exit_code: 1, stdout, stderr }
  })
}
