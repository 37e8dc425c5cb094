import server/scenarios { CommandResult, run_command }
import ./main { november_stay, refusal, warning, with_tool }
import ./nights { Nights }
import ./readings { OneToThree, outcome_of }
import ./sheet { Sheet }
import ./typing { Typing, small_table }

fn width_of(rows: Str) -> Int { rows.cut('/').0.count("|") + 1 }

type Headings = Int where 0 <= it < tables.size

const tables = [
  "Room|Apr-May|Jul-Oct/Twin|100|300",
  "Zimmer|Apr-May|Jul-Oct/Twin|100|300",
  "|Low|High/Room|Apr-May|Jul-Oct/Twin|100|300",
  "Season|Low|High/From|1 Apr|1 Jul/To|31 May|31 Oct/Twin|100|300",
  "|Apr-May|Jul-Oct/Twin|100|300",
  "Room|Jul/Twin|100/Suite|300",
  "Zimmer|Jul/Twin|100/Suite|300",
  "Season|High/From|1 Jul/To|31 Oct/Twin|100",
]

fn seasons_of(unfolded: Sheet) -> List<Nights> {
  unfolded.rooms[0].offers.filter(offer => offer.kind is :cell(_)).map(offer => offer.nights)
}

type Fact = Int where 0 <= it < facts.size

const facts = [
  ("Note:", "Hotel closed in November"),
  ("NOTE", "Pool open in November"),
  ("Valid:", "1 Apr 2027 - 30 Nov 2027"),
  ("Valid from", "1 Mar 2027"),
  ("Year", "2027"),
  ("Currency:", "EUR"),
  ("Basis:", "per person"),
  ("Hotel", "del Mar"),
  ("Contact", "Maria"),
  ("Phone:", "5550100"),
  ("Room service:", "from May"),
  ("Printed:", "5 Jan 2027"),
  ("Closed", "10-20 Jul"),
]

test "a label and one more cell above the headings are read as one cell" (
  drawn: List<(Fact, Bool)>,
  headings: Headings,
  has_empty_line: Bool,
) {
  typing = each(Typing.tabs, Typing.tabs_with_margin, Typing.bars, Typing.box)
  width = width_of(tables[headings])
  var split = "Rates 2027\n", joined = "Rates 2027\n"
  for (fact, is_in_next_cell) in drawn.first_items(4) {
    (label, words) = facts[fact]
    split.add(
      typing.rows(width, if is_in_next_cell { "{label}|{words}" } else { "{label}||{words}" })
    )
    joined.add("{label} {words}\n")
  }

  table = typing.rows(width, (if has_empty_line { "/" } else { "" }) + tables[headings])
  expect outcome_of(split + table) == outcome_of(joined + table)
}

type TitleLine = Int where 0 <= it < title_labels.size * title_cells.size

const title_labels = [
  "Note:", "Note", "Valid:", "Validity", "Offer", "Zq:", "Period:", "Date:", "Season:", "Rooms:",
]

const title_cells = [
  "Summer",
  "Pool open in November",
  "1-30 Nov",
  "1 Mar 2027 - 30 Nov 2027",
  "1 Mar 2027|30 Nov 2027",
]

test "a line of the title never gives a season more nights" (
  drawn: List<(TitleLine, Bool)>,
  headings: Headings,
) {
  typing = each(Typing.all)
  width = width_of(tables[headings])
  var title = "Rates 2027\n"
  for (line, has_empty_line) in drawn.first_items(each(1, 3)) {
    (label, cells) = (title_labels[line % title_labels.size], title_cells[line / title_labels.size])
    title.add(typing.rows(width, "{label}|{cells}" + (if has_empty_line { "/" } else { "" })))
  }

  table = typing.rows(width, tables[headings])
  titled = Sheet.read(title + table) catch _ { return }
  expect seasons_of(titled) == seasons_of(Sheet.read("Rates 2027\n{table}"))
}

test "a heading's own lines aren't taken for a title, though they have just one cell" {
  (rows, expected) = each(
    ("Season|Low|/Room|Apr|Jul/Twin|1|2", ["Low 30", "Jul 31"]),
    ("Nights||Fri-Sat/Room|Apr|Jul/Twin|1|2", ["Apr 30", "Fri-Sat 10"]),
    ("Nights:||Fri-Sat/Room|Apr|Jul/Twin|1|2", ["Apr 30", "Fri-Sat 10"]),
    ("From|1 Nov|/To|5 Nov|/Room|1-9 Apr|Jul/Twin|1|2", ["1 Nov - 5 Nov, 1-9 Apr 14", "Jul 31"]),
    ("From:|1 Jul/To:|9 Jul/Twin|1", ["1 Jul - 9 Jul 9"]),
    ("Room|High/Valid|Jul 2027/Also|Sep/Twin|1", ["High 61"]),
    ("Room (double)|Jul//|Sep/Twin|1", ["Jul, Sep 61"]),
    ("Valid:|Jul 2027/Twin|1/Suite|2", ["Jul 2027 31"]),
    ("Zimmer|High/|Jul/Twin|1", ["High 31"]),
  )
  typing = each(Typing.tabs, Typing.bars, Typing.box)
  unfolded = Sheet.read("Rates 2027\n" + typing.rows(width_of(rows), rows))
  expect unfolded.title == ["Rates 2027"]
  expect unfolded.rooms[0].offers.map(
    offer => "{offer.source.place.trim_prefix("Twin / ")} {offer.nights.size}"
  ) == expected.map(season => Text(season))
}

test "a line that may be either a title or a heading gets the sheet refused" {
  top = each(
    "Fair|1-5 Nov",
    "Tage:|Fri-Sat",
    "Period:|1-30 Nov",
    "Period|1 Apr - 30 Nov 2027",
    "Dates|1-30 Nov/",
    "Nights|Fri-Sat/Note:|Sea view",
    "Note:|Pool open in November|Spa open in December",
    "|Pool open in November|Spa open in December/",
  )
  page = each(Typing.tabs, Typing.bars).rows(3, "{top}/{tables[0]}")
  expect Sheet.read("Rates 2027\n{page}") fails Fault { line: 2, message }
    and message.contains("title or")
}

test "with spaces, a title's dates don't become seasons" {
  page = Typing.spaces.rows(2, "Season:|1 Mar 2027|30 Nov 2027/Room|Jul/Twin|100")
  expect Sheet.read("Rates 2027\n{page}") fails Fault { line: 2, .. }
}

test "a table of one season isn't taken for the title of another" {
  row = "{each("Twin", "Twin:", "Hotel room")}|{each("300", "€300*", "1.200", "closed")}"
  rows = "Events|24-26 Dec/{row}//{tables[each(0, 5)]}"
  page = each(Typing.tabs, Typing.bars).rows(2, rows)
  expect Sheet.read("Rates 2027\n{page}") fails Fault { .. }
}

test "each line of a heading is in its season, or else there's a warning" (
  heights: (OneToThree, OneToThree),
) {
  months = [["Jan", "Mar", "May"], ["Jul", "Sep", "Nov"]]
  (style, line_count) = (each(typing.Style.tabs, typing.Style.spaces), max(heights.0, heights.1))
  var page = "Rates 2027\n"
  for line in reverse 0..line_count {
    low = if line < heights.0 { "1-9 {months[0][line]}" } else { "" }
    high = if line < heights.1 { "1-9 {months[1][line]}" } else { "" }
    page.add(style.row([if line == 0 { "Room" } else { "" }, low, high], column_width: 12) + "\n")
  }

  unfolded = Sheet.read(page + style.row(["A", "1", "2"], column_width: 12))
  has_all =
    unfolded.rooms[0].offers.map(offer => offer.nights.size) == [9 * heights.0, 9 * heights.1]
  expect has_all == unfolded.warnings.is_empty()
}

test "dates just above the headings are warned of" with scenarios {
  page = each(
    "Rates 2027\n                  Fri-Sat\nRoom    Jan-Jun   Jul-Dec\nSingle  80        90",
    "Rates 2027\n\t\tFri-Sat\nRoom\tJan-Jun\tJul-Dec\nSingle\t80\t90",
  )
  with_tool(() => {
    ran = run_command(november_stay, input: page)
    expect ran.exit_code == 1
    expect ran.stderr == "unfold: line 2: this is read as a title, and not as a heading: Fri-Sat\n"
  })
}

test "a spreadsheet's title is read and printed without its tabs" with scenarios {
  page = "Hotel Sol\t\t\nRates 2027 in EUR\t\t\nHotel closed in July\t\t\n\t\t\n"
    + "Room\tJan-Jun\tJul-Dec\nSingle\t80\t90\n"
  stdout = """
    Hotel Sol
    Rates 2027 in EUR
    Hotel closed in July

    Room    First night  Last night  Rate EUR  Source
    Single  2027-01-01   2027-06-30     80.00  80 on line 6 (Single / Jan-Jun)
    Single  2027-07-01   2027-12-31     90.00  90 on line 6 (Single / Jul-Dec)

    """
  with_tool(() => {
    expect run_command("rates -", input: page)
      == CommandResult { exit_code: 1, stdout, stderr: warning(3, "Hotel closed in July") }
  })
}

test "a spreadsheet's labeled lines above the table are its title" with scenarios {
  page = "Rates 2027\t\t\nValid:\t1 Apr 2027 - 30 Nov 2027\t\nCurrency:\tEUR\t\n"
    + "Note:\tHotel closed in November\t\n\t\t\nRoom\tApr-May\tJul-Oct\nTwin\t100\t300\n"
  stdout = """
    Rates 2027
    Valid: 1 Apr 2027 - 30 Nov 2027
    Currency: EUR
    Note: Hotel closed in November

    Room  First night  Last night   Rate EUR  Source
    Twin  2027-04-01   2027-05-31     100.00  100 on line 7 (Twin / Apr-May)
    Twin  2027-06-01   2027-06-30  no season
    Twin  2027-07-01   2027-10-31     300.00  300 on line 7 (Twin / Jul-Oct)

    """
  with_tool(() => {
    expect run_command("rates -", input: page) == CommandResult {
      exit_code: 1,
      stdout,
      stderr: warning(4, "Note: Hotel closed in November"),
    }
  })
}

test "a spreadsheet's note doesn't sell the month that it closes" with scenarios {
  page = "Rates 2027\t\t\nNote:\tHotel closed in November\t\n\t\t\n"
    + "Room\tJan-Jun\tJul-Oct\nTwin\t100\t300\n"
  stdout = """
    Rates 2027
    Note: Hotel closed in November

    Night                Rate  Source
    Sun 2027-10-31     300.00  300 on line 5 (Twin / Jul-Oct)
    Mon 2027-11-01  no season
    Total                none  2 nights in Twin, with 1 left unpriced

    """
  with_tool(() => {
    expect run_command("stay - --room Twin --arrive 2027-10-31 --depart 2027-11-02", input: page)
      == CommandResult {
        exit_code: 1,
        stdout,
        stderr: warning(2, "Note: Hotel closed in November"),
      }
  })
}

test "a spreadsheet's unknown label with dates gets the sheet refused" with scenarios {
  page = "Rates 2027\t\t\nFestival\t1-30 Nov\t\nRoom\tJan-Jun\tJul-Oct\nTwin\t100\t300\n"
  with_tool(() => {
    expect run_command("rates -", input: page) == refusal(
      "line 2: can't tell whether this is a title or a heading: type a title in one cell"
    )
  })
}

type Title = Int where 0 <= it < title_lines.size
type Padding = Int where 0 <= it <= 3

const title_lines = [
  "",
  "Alba",
  "   Room rates",
  "\tHotel del Mar",
  "\tSummer 2027",
  "Currency: EUR",
  "\tAll in USD",
  "Valid from 1 Aug 2027",
  "\tClosed 1 Jul",
  "   Fri-Sat",
  "-----",
]

test "tabs after the lines above the table change nothing" (
  drawn: List<(Title, Padding)>,
  style: typing.Style,
) with scenarios {
  lines = [(Text("Rates 2027"), each(0, 2))]
    + drawn.first_items(3).map(((title, tabs)) => (Text(title_lines[title]), Int(tabs)))
  bare = lines.map(((text, _)) => "{text}\n").join("")
  padded = lines.map(((text, tabs)) => "{text}{"\t".repeat(tabs)}\n").join("")
  with_tool(() => {
    expect run_command("rates -", input: padded + small_table(style))
      == run_command("rates -", input: bare + small_table(style))
  })
}
