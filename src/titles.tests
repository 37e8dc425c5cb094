import ./nights { Nights }
import ./page { Fault }
import ./readings { outcome_of }
import ./sheet { Sheet }
import ./typing { Typing }

fn width_of(rows: Str) -> Int { rows.cut('/').0.count("|") + 1 }

type Headings = Int where 0 <= it < tables.size

const tables = [
  "Room|Apr-May|Jul-Oct/Twin|100|300",
  "Zimmer|Apr-May|Jul-Oct/Twin|100|300",
  "|Low|High/Room|Apr-May|Jul-Oct/Twin|100|300",
  "Season|Low|High/From|1 Apr|1 Jul/To|31 May|31 Oct/Twin|100|300",
  "|Apr-May|Jul-Oct/Twin|100|300",
  "Room|Jul/Twin|100/Suite|300",
  "Zimmer|Jul/Twin|100/Suite|300",
  "Season|High/From|1 Jul/To|31 Oct/Twin|100",
]

fn seasons_of(unfolded: Sheet) -> List<Nights> {
  unfolded.rooms[0].offers.filter(offer => offer.kind is :cell(_)).map(offer => offer.nights)
}

type Fact = Int where 0 <= it < facts.size

const facts = [
  ("Note:", "Hotel closed in November"),
  ("NOTE", "Pool open in November"),
  ("Valid:", "1 Apr 2027 - 30 Nov 2027"),
  ("Valid from", "1 Mar 2027"),
  ("Year", "2027"),
  ("Currency:", "EUR"),
  ("Basis:", "per person"),
  ("Hotel", "del Mar"),
  ("Contact", "Maria"),
  ("Phone:", "5550100"),
  ("Room service:", "from May"),
  ("Printed:", "5 Jan 2027"),
  ("Closed", "10-20 Jul"),
]

test "a label and one more cell above the headings are read as one cell" (
  drawn: List<(Fact, Bool)>,
  headings: Headings,
  has_empty_line: Bool,
) {
  typing = each(Typing.tabs, Typing.tabs_with_margin, Typing.bars, Typing.box)
  width = width_of(tables[headings])
  var split = "Rates 2027\n", joined = "Rates 2027\n"
  for (fact, is_in_next_cell) in drawn.first_items(4) {
    (label, words) = facts[fact]
    split.add(
      typing.rows(width, if is_in_next_cell { "{label}|{words}" } else { "{label}||{words}" })
    )
    joined.add("{label} {words}\n")
  }

  table = typing.rows(width, (if has_empty_line { "/" } else { "" }) + tables[headings])
  expect outcome_of(split + table) == outcome_of(joined + table)
}

type TitleLine = Int where 0 <= it < title_labels.size * title_cells.size

const title_labels = [
  "Note:", "Note", "Valid:", "Validity", "Offer", "Zq:", "Period:", "Date:", "Season:", "Rooms:",
]

const title_cells = [
  "Summer",
  "Pool open in November",
  "1-30 Nov",
  "1 Mar 2027 - 30 Nov 2027",
  "1 Mar 2027|30 Nov 2027",
]

test "a line of the title never gives a season more nights" (
  drawn: List<(TitleLine, Bool)>,
  headings: Headings,
) {
  typing = each(Typing.all)
  width = width_of(tables[headings])
  var title = "Rates 2027\n"
  for (line, has_empty_line) in drawn.first_items(each(1, 3)) {
    (label, cells) = (title_labels[line % title_labels.size], title_cells[line / title_labels.size])
    title.add(typing.rows(width, "{label}|{cells}" + (if has_empty_line { "/" } else { "" })))
  }

  table = typing.rows(width, tables[headings])
  titled = Sheet.read(title + table) catch _ { return }
  expect seasons_of(titled) == seasons_of(Sheet.read("Rates 2027\n{table}"))
}

test "a heading's own lines aren't taken for a title, though they have just one cell" {
  (rows, expected) = each(
    ("Season|Low|/Room|Apr|Jul/Twin|1|2", ["Low 30", "Jul 31"]),
    ("Nights||Fri-Sat/Room|Apr|Jul/Twin|1|2", ["Apr 30", "Fri-Sat 10"]),
    ("Nights:||Fri-Sat/Room|Apr|Jul/Twin|1|2", ["Apr 30", "Fri-Sat 10"]),
    ("From|1 Nov|/To|5 Nov|/Room|1-9 Apr|Jul/Twin|1|2", ["1 Nov - 5 Nov, 1-9 Apr 14", "Jul 31"]),
    ("From:|1 Jul/To:|9 Jul/Twin|1", ["1 Jul - 9 Jul 9"]),
    ("Room|High/Valid|Jul 2027/Also|Sep/Twin|1", ["High 61"]),
    ("Room (double)|Jul//|Sep/Twin|1", ["Jul, Sep 61"]),
    ("Valid:|Jul 2027/Twin|1/Suite|2", ["Jul 2027 31"]),
    ("Zimmer|High/|Jul/Twin|1", ["High 31"]),
  )
  typing = each(Typing.tabs, Typing.bars, Typing.box)
  unfolded = Sheet.read("Rates 2027\n" + typing.rows(width_of(rows), rows))
  expect unfolded.title == ["Rates 2027"]
  expect unfolded.rooms[0].offers.map(
    offer => "{offer.source.place.trim_prefix("Twin / ")} {offer.nights.size}"
  ) == expected.map(season => Text(season))
}

test "a line that may be either a title or a heading gets the sheet refused" {
  top = each(
    "Fair|1-5 Nov",
    "Tage:|Fri-Sat",
    "Period:|1-30 Nov",
    "Period|1 Apr - 30 Nov 2027",
    "Dates|1-30 Nov/",
    "Nights|Fri-Sat/Note:|Sea view",
    "Note:|Pool open in November|Spa open in December",
    "|Pool open in November|Spa open in December/",
  )
  page = each(Typing.tabs, Typing.bars).rows(3, "{top}/{tables[0]}")
  expect Sheet.read("Rates 2027\n{page}") fails Fault { line: 2, message }
    and message.contains("title or")
}

test "with spaces, a title's dates don't become seasons" {
  page = Typing.spaces.rows(2, "Season:|1 Mar 2027|30 Nov 2027/Room|Jul/Twin|100")
  expect Sheet.read("Rates 2027\n{page}") fails Fault { line: 2, .. }
}

test "a table of one season isn't taken for the title of another" {
  row = "{each("Twin", "Twin:", "Hotel room")}|{each("300", "€300*", "1.200", "closed")}"
  rows = "Events|24-26 Dec/{row}//{tables[each(0, 5)]}"
  page = each(Typing.tabs, Typing.bars).rows(2, rows)
  expect Sheet.read("Rates 2027\n{page}") fails Fault { .. }
}
