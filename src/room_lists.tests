import server/scenarios { CommandResult, run_command }
import ./main { csv_headings, warning, with_tool }
import ./page { Fault, unapplied }
import ./readings { header, shown, unfolded_rows }
import ./sheet { Sheet }

const hotel: List<Text> = [
  "Single", "Double", "", "Double sea view", "Suite", "Suite 2", "Twin, garden", "Garden", "Loft",
  "Loft EUR", "Château",
]

// Returns each entry's room, and its price or its closure as printed.
fn entries_of(text: Str) -> List<Text>? {
  list = try RoomList.read(Clause(1, text), RoomNames.of(hotel))
  list.entries.map(entry => match entry.content {
    :price(figure) => "{hotel[entry.row]}={figure.printed}"
    :withheld(words) => "{hotel[entry.row]}={words}"
    else => panic("an entry is a price or a closure")
  })
}

test "a list has dates, a colon and its entries" {
  period = each("12-16 Apr", "24, 25 & 31 Dec", "Fri, Sat")
  clause = Clause(1, "{period}: Single 190, Double 240")
  expect RoomList.read(clause, RoomNames.of(hotel))?.when == When.read(period)
  expect entries_of(clause.text) == ["Single=190", "Double=240"]
  expect entries_of("{period}:Double 240.") == ["Double=240"]
}

test "an entry's price or closure is typed as in any footnote" {
  (typed, printed) = each(
    ("€1,250.50", "€1,250.50"),
    ("240,50", "240,50"),
    ("240,-", "240,-"),
    ("EUR  240", "EUR  240"),
    ("240 EUR per night", "240 EUR"),
    ("0 a night", "0"),
    ("Closed", "Closed"),
    ("stop sale", "stop sale"),
    ("on request", "on request"),
  )
  expect entries_of("5 Jul: Single {typed}, Double {typed}")
    == ["Single={printed}", "Double={printed}"]
}

test "an entry has a room's whole name, in any case and spacing" {
  expect entries_of("5 Jul: double \u{a0}SEA view  3,  DOUBLE\t4 , CHA\u{302}TEAU 5")
    == ["Double sea view=3", "Double=4", "Château=5"]
  expect entries_of("5 Jul: Suite 2 450, Suite 3") == ["Suite 2=450", "Suite=3"]
  expect entries_of("5 Jul: Garden 1, twin,  garden 2, Loft 3")
    == ["Garden=1", "Twin, garden=2", "Loft=3"]
}

test "one entry that can't be read spoils the list" {
  entry = each(
    "",
    "240",
    "Double",
    "Twin",
    "Doble 240",
    "sea view 240",
    "Double sea 240",
    "Double240",
    "Double: 240",
    "Double +25",
    "Double 1.200",
    "Double 240 pp",
    "Double 240 260",
    "Double 240,Suite 300",
    "Double 240 and Suite 300",
    "Double, Suite 300",
  )
  expect entries_of(each("5 Jul: {entry}", "5 Jul: Single 1, {entry}", "5 Jul: {entry}, Single 1"))
    is none
}

test "an entry with two readings isn't read" {
  expect entries_of(each("5 Jul: Suite 2", "5 Jul: Suite 2, Double 9", "5 Jul: Loft EUR 90"))
    is none
}

test "a list in a note, or with no dates or no colon, isn't read" {
  text = each(
    "Single 190",
    ": Single 190",
    "Easter: Single 190",
    "5 Jul = Single 190",
    "Single 190 on 5 Jul",
  )
  expect entries_of(text) is none
  in_note = Clause(1, "5 Jul: Single 190", is_in_note: true)
  expect RoomList.read(in_note, RoomNames.of(hotel)) is none
}

const three_rooms = "A* | 1 | 2 | 3 | 4\nB* | 1 | 2 | 3 | 4\nC | 1 | 2 | 3 | 4\n"

// Returns each room's rate on 1 February, when the three rooms have these footnotes.
fn february_rates(footer: Str) -> Text {
  unfolded_rows(three_rooms + footer).map(row => Text(row.words().list()[1])).join(" ")
}

test "a room that's left out is unclear unless the same footnote prices or closes it" {
  (other, expected) = each(
    ("* 1 Feb: 8", "9 8 2"),
    ("* Feb: closed", "9 not_offered 2"),
    ("* Mon: B 8", "9 8 2"),
    ("* Note: closed 1 Feb", "9 not_offered 2"),
    ("* 2 Feb: 8", "9 unclear 2"),
    ("* 2 Feb: B 8", "9 unclear 2"),
    ("* 1 Feb: A 9", "9 unclear 2"),
  )
  expect february_rates("* 1 Feb: A 9\n{other}") == expected
  expect february_rates("* 1 Feb: B 8\n* 1 Feb: A 9") == "9 8 2"
}

test "a room that's left out isn't priced by another footnote, or by a term" {
  page = "{header}A* | 1 | 2 | 3 | 4\nB*† | 1 | 2 | 3 | 4\n* min 2 nights; 1-2 Feb: A 9\n† 1 Feb: 8"
  periods = Sheet.read(page, reads_terms: true).rooms[1].periods()
  expect periods[1].span.last == periods[1].span.first + 1
  expect periods[1].verdict.sources.map(source => source.content)
    == [:unclear("no price for this room")]
}

test "an entry ties with another for its room, and with a price for all on fewer nights" {
  expect february_rates("* 1 Feb: A 9, B 8, A 7") == "conflict 8 2"
  expect february_rates("* 1 Feb: A 9, B 8, A 9") == "9 8 2"
  expect february_rates("* 1-2 Feb: A 9, B 8; 1 Feb: 7") == "conflict conflict 2"
}

test "an entry opens a closed cell only if the mark is on that cell" {
  body = "A | 1 | closed* | 3 | 4\nB* | 1 | closed | 3 | 4\n* 1 Feb: A 9, B 8"
  expect unfolded_rows(body) == ["1 9 3 4", "1 conflict 3 4"]
}

test "an entry prices no room or season that its footnote isn't marked on" {
  expect february_rates("* 1 Feb: A 9, B 8, C 7") == "9 8 2"
  body = "A | 1* | 2 | 3 | 4\nB | 1* | 2* | 3 | 4\n* Jan-Mar: A 9, B 8"
  expect unfolded_rows(body) == ["9 unclear unclear 4", "8 8 unclear 4"]
}

test "an entry that changes none of its room's nights gets a warning" {
  body = "A | 1* | 2 | 3 | 4\nB | 1* | 2* | 3 | 4\nC | 1 | 2 | 3 | 4"
  (list, expected): (Str, List<Str>) = each(
    ("1 Jan: A 9, B 8", []),
    ("1 Jan: A 9, C 7, B 8", ["C 7"]),
    ("1 Feb: A 9, B 8, C closed", ["C closed"]),
    ("31 Jan - 1 Feb: A 9, B 8", []),
    ("1 Mar: A 9, B 8, C 7", ["C 7"]),
    ("Sat in 3-5 Jan: A 9, B 8", ["Sat in 3-5 Jan: A 9, B 8"]),
  )
  warnings = Sheet.read("{header}{body}\n* {list}").warnings
  expect warnings.map(warning => warning.message.cut(':').1?.trim() else "") == expected
}

type ListDates = Int where 0 <= it < list_dates.size

// The sheet runs for thirteen months, so 2 January comes twice.
const list_dates = ["29 Apr - 2 May", "5 May", "Sat", "Sat in Apr-May", "2 Jan", "30 Dec - 2 Jan"]

// Returns a row of a sheet with three seasons. Its name or any of its cells may have the symbol.
fn marked_row(name: Str, marks: [Bool; 4], symbol: Str) -> Text {
  typed = marks.map(is_marked => if is_marked { symbol } else { "" })
  "{name}{typed[0]} | 1{typed[1]} | 2{typed[2]} | 3{typed[3]}"
}

test "a list's entry reaches the same nights as a footnote for its room alone" (
  own: [Bool; 4],
  others: [Bool; 4],
  dates: ListDates,
) {
  if not own.has(true) { return }
  (period, entry) = (list_dates[dates], each("9", "closed"))
  top = "Rates 2027\nRoom | Jan-Apr | May | 20 Dec - 6 Jan\n{marked_row("A", own, "*")}\n"
  listed = Sheet.read("{top}{marked_row("B", others, "*")}\n* {period}: A {entry}, B 8")
  alone = Sheet.read("{top}{marked_row("B", others, "")}\n* {period}: {entry}")
  expect listed.rooms[0].periods() == alone.rooms[0].periods()
}

test "an entry gets a warning if only another room's marks have its days of the week" {
  page = "Room | 4-5 Jan 2027 | Feb 2027\nA | 1* | 2\nB | 1 | 2*\n* Sat: A 9, B 8"
  expect Sheet.read(page).warnings.map(warning => warning.message.ends_with(": A 9")) == [true]
}

type ListedEntry = Int where 0 <= it < listed_entries.size

const listed_entries = ["A 9", "b  €8", "C closed", "Twin, garden 7 per night"]

test "a list above the table gets the warning that it gets below, and changes no rate" (
  first: ListedEntry,
  more: List<ListedEntry>,
  dates: ListDates,
) {
  entries = ([first] + more.first_items(3)).map(entry => listed_entries[entry]).join(", ")
  line = each("@", "  @.", "Note: @", "Fair, @", "@, Doble 9", "Sea view; @; 1 Mar: A 5")
    .replace("@", "{list_dates[dates]}: {entries}")
  table = "{header}{three_rooms}Twin, garden | 1 | 2 | 3 | 4\n".replace("*", "")
  (above, below) = (Sheet.read("{line}\n{table}"), Sheet.read(table + line))
  expect above.warnings == [Fault { line: 1, message: below.warnings[0].message }]
  expect above.rooms == Sheet.read("Title\n{table}").rooms
}

test "a list above the table may have a symbol, or be in two cells" {
  line = each("* 1 Feb: A 9", "1 Feb: | A 9 | | |")
  expect Sheet.read("{line}\n{header}A | 1 | 2 | 3 | 4").warnings == [unapplied(1, "1 Feb: A 9")]
}

test "other dated lines above the table are only titles" {
  line = each("1 Feb: Trade fair", "1 Feb: Hall 9", "Contact: A 9", "1 Feb: A")
  expect Sheet.read("{line}\n{header}A | 1 | 2 | 3 | 4").warnings.is_empty()
}

test "a list in a note, with a date that doesn't exist, or with no mark, prices nothing" {
  expect february_rates("* Note: 1 Feb: A 9, B 8") == "2 2 2"
  expect february_rates("* Note: fair; 1 Mar: A 9, B 8") == "unclear unclear 2"
  expect february_rates("* 30 Feb: A 9, B 8") == "unclear unclear 2"
  expect february_rates("* Sea view\n† 1 Feb: A 9, B 8") == "unclear unclear unclear"
}

test "an entry's currency counts as any price's does" {
  expect Sheet.read("{header}{three_rooms}* 1 Feb: A 9, B €8").currency == "EUR"
  expect Sheet.read("{header}{three_rooms}* 1 Feb: A 9 USD, B €8") fails Fault { line: 5, .. }
}

test "a clause that reads as a list isn't a term" {
  page = "{header}A* | 1 | 2 | 3 | 4\nSupplement* | 5 | 6 | 7 | 8\n* 1 Feb: Supplement 9"
  unfolded = Sheet.read(page, reads_terms: each(true, false))
  expect unfolded.rooms.map(room => shown(room.periods()[1].verdict)) == ["unclear", "9"]
}

// Names that begin, end or contain each other, or that could pass for part of a price.
const tangled_names = [
  "Suite", "Suite 2", "Suite 2 2", "2", "Sea", "Suite sea", "Suite, sea", "Suite 2, sea", "Suite X",
]

type Tangled = Int where 0 <= it < tangled_names.size

test "a rate from a list is the number after its room's own name, however alike the names are" (
  drawn: List<Tangled>,
  is_shouted: Bool,
) {
  listed = Set.of(drawn + [0]).keys()
  entries = listed.map(row => "{tangled_names[row]} {100 + row}").join(", ")
  typed = if is_shouted { entries.upper_ascii().replace(" ", "  ") } else { entries }
  rows = tangled_names.map(name => "{name} | 1").join("\n")
  for row, room in Sheet.read("Room | Jan 2027*\n{rows}\n* 1 Jan: {typed}").rooms {
    expect shown(room.periods()[0].verdict)
      == if listed.has(row) { "{100 + row}" } else { "unclear" }
    expect shown(room.periods()[1].verdict) == "1"
  }
}

type ListPiece = Int where 0 <= it < list_pieces.size

const list_pieces = [
  "Suite", "2", "sea", "X", "7", "8,50", "closed", "Suite 7,", "2 9,", "sea 6,", "Suite,", "2,",
]

test "whatever words follow a footnote's dates, a room only gets a price that follows its name" (
  drawn: List<ListPiece>,
) {
  words = drawn.first_items(each(2, 3, 4, 6)).map(piece => list_pieces[piece]).join(" ")
  entries = "Suite X 5, {words.trim_suffix(",")}"
  rows = tangled_names.map(name => "{name} | 1").join("\n")
  for room in Sheet.read("Room | Jan 2027*\n{rows}\n* 1 Jan: {entries}").rooms {
    for offer in room.offers {
      if offer.kind is :footnote(_) and offer.source.content is :price(figure) {
        expect ", {entries}, ".lower_ascii()
          .contains(", {room.name.lower_ascii()} {figure.printed}, ")
      }
    }
  }
}

test "a list gives each room its own price" with scenarios {
  page = """
    Hotel Messe 2027, rates in EUR
    Room    | Jan-Jun | Jul-Dec
    Single* | 90      | 100
    Double* | 120     | 130

    * 12-16 Apr: Single 190, Double 240
    """
  stdout = """
    Hotel Messe 2027, rates in EUR

    Room    First night  Last night  Rate EUR  Source
    Single  2027-01-01   2027-04-11     90.00  90 on line 3 (Single / Jan-Jun)
    Single  2027-04-12   2027-04-16    190.00  190 on line 6 (footnote *)
    Single  2027-04-17   2027-06-30     90.00  90 on line 3 (Single / Jan-Jun)
    Single  2027-07-01   2027-12-31    100.00  100 on line 3 (Single / Jul-Dec)
    Double  2027-01-01   2027-04-11    120.00  120 on line 4 (Double / Jan-Jun)
    Double  2027-04-12   2027-04-16    240.00  240 on line 6 (footnote *)
    Double  2027-04-17   2027-06-30    120.00  120 on line 4 (Double / Jan-Jun)
    Double  2027-07-01   2027-12-31    130.00  130 on line 4 (Double / Jul-Dec)

    """
  with_tool(() => {
    expect run_command("rates -", input: page) == CommandResult { stdout }
  })
}

test "a list's names and prices may be typed in any way" with scenarios {
  page = """
    Hotel Messe 2027, rates in EUR
    Room            | 1-30 Apr*
    Double          | 120
    Double sea view | 150
    Suite 2         | 300

    * 1-2 Apr: suite 2 closed, double  sea view €1,250.50, DOUBLE 240,50
    """
  stdout = """
    Hotel Messe 2027, rates in EUR

    Room             First night  Last night     Rate EUR  Source
    Double           2027-04-01   2027-04-02       240.50  240,50 on line 7 (footnote *)
    Double           2027-04-03   2027-04-30       120.00  120 on line 3 (Double / 1-30 Apr)
    Double sea view  2027-04-01   2027-04-02      1250.50  €1,250.50 on line 7 (footnote *)
    Double sea view  2027-04-03   2027-04-30       150.00  150 on line 4 (Double sea view / 1-30 Apr)
    Suite 2          2027-04-01   2027-04-02  not offered  closed on line 7 (footnote *)
    Suite 2          2027-04-03   2027-04-30       300.00  300 on line 5 (Suite 2 / 1-30 Apr)

    """
  with_tool(() => {
    expect run_command("rates -", input: page) == CommandResult { stdout }
  })
}

const messe = """
  Hotel Messe 2027, rates in EUR
  Room   | 1-30 Apr
  Single | 90*
  Double | 120*
  Twin   | "
  Suite  | 300

  * 12-16 Apr: Single 190, Double 240
  """

test "a marked room that a list leaves out is unclear on its dates" with scenarios {
  stdout = """
    Hotel Messe 2027, rates in EUR

    Room    First night  Last night  Rate EUR  Source
    Single  2027-04-01   2027-04-11     90.00  90 on line 3 (Single / 1-30 Apr)
    Single  2027-04-12   2027-04-16    190.00  190 on line 8 (footnote *)
    Single  2027-04-17   2027-04-30     90.00  90 on line 3 (Single / 1-30 Apr)
    Double  2027-04-01   2027-04-11    120.00  120 on line 4 (Double / 1-30 Apr)
    Double  2027-04-12   2027-04-16    240.00  240 on line 8 (footnote *)
    Double  2027-04-17   2027-04-30    120.00  120 on line 4 (Double / 1-30 Apr)
    Twin    2027-04-01   2027-04-11    120.00  120 on line 4 (Double / 1-30 Apr, by ditto)
    Twin    2027-04-12   2027-04-16   UNCLEAR  no price for this room on line 8 (footnote *)
    Twin    2027-04-17   2027-04-30    120.00  120 on line 4 (Double / 1-30 Apr, by ditto)
    Suite   2027-04-01   2027-04-30    300.00  300 on line 6 (Suite / 1-30 Apr)

    """
  with_tool(() => {
    expect run_command("rates -", input: messe) == CommandResult { exit_code: 1, stdout }
  })
}

test "a stay is priced from a list" with scenarios {
  stdout = """
    Hotel Messe 2027, rates in EUR

    Night           Rate EUR  Source
    Thu 2027-04-15    240.00  240 on line 8 (footnote *)
    Fri 2027-04-16    240.00  240 on line 8 (footnote *)
    Sat 2027-04-17    120.00  120 on line 4 (Double / 1-30 Apr)
    Total             600.00  3 nights in Double

    """
  with_tool(() => {
    expect run_command("stay - --room Double --arrive 2027-04-15 --depart 2027-04-18", input: messe)
      == CommandResult { stdout }
  })
}

test "a listed room that has no mark keeps its price, and gets a warning" with scenarios {
  stdout = """
    Hotel Messe 2027, rates in EUR

    Night           Rate EUR  Source
    Thu 2027-04-15    300.00  300 on line 6 (Suite / 1-30 Apr)
    Total             300.00  1 night in Suite

    """
  stderr =
    "unfold: line 8: no mark reaches this room on these dates, so it sets no rate: Suite 400\n"
  command = "stay - --room Suite --arrive 2027-04-15 --depart 2027-04-16"
  with_tool(() => {
    expect run_command(command, input: "{messe}, Suite 400")
      == CommandResult { exit_code: 1, stdout, stderr }
  })
}

test "an entry counts as a footnote for its one room" with scenarios {
  page = """
    Hotel Messe 2027, rates in EUR
    Room   | 12-18 Apr*
    Single | 90
    Double | 120†
    Suite  | 300

    * 12-16 Apr: 200; 12-16 Apr: Double 240, Suite 400
    † 12-16 Apr: 250
    """
  stdout = """
    Hotel Messe 2027, rates in EUR

    Room    First night  Last night  Rate EUR  Source
    Single  2027-04-12   2027-04-16    200.00  200 on line 7 (footnote *)
    Single  2027-04-17   2027-04-18     90.00  90 on line 3 (Single / 12-18 Apr)
    Double  2027-04-12   2027-04-16  CONFLICT  240 on line 7 (footnote *); against 250 on line 8 (footnote †)
    Double  2027-04-17   2027-04-18    120.00  120 on line 4 (Double / 12-18 Apr)
    Suite   2027-04-12   2027-04-16    400.00  400 on line 7 (footnote *)
    Suite   2027-04-17   2027-04-18    300.00  300 on line 5 (Suite / 12-18 Apr)

    """
  with_tool(() => {
    expect run_command("rates -", input: page) == CommandResult { exit_code: 1, stdout }
  })
}

test "a list with a name that's no room's can't be read" with scenarios {
  page = """
    Hotel Messe 2027, rates in EUR
    Room   | 1-30 Apr*
    Single | 90
    Double | 120

    * 12-16 Apr: Single 190, Doble 240
    """
  stdout = """
    Hotel Messe 2027, rates in EUR

    Room    First night  Last night  Rate EUR  Source
    Single  2027-04-01   2027-04-30   UNCLEAR  can't read "12-16 Apr: Single 190, Doble 240" on line 6 (footnote *)
    Double  2027-04-01   2027-04-30   UNCLEAR  can't read "12-16 Apr: Single 190, Doble 240" on line 6 (footnote *)

    """
  with_tool(() => {
    expect run_command("rates -", input: page) == CommandResult { exit_code: 1, stdout }
  })
}

test "a room may have its price in another list of the footnote" with scenarios {
  page = """
    Hotel Messe 2027, rates in EUR
    Room   | 1-30 Apr*
    Single | 90
    Double | 120

    * 12-16 Apr: Single 190
      12-16 Apr: Double 240
      12-16 Apr: minimum 3 nights
    """
  stdout = """
    Hotel Messe 2027, rates in EUR

    Night           Rate EUR  Supplement    Cost  Min stay  Source
    Thu 2027-04-15    240.00              240.00         3  240 on line 7 (footnote *); and minimum 3 on line 8 (footnote *)
    Fri 2027-04-16    240.00              240.00         3  240 on line 7 (footnote *); and minimum 3 on line 8 (footnote *)
    Sat 2027-04-17    120.00              120.00            120 on line 4 (Double / 1-30 Apr)
    Total                                 600.00            3 nights in Double

    """
  with_tool(() => {
    expect run_command(
      "stay - --terms --room Double --arrive 2027-04-15 --depart 2027-04-18",
      input: page,
    ) == CommandResult { stdout }
  })
}

test "a listed room is unclear on the list's nights outside its own marked seasons" with scenarios {
  page = """
    Year: 2027
    Room   | Apr  | May
    Single | 90*  | 100
    Double | 120* | 130*

    * 29 Apr - 2 May: Single 190, Double 240
    """
  stdout = """
    Year: 2027

    Room    First night  Last night     Rate  Source
    Single  2027-04-01   2027-04-28    90.00  90 on line 3 (Single / Apr)
    Single  2027-04-29   2027-04-30   190.00  190 on line 6 (footnote *)
    Single  2027-05-01   2027-05-02  UNCLEAR  dates outside the marked seasons on line 6 (footnote *)
    Single  2027-05-03   2027-05-31   100.00  100 on line 3 (Single / May)
    Double  2027-04-01   2027-04-28   120.00  120 on line 4 (Double / Apr)
    Double  2027-04-29   2027-05-02   240.00  240 on line 6 (footnote *)
    Double  2027-05-03   2027-05-31   130.00  130 on line 4 (Double / May)

    """
  with_tool(() => {
    expect run_command("rates -", input: page) == CommandResult { exit_code: 1, stdout }
  })
}

test "a list above the table reaches whoever reads the CSV" with scenarios {
  page = """
    Year: 2027
    12-16 Apr: Single 190, Double 240
    Room   | Apr
    Single | 90
    Double | 120
    """
  stdout = csv_headings
    + "Single,2027-04-01,2027-04-30,priced,90.00,,90 on line 4 (Single / Apr),\n"
    + "Double,2027-04-01,2027-04-30,priced,120.00,,120 on line 5 (Double / Apr),\n"
  with_tool(() => {
    expect run_command("rates - --csv", input: page) == CommandResult {
      exit_code: 1,
      stdout,
      stderr: warning(2, "12-16 Apr: Single 190, Double 240"),
    }
  })
}
