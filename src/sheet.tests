import ./figures { Money }
import ./page { unapplied }
import ./readings { Letter, OneToThree, header, shown, unfolded_rows, verdict_on, warned_lines }
import ./typing { Style }

const sample: [u8] = embed "../examples/miramar.txt"

test "a price or a closure outside the footnotes puts its nights in doubt" {
  row = "A | 1 | 2 | 3 | 4\n"
  page = each(
    "1 Mar: 9\n" + header + row,
    "* 1 Mar: 9\n" + header + row,
    "Stop sale 1 Mar\n" + header + row,
    header + row + "Closed 1 Mar",
    header + row + " | * | | |\n* 1 Mar: 9",
  )
  expect shown(verdict_on(page, "A", "2027-03-01")) == "unclear"
  expect shown(verdict_on(page, "A", "2027-03-02")) == "3"
  expect Sheet.read(page).warnings.size == 1
  expect Sheet.read("Valid from 1 Jan to 30 Apr 2027\n" + header + row).warnings.is_empty()
}

const three_rooms = "A* | 1 | 2 | 3 | 4\nB* | 1 | 2 | 3 | 4\nC | 1 | 2 | 3 | 4\n"

// Returns each room's rate on 1 February, when the three rooms have these footnotes.
fn february_rates(footer: Str) -> Text {
  unfolded_rows(three_rooms + footer).map(row => Text(row.words().list()[1])).join(" ")
}

test "a room that's left out is unclear unless the same footnote prices or closes it" {
  (other, expected) = each(
    ("* 1 Feb: 8", "9 8 2"),
    ("* Feb: closed", "9 not_offered 2"),
    ("* Mon: B 8", "9 8 2"),
    ("* Note: closed 1 Feb", "9 not_offered 2"),
    ("* 2 Feb: 8", "9 unclear 2"),
    ("* 2 Feb: B 8", "9 unclear 2"),
    ("* 1 Feb: A 9", "9 unclear 2"),
  )
  expect february_rates("* 1 Feb: A 9\n{other}") == expected
  expect february_rates("* 1 Feb: B 8\n* 1 Feb: A 9") == "9 8 2"
}

test "a room that's left out isn't priced by another footnote, or by a term" {
  page = "{header}A* | 1 | 2 | 3 | 4\nB*† | 1 | 2 | 3 | 4\n* min 2 nights; 1-2 Feb: A 9\n† 1 Feb: 8"
  periods = Sheet.read(page, reads_terms: true).rooms[1].periods()
  expect periods[1].span.last == periods[1].span.first + 1
  expect periods[1].verdict.sources.map(source => source.content)
    == [:unclear("no price for this room")]
}

test "an entry ties with another for its room, and with a price for all on fewer nights" {
  expect february_rates("* 1 Feb: A 9, B 8, A 7") == "conflict 8 2"
  expect february_rates("* 1 Feb: A 9, B 8, A 9") == "9 8 2"
  expect february_rates("* 1-2 Feb: A 9, B 8; 1 Feb: 7") == "conflict conflict 2"
}

test "an entry opens a closed cell only if the mark is on that cell" {
  body = "A | 1 | closed* | 3 | 4\nB* | 1 | closed | 3 | 4\n* 1 Feb: A 9, B 8"
  expect unfolded_rows(body) == ["1 9 3 4", "1 conflict 3 4"]
}

test "an entry prices no room or season that its footnote isn't marked on" {
  expect february_rates("* 1 Feb: A 9, B 8, C 7") == "9 8 2"
  body = "A | 1* | 2 | 3 | 4\nB | 1* | 2* | 3 | 4\n* Jan-Mar: A 9, B 8"
  expect unfolded_rows(body) == ["9 unclear unclear 4", "8 8 unclear 4"]
}

test "an entry that changes none of its room's nights gets a warning" {
  body = "A | 1* | 2 | 3 | 4\nB | 1* | 2* | 3 | 4\nC | 1 | 2 | 3 | 4"
  (list, expected): (Str, List<Str>) = each(
    ("1 Jan: A 9, B 8", []),
    ("1 Jan: A 9, C 7, B 8", ["C 7"]),
    ("1 Feb: A 9, B 8, C closed", ["C closed"]),
    ("31 Jan - 1 Feb: A 9, B 8", []),
    ("1 Mar: A 9, B 8, C 7", ["C 7"]),
    ("Sat in 3-5 Jan: A 9, B 8", ["Sat in 3-5 Jan: A 9, B 8"]),
  )
  warnings = Sheet.read("{header}{body}\n* {list}").warnings
  expect warnings.map(warning => warning.message.cut(':').1?.trim() else "") == expected
}

type ListDates = Int where 0 <= it < list_dates.size

// The sheet runs for thirteen months, so 2 January comes twice.
const list_dates = ["29 Apr - 2 May", "5 May", "Sat", "Sat in Apr-May", "2 Jan", "30 Dec - 2 Jan"]

// Returns a row of a sheet with three seasons. Its name or any of its cells may have the symbol.
fn marked_row(name: Str, marks: [Bool; 4], symbol: Str) -> Text {
  typed = marks.map(is_marked => if is_marked { symbol } else { "" })
  "{name}{typed[0]} | 1{typed[1]} | 2{typed[2]} | 3{typed[3]}"
}

test "a list's entry reaches the same nights as a footnote for its room alone" (
  own: [Bool; 4],
  others: [Bool; 4],
  dates: ListDates,
) {
  if not own.has(true) { return }
  (period, entry) = (list_dates[dates], each("9", "closed"))
  top = "Rates 2027\nRoom | Jan-Apr | May | 20 Dec - 6 Jan\n{marked_row("A", own, "*")}\n"
  listed = Sheet.read("{top}{marked_row("B", others, "*")}\n* {period}: A {entry}, B 8")
  alone = Sheet.read("{top}{marked_row("B", others, "")}\n* {period}: {entry}")
  expect listed.rooms[0].periods() == alone.rooms[0].periods()
}

test "an entry gets a warning if only another room's marks have its days of the week" {
  page = "Room | 4-5 Jan 2027 | Feb 2027\nA | 1* | 2\nB | 1 | 2*\n* Sat: A 9, B 8"
  expect Sheet.read(page).warnings.map(warning => warning.message.ends_with(": A 9")) == [true]
}

type ListedEntry = Int where 0 <= it < listed_entries.size

const listed_entries = ["A 9", "b  €8", "C closed", "Twin, garden 7 per night"]

test "a list above the table gets the warning that it gets below, and changes no rate" (
  first: ListedEntry,
  more: List<ListedEntry>,
  dates: ListDates,
) {
  entries = ([first] + more.first_items(3)).map(entry => listed_entries[entry]).join(", ")
  line = each("@", "  @.", "Note: @", "Fair, @", "@, Doble 9", "Sea view; @; 1 Mar: A 5")
    .replace("@", "{list_dates[dates]}: {entries}")
  table = "{header}{three_rooms}Twin, garden | 1 | 2 | 3 | 4\n".replace("*", "")
  (above, below) = (Sheet.read("{line}\n{table}"), Sheet.read(table + line))
  expect above.warnings == [Fault { line: 1, message: below.warnings[0].message }]
  expect above.rooms == Sheet.read("Title\n{table}").rooms
}

test "a list above the table may have a symbol, or be in two cells" {
  line = each("* 1 Feb: A 9", "1 Feb: | A 9 | | |")
  expect Sheet.read("{line}\n{header}A | 1 | 2 | 3 | 4").warnings == [unapplied(1, "1 Feb: A 9")]
}

test "other dated lines above the table are only titles" {
  line = each("1 Feb: Trade fair", "1 Feb: Hall 9", "Contact: A 9", "1 Feb: A")
  expect Sheet.read("{line}\n{header}A | 1 | 2 | 3 | 4").warnings.is_empty()
}

test "a list in a note, with a date that doesn't exist, or with no mark, prices nothing" {
  expect february_rates("* Note: 1 Feb: A 9, B 8") == "2 2 2"
  expect february_rates("* Note: fair; 1 Mar: A 9, B 8") == "unclear unclear 2"
  expect february_rates("* 30 Feb: A 9, B 8") == "unclear unclear 2"
  expect february_rates("* Sea view\n† 1 Feb: A 9, B 8") == "unclear unclear unclear"
}

test "an entry's currency counts as any price's does" {
  expect Sheet.read("{header}{three_rooms}* 1 Feb: A 9, B €8").currency == "EUR"
  expect Sheet.read("{header}{three_rooms}* 1 Feb: A 9 USD, B €8") fails Fault { line: 5, .. }
}

test "a clause that reads as a list isn't a term" {
  page = "{header}A* | 1 | 2 | 3 | 4\nSupplement* | 5 | 6 | 7 | 8\n* 1 Feb: Supplement 9"
  unfolded = Sheet.read(page, reads_terms: each(true, false))
  expect unfolded.rooms.map(room => shown(room.periods()[1].verdict)) == ["unclear", "9"]
}

// Names that begin, end or contain each other, or that could pass for part of a price.
const tangled_names = [
  "Suite", "Suite 2", "Suite 2 2", "2", "Sea", "Suite sea", "Suite, sea", "Suite 2, sea", "Suite X",
]

type Tangled = Int where 0 <= it < tangled_names.size

test "a rate from a list is the number after its room's own name, however alike the names are" (
  drawn: List<Tangled>,
  is_shouted: Bool,
) {
  listed = Set.of(drawn + [0]).keys()
  entries = listed.map(row => "{tangled_names[row]} {100 + row}").join(", ")
  typed = if is_shouted { entries.upper_ascii().replace(" ", "  ") } else { entries }
  rows = tangled_names.map(name => "{name} | 1").join("\n")
  for row, room in Sheet.read("Room | Jan 2027*\n{rows}\n* 1 Jan: {typed}").rooms {
    expect shown(room.periods()[0].verdict)
      == if listed.has(row) { "{100 + row}" } else { "unclear" }
    expect shown(room.periods()[1].verdict) == "1"
  }
}

type ListPiece = Int where 0 <= it < list_pieces.size

const list_pieces = [
  "Suite", "2", "sea", "X", "7", "8,50", "closed", "Suite 7,", "2 9,", "sea 6,", "Suite,", "2,",
]

test "whatever words follow a footnote's dates, a room only gets a price that follows its name" (
  drawn: List<ListPiece>,
) {
  words = drawn.first_items(each(2, 3, 4, 6)).map(piece => list_pieces[piece]).join(" ")
  entries = "Suite X 5, {words.trim_suffix(",")}"
  rows = tangled_names.map(name => "{name} | 1").join("\n")
  for room in Sheet.read("Room | Jan 2027*\n{rows}\n* 1 Jan: {entries}").rooms {
    for offer in room.offers {
      if offer.kind is :footnote(_) and offer.source.content is :price(figure) {
        expect ", {entries}, ".lower_ascii()
          .contains(", {room.name.lower_ascii()} {figure.printed}, ")
      }
    }
  }
}

test "each line after the last price is warned of, however near it is to the table" (
  drawn: List<(List<Letter>, Bool)>,
) {
  (divider, padding) = each(("\t", "\t"), ("\t", ""), ("        ", ""))
  var page = "Room{divider}Jan 2027\nTwin{divider}80", expected = List<Int>()
  for (letters, follows_gap) in drawn.first_items(4) {
    page.add(if follows_gap { "\n{padding}\nNo " } else { "\nNo " })
    for letter in letters.first_items(5) { page.push(letter) }

    // The number keeps two lines from being one room twice.
    expected.push(page.lines().size)
    page.add("{expected.size}{padding}")
  }

  expect warned_lines(Sheet.read(page)) == expected
}

test "each line of a heading is in its season, or else there's a warning" (
  heights: (OneToThree, OneToThree),
) {
  months = [["Jan", "Mar", "May"], ["Jul", "Sep", "Nov"]]
  (style, line_count) = (each(Style.tabs, Style.spaces), max(heights.0, heights.1))
  var page = "Rates 2027\n"
  for line in reverse 0..line_count {
    low = if line < heights.0 { "1-9 {months[0][line]}" } else { "" }
    high = if line < heights.1 { "1-9 {months[1][line]}" } else { "" }
    page.add(style.row([if line == 0 { "Room" } else { "" }, low, high], column_width: 12) + "\n")
  }

  unfolded = Sheet.read(page + style.row(["A", "1", "2"], column_width: 12))
  has_all =
    unfolded.rooms[0].offers.map(offer => offer.nights.size) == [9 * heights.0, 9 * heights.1]
  expect has_all == unfolded.warnings.is_empty()
}

type Slip = insert(Piece) | overwrite(Piece) | remove | cut_off
type Piece = Int where 0 <= it < pieces.size

const pieces = [
  " ", "\n", "\t", "|", "\"", "}", "⎫", "-", ">", "<--", "*", "(a)", "0", "9", ".", ",", ":", "é",
]

test "however a sheet is damaged, each rate comes from a number on the line that's cited" (
  slips: List<(u16, Slip)>,
  has_bars: Bool,
  has_one_price: Bool,
) {
  barred =
    header + "A | 10* | --> | } 30 | €40\nB† | \" | 20 | } | closed\n* 5-9 Jan: 15\n† Sat: 25"
  var whole = if has_bars { barred } else { sample.utf8_lossy() }

  // With the same price on most lines, a wrong line would often have the right number.
  if has_one_price {
    prices = if has_bars {
      "10 30 40 15 25"
    } else {
      "110 160 130 210 200 180 240 320 450 190 260 250"
    }

    for price in prices.words() {
      whole = whole.replace(price, if has_bars { "20" } else { "120" })
    }
  }

  var chars = whole.char_list()
  for (position, slip) in slips.first_items(4) {
    if chars.is_empty() { break }
    at = Int(position) * 37 % chars.size  // Generated numbers lean toward the small.
    match slip {
      :insert(piece) => chars = chars[..at] + pieces[piece].char_list() + chars[at..]
      :overwrite(piece) => chars = chars[..at] + pieces[piece].char_list() + chars[at + 1..]
      :remove => _ = chars.remove(at)
      :cut_off => chars.truncate(at)
    }
  }

  var page = ""
  for c in chars { page.push_char(c) }
  lines = page.lines()
  unfolded = Sheet.read(page) catch fault {
    expect 1 <= fault.line <= max(lines.size, 1)
    return
  }

  // The same number may be on another line too. On the right one, retyping it changes the source.
  var retypings = Map<Int, List<Sheet>>()
  for index, room in unfolded.rooms {
    for period in room.periods() {
      :priced(amount) = period.verdict.rate else continue
      for source in period.verdict.sources {
        expect numbers_in(lines[source.line - 1]).has(amount.units)
        edit retyped = retypings.get_or_insert_by(source.line, () => retype(lines, source.line))
        expect retyped.any(other => other.has_repriced(index, period.span.first, source))
      }
    }
  }
}

// Reads the sheet again for each number on a line, with that number's last digit changed.
fn retype(lines: [Str], line: Int) -> List<Sheet> {
  text = lines[line - 1]
  var sheets = List<Sheet>()
  for at, byte in text.bytes {
    digit = byte.to_digit(10) else continue
    if text.get(at + 1) is some(next) and next.is_digit() { continue }
    var changed = lines.map(each => Text(each))
    changed[line - 1] = "{text[..at]}{(digit + 1) % 10}{text[at + 1..]}"
    sheets.push(Sheet.read(changed.join("\n")) catch _ { continue })
  }

  sheets
}

// Says whether a source still settles this night, but with another price.
fn Sheet.has_repriced(self, room: Int, night: Int, before: Source) -> Bool {
  offers.decide(@rooms[room].offers, night).sources.any(
    source => source.line == before.line
      and source.place == before.place
      and source.amount() is some(amount)
      and before.amount() != amount
  )
}

// Returns the cents that each run of digits could stand for, with a point or a comma read either
// way.
fn numbers_in(line: Str) -> List<Int> {
  runs = unicode.split_where(line, c => not c.is_digit() and c != '.' and c != ',')
  runs.flat_map(run => {
    digits = run.trim_chars(ascii_set(".,"))
    [digits.replace(",", ""), digits.replace(",", ".")].filter_map(text => Money.read(text)?.units)
  })
}

type Exclusion = Int where 0 <= it < exclusions.size

const exclusions = ["closed", "stop sale", "stop-sale", "not", "excluding", "apart from"]

// The second season's heading has some words and then the dates that they leave out.
fn excluding_page(words: Str, cells: (Str, Str)) -> Text {
  heading = each(
    "Room | Jan | Winter ({words} Nov)\n | | Dec",
    "Room | Jan | All year, {words} in Jul-Aug",
    "Room | Jan | Low {words}: 2027-11-05",
    "Room | Jan | Low, {words} for works on 5 Dec\n | | Dec",
    "Room | Jan | Low ({words} 24/12)\n | | Dec",
    "Room | Jan | Low\n | | Oct-Dec ({words} Sat)",
    "Season | Low | High\nDays {words} in | Jan | Nov",
  )
  "Rates 2027\n{heading}\nA | closed | {cells.0}\nB | 1 | {cells.1}"
}

test "a heading never prices the dates that it leaves out" (
  exclusion: Exclusion,
  capitals: [Bool; 10],
) {
  var typed = ""
  for at, letter in exclusions[exclusion].bytes {
    typed.push_char(Char(if capitals[at] { letter.upper_ascii() } else { letter }))
  }

  page = excluding_page(typed, each(("2", "3"), ("closed", "3"), ("closed", ""), ("-->", "-->")))
  expect Sheet.read(page) fails Fault { message, .. }
    and message.ends_with("list the dates that are in the season")
}

test "a name that ends with \"apart from\" leaves out the dates below it" {
  heading = each("Room | All year apart from\n | Jul-Aug", "Room | All year\nApart from | Jul-Aug")
  expect Sheet.read("Rates 2027\n{heading}\nA | 1") fails Fault { .. }
}

test "a column that offers no room may say so before its dates" {
  (first, second) = each(("closed", "n/a"), ("Stop sale", "\""), ("} -", "}"))
  page = "Rates 2027\nRoom | Jan | {each("Closed", "Not open in")} Nov\nA | 1 | {first}\nB | 2 | {second}"
  expect shown(verdict_on(page, "B", "2027-11-05")) == "not_offered"
}

test "a heading is read if no dates follow such a word on its line, or it's part of a longer word" {
  heading = each(
    "Room | Not refundable\n | Nov",
    "Room | Pool closed\n | Nov",
    "Room | Enclosed garden Nov",
    "Room | Notte Nov",
    "Room | Apart Nov",
    "Prices excluding tax | Nov",
  )
  expect shown(verdict_on("Rates 2027\n{heading}\nA | 1", "A", "2027-11-05")) == "1"
}
