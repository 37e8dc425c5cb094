// The lines that are in neither the table nor a footnote, and conditions in the corner.
import server/scenarios { CommandResult, run_command }
import ./main { csv_headings, november_stay, warning, with_tool }
import ./readings { Letter, header, shown, verdict_on, warned_lines }
import ./sheet { Sheet }
import ./typing { Style, small_table }

const two_seasons = "Rates 2027\nRoom | Jan-Jun | Jul-Dec\nSingle | 80 | 90"

const two_seasons_listed = """
  Rates 2027

  Room    First night  Last night   Rate  Source
  Single  2027-01-01   2027-06-30  80.00  80 on line 3 (Single / Jan-Jun)
  Single  2027-07-01   2027-12-31  90.00  90 on line 3 (Single / Jul-Dec)

  """

test "a condition below the table is warned of, and the stay keeps its price" with scenarios {
  stdout = """
    Rates 2027

    Night            Rate  Source
    Mon 2027-11-15  90.00  90 on line 3 (Single / Jul-Dec)
    Total           90.00  1 night in Single

    """
  with_tool(() => {
    expect run_command(november_stay, input: "{two_seasons}\n\nHotel closed in November\n")
      == CommandResult { exit_code: 1, stdout, stderr: warning(5, "Hotel closed in November") }
  })
}

test "each line below the table is warned of in order, in any alphabet" with scenarios {
  stdout = csv_headings
    + "Single,2027-01-01,2027-06-30,priced,80.00,,80 on line 3 (Single / Jan-Jun),\n"
    + "Single,2027-07-01,2027-12-31,priced,90.00,,90 on line 3 (Single / Jul-Dec),\n"
  (first, second) = ("All rates are per person", "Weekend supplement applies")
  greek = "Κλειστά τον Νοέμβριο"
  with_tool(() => {
    expect run_command("rates - --csv", input: "{two_seasons}\n\n{first}\n{second}\n")
      == CommandResult { exit_code: 1, stdout, stderr: warning(5, first) + warning(6, second) }
    expect run_command("rates - --csv", input: "{two_seasons}\n\n{greek}\n")
      == CommandResult { exit_code: 1, stdout, stderr: warning(5, greek) }
  })
}

test "a line that begins with Note: is warned of too" with scenarios {
  note = "Note: rates not valid during trade fairs"
  page = "Rates 2027\nRoom      Jan-Jun   Jul-Dec\nSingle    80        90\n\n{note}\n"
  with_tool(() => {
    expect run_command("rates -", input: page)
      == CommandResult { exit_code: 1, stdout: two_seasons_listed, stderr: warning(5, note) }
  })
}

test "a line after a footnote isn't part of it unless it's indented" with scenarios {
  page = "{two_seasons}*\n\n* 15 Nov: 120\nChristmas on request\n"
  stdout =
    csv_headings + "Single,2027-11-15,2027-11-15,priced,120.00,,120 on line 5 (footnote *),\n"
  with_tool(() => {
    expect run_command("{november_stay} --csv", input: page)
      == CommandResult { exit_code: 1, stdout, stderr: warning(6, "Christmas on request") }
  })
}

test "footnotes, empty lines and lines of signs get no warning" with scenarios {
  page = two_seasons.replace("Single", "Single (a)")
    + "\n\n(a) Breakfast included\n    Garden view\n\n~~~ / ~~~\n\n"
  stdout = two_seasons_listed
    + "\nSingle / Jan-Jun, Jul-Dec: Breakfast included (footnote (a) on line 5)"
    + "\nSingle / Jan-Jun, Jul-Dec: Garden view (footnote (a) on line 6)\n"
  with_tool(() => {
    expect run_command("rates -", input: page) == CommandResult { stdout }
  })
}

test "a condition is warned of even where it could be a room with no prices" with scenarios {
  page = each(
    "Rates 2027\nRoom type          Jan-Jun   Jul-Dec\nSingle             80        90\nClosed 10-20 Nov",
    "Rates 2027\nRoom\tJan-Jun\tJul-Dec\nSingle\t80\t90\nClosed 10-20 Nov\t\t",
  )
  with_tool(() => {
    ran = run_command(november_stay, input: page)
    expect ran.exit_code == 1 and ran.stderr == warning(4, "Closed 10-20 Nov")
    expect ran.stdout.contains("UNCLEAR")
  })
}

test "a condition above the table reaches whoever reads the CSV" with scenarios {
  with_tool(() => {
    expect run_command("rates - --csv", input: "Hotel closed in July\n{two_seasons}")
      == CommandResult {
        exit_code: 1,
        stdout: csv_headings
          + "Single,2027-01-01,2027-06-30,priced,80.00,,80 on line 4 (Single / Jan-Jun),\n"
          + "Single,2027-07-01,2027-12-31,priced,90.00,,90 on line 4 (Single / Jul-Dec),\n",
        stderr: warning(1, "Hotel closed in July"),
      }
  })
}

test "a condition in the corner is warned of, and the stay keeps its price" with scenarios {
  page = """
    Rates 2027
    Room (per person) | Jan-Jun | Jul-Dec
    Double | 80 | 90
    """
  stdout = """
    Rates 2027

    Night            Rate  Source
    Mon 2027-11-15  90.00  90 on line 3 (Double / Jul-Dec)
    Total           90.00  1 night in Double

    """
  with_tool(() => {
    expect run_command(november_stay.replace("Single", "Double"), input: page)
      == CommandResult { exit_code: 1, stdout, stderr: warning(2, "Room (per person)") }
  })
}

// A line below the table. Its first piece is apart from the rest so that it always has one.
type Below = empty | rule | footnote | closure | loose(Piece, List<Piece>)
type Piece = Int where 0 <= it < words.size + signs.size

const words = [
  "Hotel closed in November",
  "per person",
  "Thanks",
  "Note:",
  "x",
  "7",
  "é",
  "Κλειστά",
  "закрыто",
  "休業",
  "مغلق",
  "٣",
  "７",
]

const signs = ["~~~", "/", "…", "€", "!", "—", "★"]

fn Below.text(self) -> Text {
  match self {
    :empty => ""
    :rule => "-----"
    :footnote => "* Sea view"
    :closure => "Closed 1 Mar"
    :loose(first, rest) => ([first] + rest)
      .map(piece => if piece < words.size { words[piece] } else { signs[piece - words.size] })
      .join(" ")
  }
}

fn Below.has_words(self) -> Bool {
  match self {
    :empty | :rule => false
    :footnote | :closure => true
    :loose(first, rest) => first < words.size or rest.any(piece => piece < words.size)
  }
}

test "each line of words below the table is in a footnote, or else gets one warning" (
  drawn: List<(Below, Bool)>,
  is_stay: Bool,
  as_csv: Bool,
) with scenarios {
  lines = drawn.first_items(8)
  divider = each(" | ", "\t", "     ")
  room = if lines.any(((line, _)) => line is :footnote) { "Twin*" } else { "Twin " }
  rows = [["Room ", "Jan-Jun", "Jul-Dec"], [room, "     80", "     90"]]

  // `bare` is the same sheet, with only those lines below the table that may change its rates.
  var page = "Rates 2027\n{rows[0].join(divider)}\n{rows[1].join(divider)}\n\n"
  var bare = copy page, warnings = "", footnote_indent: Int? = none
  for index, (line, is_indented) in lines {
    indent = if is_indented { 2 } else { 0 }
    goes_on = line is :closure | :loose(_, _) and footnote_indent is some(open) and indent > open
    if not goes_on {
      footnote_indent = if line is :footnote { indent } else { none }
    }

    is_in_footnote = footnote_indent is not none

    typed = " ".repeat(indent) + line.text() + "\n"
    page.add(typed)
    bare.add(if is_in_footnote or line is :closure { typed } else { "\n" })
    if line.has_words() and not is_in_footnote { warnings.add(warning(index + 5, line.text())) }
  }

  command = (if is_stay { november_stay.replace("Single", "Twin") } else { "rates -" })
    + (if as_csv { " --csv" } else { "" })
  with_tool(() => {
    without = run_command(command, input: bare)
    expect run_command(command, input: page) == CommandResult {
      exit_code: if warnings.is_empty() { without.exit_code } else { 1 },
      stdout: without.stdout,
      stderr: warnings,
    }
  })
}

type Condition = closed | stop_sale | per_person
type Place = first_line | last_line | centered | corner | lower_corner

test "a line or a corner gets one warning just when it states a condition" (
  condition: Condition,
  place: Place,
  style: Style,
  is_shouted: Bool,
  is_stay: Bool,
  as_csv: Bool,
) with scenarios {
  said = condition.name.replace("_", " ")
  (phrase, is_stated) = each(
    ("Room ({said})", true),
    ("Rooms: {said} in July", true),
    ("Room {said} at weekends", true),
    ("Room en{said}", false),
    ("Room {said}nel", false),
  )

  text = if is_shouted { phrase.upper_ascii() } else { phrase }
  (page, line): (Text, Int) = match place {
    :first_line => ("{text}\nRates 2027\n{small_table(style)}", 1)
    :last_line => ("Rates 2027\n{text}\n{small_table(style)}", 2)
    :centered => ("Rates 2027\n   {text}\n{small_table(style)}", 2)
    :corner => ("Rates 2027\n\n{small_table(style, text)}", 3)
    :lower_corner => ("Rates 2027\n{style.row(["", "Low", "High"])}\n{small_table(style, text)}", 3)
  }

  with_tool(() => {
    command =
      (if is_stay { november_stay } else { "rates -" }) + (if as_csv { " --csv" } else { "" })
    ran = run_command(command, input: page)
    expect ran.stdout.contains("90.00")
    expect ran.stderr == if is_stated { warning(line, text) } else { "" }
    expect ran.exit_code == if is_stated { 1 } else { 0 }
  })
}

test "a price or a closure outside the footnotes puts its nights in doubt" {
  row = "A | 1 | 2 | 3 | 4\n"
  page = each(
    "1 Mar: 9\n" + header + row,
    "* 1 Mar: 9\n" + header + row,
    "Stop sale 1 Mar\n" + header + row,
    header + row + "Closed 1 Mar",
    header + row + " | * | | |\n* 1 Mar: 9",
  )
  expect shown(verdict_on(page, "A", "2027-03-01")) == "unclear"
  expect shown(verdict_on(page, "A", "2027-03-02")) == "3"
  expect Sheet.read(page).warnings.size == 1
  expect Sheet.read("Valid from 1 Jan to 30 Apr 2027\n" + header + row).warnings.is_empty()
}

test "each line after the last price is warned of, however near it is to the table" (
  drawn: List<(List<Letter>, Bool)>,
) {
  (divider, padding) = each(("\t", "\t"), ("\t", ""), ("        ", ""))
  var page = "Room{divider}Jan 2027\nTwin{divider}80", expected = List<Int>()
  for (letters, follows_gap) in drawn.first_items(4) {
    page.add(if follows_gap { "\n{padding}\nNo " } else { "\nNo " })
    for letter in letters.first_items(5) { page.push(letter) }

    // The number keeps two lines from being one room twice.
    expected.push(page.lines().size)
    page.add("{expected.size}{padding}")
  }

  expect warned_lines(Sheet.read(page)) == expected
}
