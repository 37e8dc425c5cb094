// Which footnotes are only remarks, what a note may still do, and the ways to say "closed".
import server/scenarios { CommandResult, run_command }
import ./main { with_tool }
import ./readings { header, outcome_of, rates_around, shown, unfolded_rows, verdict_on }
import ./sheet { Sheet }

test "a remark is passed on, and changes no price" {
  body = "A | 1* | 2* | 3† | 4\n* With breakfast\n† Note: for 2 adults"
  expect unfolded_rows(body) == ["1 2 3 4"]
  expect Sheet.read(header + body).rooms[0].remarks == [
    "Jan 2027, Feb 2027: With breakfast (footnote * on line 3)",
    "Mar 2027: Note: for 2 adults (footnote † on line 4)",
  ]
}

test "a price straight after Note: leaves its nights unclear, and is still passed on" {
  note = each("Note: 20 Feb: 9", "NOTE:€9 on 20 Feb.")
  expect rates_around(note) == ["1", "2", "unclear"]
  expect Sheet.read("{header}A | 1 | 2* | 3 | 4\n* {note}").rooms[0].remarks
    == ["Feb 2027: {note} (footnote * on line 3)"]
  expect rates_around("Note: 30 Feb: 9") == ["1", "unclear", "unclear"]
  expect rates_around("Note: dinner on 20 Feb costs 9") == ["1", "2", "2"]
}

test "a closure or a supplement straight after Note: counts as it does later, and is a remark" {
  (words, rates) = each(
    ("closed 20 Feb", "1 2 not_offered"),
    ("20 Feb: on request", "1 2 not_offered"),
    ("20 Feb: hotel closed", "1 2 unclear"),
    ("20 Feb: +30", "1 2 unclear"),
    ("+10% on 20 Feb", "1 2 unclear"),
    ("Surcharge of €30 per person on 20 Feb.", "1 2 unclear"),
    ("20 Feb: +20,50", "1 unclear unclear"),
    ("CLOSED ON 20 FEB", "1 unclear unclear"),
    ("+30 ON 20 FEB", "1 unclear unclear"),
    ("closed 30 Feb", "1 unclear unclear"),
    ("closed 31 Jan", "unclear 2 2"),
  )
  expect rates_around("Note: {words}").join(" ") == rates
  expect rates_around("Note: sea view; {words}").join(" ") == rates
  expect Sheet.read("{header}A | 1 | 2* | 3 | 4\n* Note: {words}").rooms[0].remarks
    == ["Feb 2027: Note: {words} (footnote * on line 3)"]
}

test "anything else straight after Note: is only a remark" {
  words = each(
    "closed",
    "+30",
    "20 Feb: pool closed",
    "20 Feb: gala dinner",
    "20 Feb: 10% off",
    "20 Feb: min 3 nights",
  )
  expect rates_around("Note: {words}") == ["1", "2", "2"]
}

test "a closure after Note: that's in no footnote only gets a warning" {
  (note, table) = ("Note: closed 1 Mar\n", header + "A | 1 | 2 | 3 | 4\n")
  page = each(note + table, table + note)
  expect shown(verdict_on(page, "A", "2027-03-01")) == "3" and Sheet.read(page).warnings.size == 1
}

test "a stop sale isn't a remark" {
  body = "A | 1* | 2† | stop sale | 4\n* Stop sale\n† Stop sale 1-9 Feb"
  expect unfolded_rows(body) == ["unclear not_offered not_offered 4"]
}

test "a bus stop, or a sale of something else, is a remark" {
  remark = each("By the bus stop", "Wine for sale", "Bus stop, sale of tickets")
  expect unfolded_rows("A | 1* | 2 | 3 | 4\n* {remark}") == ["1 2 3 4"]
}

type Wording = Int where 0 <= it < wordings.size

// The words before and after a closure.
const wordings = [
  ("", ""),
  ("Hotel ", ""),
  ("", " for works"),
  ("", " 5-9 Jan"),
  ("", ": 5-9 Jan"),
  ("", " on Sat"),
  ("", " in Jan"),
  ("", " from 5 to 9 Jan."),
  ("", " except on Sat"),
  ("5-9 Jan: ", ""),
  ("5-9 Jan: hotel ", ""),
  ("5 Jan: 9; ", " 6 Jan"),
  ("Note: ", ""),
]

test "\"stop sale\" does what \"closed\" does, in any place, wording and case" (
  wording: Wording,
  capitals: [Bool; 9],
) {
  var typed = ""
  for at, letter in each("stop sale", "stop-sale").bytes {
    typed.push_char(Char(if capitals[at] { letter.upper_ascii() } else { letter }))
  }

  page = each(
    "@\n{header}A | 1 | 2 | 3 | 4",
    "@ | Jan 2027\nA | 1",
    "Room | Jan 2027\n@ | Feb 2027\nA | 1",
    "{header}A† | @ | --> | 3 | 4\nB | \" | 2 | 3 | 4\n† Sat: 9",
    "{header}A | 1* | 2 | 3 | 4\n* @",
    "{header}A* | 1 | 2 | 3 | 4\n* Sea view\n  @",
    "{header}A | 1 | 2 | 3 | 4\n* @",
    "{header}A | 1 | 2 | 3 | 4\n@",
  )
  (before, after) = wordings[wording]
  expect outcome_of(page.replace("@", before + typed + after)).replace(typed, "closed")
    == outcome_of(page.replace("@", before + "closed" + after))
}

test "neither a stop sale nor a dinner's price is sold" with scenarios {
  page = """
    Rates 2027
    Room | Jul-Dec
    Single | 90*
    Double | 120†
    Twin | 125 (a)
    Suite | stop sale

    * Stop sale
    † Stop sale 1-9 Jul
    (a) Note: gala dinner
        31 Dec: 30
    """
  stdout = """
    Rates 2027

    Room    First night  Last night         Rate  Source
    Single  2027-07-01   2027-12-31      UNCLEAR  can't read "Stop sale" on line 8 (footnote *)
    Double  2027-07-01   2027-07-09  not offered  Stop sale on line 9 (footnote †)
    Double  2027-07-10   2027-12-31       120.00  120 on line 4 (Double / Jul-Dec)
    Twin    2027-07-01   2027-12-30       125.00  125 on line 5 (Twin / Jul-Dec)
    Twin    2027-12-31   2027-12-31      UNCLEAR  can't read "31 Dec: 30" on line 11 (footnote (a))
    Suite   2027-07-01   2027-12-31  not offered  stop sale on line 6 (Suite / Jul-Dec)

    Twin / Jul-Dec: Note: gala dinner (footnote (a) on line 10)

    """
  with_tool(() => {
    expect run_command("rates -", input: page) == CommandResult { exit_code: 1, stdout }
  })
}

test "a closure in a note counts, and terms are unclear unless they're asked for" with scenarios {
  page = """
    Rates 2027 in EUR
    Room   | 1-9 Jul
    Single | 80*
    Double | 120†
    Suite  | 200‡

    * Note: closed 3-4 Jul
    † 5 Jul: +25
    ‡ Minimum stay 3 nights
    """
  stdout = """
    Rates 2027 in EUR

    Room    First night  Last night     Rate EUR  Source
    Single  2027-07-01   2027-07-02        80.00  80 on line 3 (Single / 1-9 Jul)
    Single  2027-07-03   2027-07-04  not offered  closed on line 7 (footnote *)
    Single  2027-07-05   2027-07-09        80.00  80 on line 3 (Single / 1-9 Jul)
    Double  2027-07-01   2027-07-04       120.00  120 on line 4 (Double / 1-9 Jul)
    Double  2027-07-05   2027-07-05      UNCLEAR  can't read "5 Jul: +25" on line 8 (footnote †)
    Double  2027-07-06   2027-07-09       120.00  120 on line 4 (Double / 1-9 Jul)
    Suite   2027-07-01   2027-07-09      UNCLEAR  can't read "Minimum stay 3 nights" on line 9 (footnote ‡)

    Single / 1-9 Jul: Note: closed 3-4 Jul (footnote * on line 7)

    """
  with_tool(() => {
    expect run_command("rates -", input: page) == CommandResult { exit_code: 1, stdout }
  })
}
