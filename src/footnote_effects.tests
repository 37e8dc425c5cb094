import server/scenarios { CommandResult, run_command }
import ./main { warning, with_tool }
import ./readings {
  Letter, OneToThree, header, rates_around, shown, sources, unfolded_rows, verdict_on,
}
import ./sheet { Sheet }

test "a footnote overrides the cell that it marks, on its own dates" {
  body = "A | 1 | 2* | 3 | 4\nB | 1 | 2 | 3 | 4\n* 1-3 Feb: 9"
  expect unfolded_rows(body) == ["1 9 3 4", "1 2 3 4"]
  expect shown(verdict_on(header + body, "A", "2027-02-03")) == "9"
  expect shown(verdict_on(header + body, "A", "2027-02-04")) == "2"
  expect sources(body, "A", "2027-02-01") == ["4: footnote *"]
}

test "a mark on a name, a season or the corner covers a row, a column or all" {
  page = """
    Room (c) | Jan 2027 | Feb 2027 (b)
    A (a)    | 1        | 2
    B (4)    | 3        | 4
    (a) 1 Jan, 1 Feb, 1 Jun: 10
    (b) 2 Feb: 20
    (c) 3 Jan: 30
    """
  nights_tried = ["01-01", "02-01", "06-01", "02-02", "01-03"]
  expect nights_tried.map(day => shown(verdict_on(page, "A", "2027-{day}")))
    == ["10", "10", "10", "20", "30"]
  expect nights_tried.map(day => shown(verdict_on(page, "B (4)", "2027-{day}")))
    == ["3", "4", "no_season", "20", "30"]
}

test "a numbered mark counts on a name or a season if it has a footnote, and in a cell always" {
  page = """
    Room   | Jan 2027 | Feb 2027 (12)
    A (1)  | 1        | 2
    B      | 3 (2)    | 4
    (1) 1 Jan: 10
    (12) 1 Feb: 20
    """
  expect ["01", "02"].map(month => shown(verdict_on(page, "A", "2027-{month}-01"))) == ["10", "20"]
  expect ["01", "02"].map(month => shown(verdict_on(page, "B", "2027-{month}-01")))
    == ["unclear", "20"]
}

test "a raised number on a name is a mark, unless it squares a unit" {
  others = "B² | 1 | 2 | 3 | 4\n² 1 Jan: 9"
  expect unfolded_rows("Double room² | 1 | 2 | 3 | 4\n{others}")[0] == "9 2 3 4"
  expect unfolded_rows("Loft 400 ft² | 1 | 2 | 3 | 4\n{others}")[0] == "1 2 3 4"
}

test "a numbered mark on a name isn't lost with its footnote, or in a list" {
  others = "B (1)(2) | 1 | 2 | 3 | 4\n(1) 1 Jan: 9\n(2) 1 Feb: 8"
  expect unfolded_rows("{each("A³", "A [3]", "A¹²")} | 1 | 2 | 3 | 4\n{others}")[0]
    == "unclear unclear unclear unclear"
  expect unfolded_rows("{each("A (1,2)", "A [1, 2]")} | 1 | 2 | 3 | 4\n{others}")[0] == "9 8 3 4"
}

test "a mark means the same however it's spelled, and whatever it follows" (
  letters: List<Letter>,
  labels: (OneToThree, OneToThree?),
  has_third_footnote: Bool,
) {
  var name = "The"
  for letter in letters.first_items(3) { name.push(letter) }
  if letters.size > 3 { name.add(each("m", "ft")) }
  numbers = Set.of([labels.0, labels.1 else labels.0]).keys()
  raised = numbers.map(number => ["¹", "²", "³"][number - 1])
  digits = numbers.map(number => "{number}")
  mark = each(raised.join(","), raised.join(" "), "[{digits.join(", ")}]", "[{digits.join("][")}]")

  // Room B uses each footnote too, so that a lost mark leaves no warning behind.
  notes = "B (1)(2) | 1 | 2\n(1) 1 Jan: 11\n(2) 2 Jan: 12"
    + (if has_third_footnote { "\n(3) 3 Jan: 13" } else { "" })
  page = each(
    "Room | Jan 2027 | Feb 2027\n{name}{mark} | 1 | 2\n{notes}",
    "Room | {name}{mark} Jan 2027 | Feb 2027\n{name} | 1 | 2\n{notes}",
    "Room | Jan 2027 | Feb 2027\n{name} | 1{mark} | 2\n{notes}",
  )

  for day in 1..=2 {
    expected: Text = if numbers.has(3) and not has_third_footnote {
      "unclear"
    } else if numbers.has(day) {
      "1{day}"
    } else {
      "1"
    }

    expect shown(verdict_on(page, name, "2027-01-0{day}")) == expected
  }
}

test "a mark travels with its cell, but not with a room's name" {
  body = """
    A  | 1* | --> | } 3* | 4
    B† | "  | 2   | }    | *
    C  | "  | "   | 3    |
    * 1 Jan, 1 Feb, 1 Mar, 1 Apr: 9
    † 1 Feb: 8
    """
  expect unfolded_rows(body) == ["9 9 9 4", "9 8 9 9", "9 2 3 blank"]
  expect shown(verdict_on(header + body, "B", "2027-04-02")) == "blank"
}

test "a closed cell is opened by a mark that's carried to it, and not by its room's" {
  body = """
    A  | closed* | n/a | -      | 4
    B  | "       | 2   | closed | 4
    C† | 1       |     | "      | on request
    * 1 Jan: 9
    † 1 Feb, 1 Mar, 1 Apr: 8
    """
  expect unfolded_rows(body)
    == ["9 not_offered not_offered 4", "9 2 not_offered 4", "1 8 conflict conflict"]
}

test "a footnote that repeats a closed cell doesn't let a narrower one open it" {
  row = each("A*† | closed | 2 | 3 | 4", "A* | closed† | 2 | 3 | 4")
  body = "{row}\n* 1 Jan: 9\n† 1-9 Jan: closed"
  expect unfolded_rows(body) == ["conflict 2 3 4"]
  expect sources(body, "A", "2027-01-01") == ["3: footnote *", "2: A / Jan 2027"]
  expect sources(body, "A", "2027-01-02") == ["4: footnote †"]
}

test "the narrower of two footnotes wins, and equals conflict" {
  body = """
    A | 1*† | 2*† | 3*† | 4*†
    * 1-9 Jan: 10; 1-9 Feb: 20; 1-9 Mar: 30; 30 Mar - 1 Apr: 40
    † 1-2 Jan: 11; 1-9 Feb: 21; 1-9 Mar: 30; 1-9 Apr: 41
    """
  expect unfolded_rows(body) == ["11 conflict 30 conflict"]
}

test "a footnote for days of the week keeps to the marked seasons" {
  // 1 February and 1 March 2027 are both Mondays.
  expect unfolded_rows("A | 1 | 2* | 3 | 4\n* Sun-Mon: 9") == ["1 9 3 4"]
}

test "a footnote's date with no year is the one in the marked season" {
  page = "2027\nRoom | 1 Jan - 19 Dec | 20 Dec - 6 Jan\nA | 1 | 2*\nB† | 1 | 2\n* 2 Jan: 9\n† 30 Dec - 2 Jan: 8"
  days = ["2026-12-31", "2027-01-02", "2028-01-02"]
  expect days.map(day => shown(verdict_on(page, "A", day))) == ["no_season", "1", "9"]
  expect days.map(day => shown(verdict_on(page, "B", day))) == ["no_season", "8", "8"]
}

test "a footnote that can't be followed leaves its nights unpriced" {
  row = "A | 1 | 2* | 3 | 4\n"
  unknown_nights =
    each("", "*", "* half price", "* 30 Feb: 9", "* Easter: 9", "* 5 Feb: 9\n  on top")
  expect unfolded_rows(row + unknown_nights) == ["1 unclear 3 4"]
  expect unfolded_rows(row + "* 1 Feb: +30") == ["1 unclear 3 4"]
  expect unfolded_rows(row + "* 2 Feb: +30") == ["1 2 3 4"]
  expect unfolded_rows(row + "* 1 Feb: closed") == ["1 not_offered 3 4"]
}

test "a footnote that can't be read may be about the nights that it doesn't name" {
  // 1 February 2027 is a Monday.
  words = each(
    "Only on Fri, Sat",
    "Closed except on Fri, Sat",
    "Valid from 10 to 20 Feb",
    "Closed at Carnival and on 20 Feb",
    "20 Feb: 9 otherwise 8",
  )
  expect unfolded_rows("A | 1 | 2* | 3 | 4\n* {words}") == ["1 unclear 3 4"]
}

type ChangeWord = Int where 0 <= it < change_words.size

const change_words = ["+30", "10% off", "supplement", "half price", "€9 per person", "free"]

test "a footnote's dates are all its nights only if each of its other words is known" (
  known: (ChangeWord, ChangeWord?),
  letters: List<Letter>,
) {
  var words: List<Text> = [change_words[known.0]]
  if known.1 is some(second) { words.push(change_words[second]) }

  // No English word begins with "zq", so this one could mean anything, such as "except".
  var strange = "zq"
  for letter in letters.first_items(8) { strange.push(letter) }
  (before, after) = each(("20 Feb: ", ""), ("", " on 20 Feb"), ("", " from 20 to 21 Feb"))
  for at in 0..=words.size {
    mixed = words[..at] + [strange] + words[at..]
    expect rates_around("{before}{mixed.join(" ")}{after}") == ["1", "unclear", "unclear"]
  }

  expect rates_around("{before}{words.join(" ")}{after}") == ["1", "2", "unclear"]
}

test "a footnote's nights are unpriced where its marks and its dates disagree" {
  expect unfolded_rows("A | 1 | 2* | 3 | 4\nB | 1 | 2 | 3 | 4\n* 1 Feb - 1 Mar: 9")
    == ["1 9 unclear 4", "1 2 3 4"]
  unmarked = "A | 1 | 2 | 3 | 4\n* 1 Mar: 9"
  expect unfolded_rows(unmarked) == ["1 2 unclear 4"]
  expect Sheet.read(header + unmarked).warnings.map(warning => warning.line) == [3]
}

test "a footnote may follow a table of tabs" {
  expect shown(verdict_on("Room\tJan 2027\nA\t1*\n*\t1 Jan: 9", "A", "2027-01-01")) == "9"
}

test "a footnote opens a closed cell only if it's marked on that cell" with scenarios {
  page = """
    Rates 2027
    Room | 1-7 Jun | 8-14 Jun†
    Single* | closed | 90
    Suite | closed (a) | closed

    * Sat: 100
    † 14 Jun: 150
    (a) 5 Jun: 300
    """
  stdout = """
    Rates 2027

    Room    First night  Last night         Rate  Source
    Single  2027-06-01   2027-06-04  not offered  closed on line 3 (Single / 1-7 Jun)
    Single  2027-06-05   2027-06-05     CONFLICT  100 on line 6 (footnote *); against closed on line 3 (Single / 1-7 Jun)
    Single  2027-06-06   2027-06-07  not offered  closed on line 3 (Single / 1-7 Jun)
    Single  2027-06-08   2027-06-11        90.00  90 on line 3 (Single / 8-14 Jun)
    Single  2027-06-12   2027-06-12       100.00  100 on line 6 (footnote *)
    Single  2027-06-13   2027-06-13        90.00  90 on line 3 (Single / 8-14 Jun)
    Single  2027-06-14   2027-06-14       150.00  150 on line 7 (footnote †)
    Suite   2027-06-01   2027-06-04  not offered  closed on line 4 (Suite / 1-7 Jun)
    Suite   2027-06-05   2027-06-05       300.00  300 on line 8 (footnote (a))
    Suite   2027-06-06   2027-06-07  not offered  closed on line 4 (Suite / 1-7 Jun)
    Suite   2027-06-08   2027-06-13  not offered  closed on line 4 (Suite / 8-14 Jun)
    Suite   2027-06-14   2027-06-14     CONFLICT  150 on line 7 (footnote †); against closed on line 4 (Suite / 8-14 Jun)

    """
  with_tool(() => {
    expect run_command("rates -", input: page) == CommandResult { exit_code: 1, stdout }
  })
}

test "a mark with no footnote and a footnote with no mark are both reported" with scenarios {
  page = """
    Year: 2027
    Room   | Jul
    Single | 80†
    Twin   | 100

    * 5 Jul: 200
    """
  stdout = """
    Year: 2027

    Room    First night  Last night     Rate  Source
    Single  2027-07-01   2027-07-04  UNCLEAR  a mark with no footnote on line 3 (†)
    Single  2027-07-05   2027-07-05  UNCLEAR  a mark with no footnote on line 3 (†); against nothing points to "5 Jul: 200" on line 6 (footnote *)
    Single  2027-07-06   2027-07-31  UNCLEAR  a mark with no footnote on line 3 (†)
    Twin    2027-07-01   2027-07-04   100.00  100 on line 4 (Twin / Jul)
    Twin    2027-07-05   2027-07-05  UNCLEAR  nothing points to "5 Jul: 200" on line 6 (footnote *)
    Twin    2027-07-06   2027-07-31   100.00  100 on line 4 (Twin / Jul)

    """
  stderr = warning(6, "5 Jul: 200")
  with_tool(() => {
    expect run_command("rates -", input: page) == CommandResult { exit_code: 1, stdout, stderr }
  })
}
