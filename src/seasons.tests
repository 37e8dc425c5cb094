import server/scenarios { CommandResult, run_command }
import ./layout { Layout }
import ./main { refusal, with_tool }
import ./page { Line }

const year_2027 = TitleFacts { start: time.Date.of(2027, 1, 1) }

fn season_of(header: Str, facts: TitleFacts = year_2027) -> Text {
  prices = " | 80".repeat(header.lines()[0].count("|"))
  season = read(Layout.read("{header}\nSingle{prices}").header, facts)[0]
  spans =
    season.nights.spans.map(span => "{nights.date_of(span.first)}/{nights.date_of(span.last)}")
  "{season.name}: {spans.join(" ")}"
}

test "a heading has a name and dates, on one line or several" {
  header = each(
    "Room | High 1 Jul - 31 Aug",
    "Room | High: Jul-Aug",
    "Room | High (1 Jul - 31 Aug)",
    "Room | High\n | 1 Jul - 31 Aug",
    "Room | High\n | 1 Jul -\n | 31 Aug",
    "Room | High\n | 1-31 Jul\n | 1-31 Aug",
    "Season | High\nFrom | 1 Jul\nTo | 31 Aug",
  )
  expect season_of(header) == "High: 2027-07-01/2027-08-31"
}

test "no line of a heading's dates is lost" {
  header = each(
    "Room | 1-31 Jul\n | 1-30 Sep",
    "Room | High\n | 1-31 Jul\nAlso | 1-30 Sep",
    "Room | High\n | 1 Jul -\n | 31 Jul\n | 1-30 Sep",
    "Season | High\nFrom | 1 Jul\nTo | 31 Jul\nFrom | 1 Sep\nTo | 30 Sep",
    "Room | | Low\n | 1-31 Jul | 1-31 Jan\n | 1-30 Sep |",
    "Room | High | Low\nDates | 1-31 Jul | 1-31 Jan\nAlso | 1-30 Sep |",
  )
  expect season_of(header).ends_with(": 2027-07-01/2027-07-31 2027-09-01/2027-09-30")
}

test "a year at one end of a range is enough, but not for another range" {
  expect season_of(
    each("Room | Xmas 20 Dec 2027 - 6 Jan", "Room | Xmas 20 Dec - 6 Jan 2028"),
    TitleFacts {},
  ) == "Xmas: 2027-12-20/2028-01-06"
  expect season_of("Room | Jul 2027, Sep", TitleFacts {}) fails Fault {
    line: 1,
    message: `"Jul 2027, Sep" has no year: add a line such as "Year: 2027" above the table`,
  }
}

test "a name may be missing, or look like a date" {
  expect season_of("Room | 1-3 May") == "1-3 May: 2027-05-01/2027-05-03"
  expect season_of("Room | May\n | 1-3 May") == "May: 2027-05-01/2027-05-03"
  expect season_of("Room | Season 2\n | 1-3 May") == "Season 2: 2027-05-01/2027-05-03"
}

test "a season that's named for days of the week has only those" {
  expect season_of("Room | Fri-Sat\n | 1-8 Jul") == "Fri-Sat: 2027-07-02/2027-07-03"
}

test "a name may have such words if its dates leave no doubt" {
  expect season_of("Room | Easter weekend\n | 26-29 Mar") == "Easter weekend: 2027-03-26/2027-03-29"
  expect season_of("Room | Weekend\n | 26-30 Mar") fails Fault { .. }
  expect season_of("Room | Weekdays\n | Mon-Sat in 1-6 Mar") == "Weekdays: 2027-03-01/2027-03-06"
  expect season_of("Room | Year end 27-31 Dec") == "Year end: 2027-12-27/2027-12-31"
  expect season_of("Room | High from 1 to 9 Jul").ends_with(": 2027-07-01/2027-07-09")
  expect season_of("Room | Fair\nFrom | 1 Jul\nTo | 1 Jul") == "Fair: 2027-07-01/2027-07-01"
}

test "a season's dates are never guessed" {
  expect season_of("Room | High") fails Fault { message: "the season \"High\" has no dates", .. }
  expect season_of(
    each(
      "Room | Low 31 Feb - 31 Mar",
      "Room | Low 1/2 - 31/3",
      "Room | Fri-Sat",
      "Room | Mon in 1-2 Jul",
    )
  ) fails Fault { line: 1, .. }
  expect season_of("Room | | Jul") fails Fault { message: "a column has no heading", .. }
  expect season_of("Room | Jul", TitleFacts {}) fails Fault { .. }
  expect season_of("Room | Jul 2028", TitleFacts {}) == "Jul 2028: 2028-07-01/2028-07-31"
}

test "whole months on a heading's first line are dates, and not its name" {
  header = each("Room | Jan-Mar\n | Nov-Dec", "Room | Low Jan-Mar\n | 1 Nov - 31 Dec")
  expect season_of(header).ends_with(": 2027-01-01/2027-03-31 2027-11-01/2027-12-31")
}

test "words that change what a heading's dates mean aren't taken for its name" {
  header = each(
    "Room | Weekend\n | Jul-Aug",
    "Room | High (Fri-Sat)\n | Jul-Aug",
    "Room | All year except Jul",
    "Room | From 1 Jul",
    "Room | Low until 30 Jun",
    "Room | Jul-Aug\n | 1-31 Jul",
  )
  expect season_of(header) fails Fault { line: 1, .. }
}

test "the label of a line of dates isn't ignored" {
  header = each(
    "Room | 1 Jan - 30 Jun\nClosed | 10-20 Nov",
    "Room | 1 Jan - 30 Jun\nRooms closed | 10-20 Nov",
    "Room | Low\nFrom | 1 Jul\nUntil | 31 Aug",
    "Room | Low\nFrom | 1 Jul",
    "Room | Low\nTo | 30 Jun",
    "Room | Low\nFrom date | 1 Jul\nTo date | 31 Aug",
    "Room | Low\nWeekends | Jul-Aug",
  )
  expect season_of(header) fails Fault { .. }
}

type Month = Int where 1 <= it <= 12

// What the words before a heading's dates do to them.
type Lead = names_them | opens_an_end | excludes_them | picks_days

fn Lead.words(self) -> Text {
  match self {
    :names_them => each("Low", "Back to school", "After Easter", "Dates")
    :opens_an_end =>
      each("From", "Low until", "Up to", "Before", "After", "Starting", "Start date", "Ends")
    :excludes_them => each("Except", "Low, not", "All year excl.", "Outside")
    :picks_days => each("Weekends", "Mid-week", "Weekday rate", "High (Fri-Sat)", "Sundays only")
  }
}

test "a heading is refused, or has just the nights that all its lines and labels give" (
  lead: Lead,
  first: Month,
  more: List<Month>,
) {
  months = Set.of([first] + more.first_items(2)).keys()
  lines = months.map(month => Text(time.month_names[month - 1]))
  (words, below) = (lead.words(), lines[1..].map(line => "\n | {line}").join(""))
  header = each(
    "Room | {words} {lines[0]}{below}",
    "Room | {words}\n | {lines[0]}{below}",
    "Room | Low\n{words} | {lines[0]}{below}",
  )

  if lead is :names_them {
    season = read(Layout.read("{header}\nSingle | 80").header, year_2027)[0]
    for day in 0..365 {
      night = (time.Date.of(2027, 1, 1) else panic("a date")).day_number() + day
      expect season.nights.has(night) == months.has(nights.date_of(night).month)
    }
  } else {
    expect season_of(header) fails Fault { .. }
  }

  // A label that isn't known may take these dates out of the season, or end a range with them.
  expect season_of("Room | 1-9 Jan\nZq{words} | {lines[0]}") fails Fault { line: 2, .. }
}

test "a season has to end while the sheet is valid" {
  summer = TitleFacts { start: time.Date.of(2027, 4, 1), end: time.Date.of(2027, 10, 31) }
  expect season_of("Room | 1 Jan - 30 Apr", summer) fails Fault { .. }
  expect season_of("Room | 1-30 Apr, 1 Oct - 1 Nov", summer) fails Fault { .. }
  expect season_of("Room | Oct", summer) == "Oct: 2027-10-01/2027-10-31"
}

test "a season may fill the twelve months from the Valid day, or cross a Valid 1 January" {
  november = TitleFacts { start: time.Date.of(2027, 11, 1) }
  expect season_of("Room | All Nov-Oct", november) == "All: 2027-11-01/2028-10-31"
  expect season_of("Room | Xmas 20 Dec - 6 Jan") == "Xmas: 2027-12-20/2028-01-06"
  expect season_of("Room | Jan, 1 Oct - 1 Nov", november) fails Fault { .. }
  expect season_of("Room | Feb", TitleFacts { start: time.Date.of(2028, 2, 29) }) fails Fault { .. }
}

type Day = Int where 0 <= it < 365
type Length = Int where 1 <= it <= 300

fn day_and_month(night: Int) -> Text {
  date = nights.date_of(night)
  "{date.day} {time.month_names[date.month - 1]}"
}

// The hotel has some real nights in mind, and leaves out their year.
test "a season that runs on the Valid day is placed there, or else refused" (
  valid: Day,
  length: Length,
  nights_before: Day,
) {
  start = (time.Date.of(2027, 3, 1) else panic("a date")).day_number() + valid
  first = start - each(0, nights_before % length)
  last = first + length - 1
  period = "{day_and_month(first)} - {day_and_month(last)}"
  from = TitleFacts { start: nights.date_of(start) }
  if first == start {
    expect season_of("Room | Low {period}", from)
      == "Low: {nights.date_of(first)}/{nights.date_of(last)}"
  } else if day_and_month(start) != "1 January" {
    expect season_of("Room | Low {period}", from) fails Fault { message, .. }
      and message.ends_with("give its year")
  }

  // With a year at either end, there's no doubt.
  expect season_of("Room | Low {period} {nights.date_of(last).year}", from)
    == "Low: {nights.date_of(first)}/{nights.date_of(last)}"
}

test "a winter's spring is never put before its autumn" (first: Month, more: List<Month>) {
  months = Set.of([first] + more.first_items(2)).keys()
  names = months.map(month => Text(time.month_names[month - 1]))
  headings = each(names.join(" | "), names.join(", "))
  parts = Layout.read("Room | {headings}\nSingle{" | 80".repeat(headings.count("|") + 1)}")
  (title, is_winter) = each(
    ("Winter rates 2027", true),
    ("Rates 2027\n(WINTER)", true),
    ("Hotel Winterthur 2027", false),
    ("Winter\nYear: 2027", false),
    ("Winter rates valid from 1 Jan 2027", false),
  )

  given = TitleFacts.read(title.lines().map(text => Line { number: 1, text }))
  if is_winter and months.any(month => month <= 6) and months.any(month => month >= 7) {
    expect read(parts.header, given) fails Fault { message, .. } and message.contains("Valid from")
  } else {
    expect read(parts.header, given) == read(parts.header, year_2027)
  }
}

type NamedYear = Int where 2026 <= it <= 2029

test "a season has a night in its name's one year, or else is refused" (
  year: NamedYear,
  months: (Month, Month),
  valid: Month,
) {
  facts = TitleFacts { start: time.Date.of(2027, each(1, valid), 1) }
  period = "{time.month_names[months.0 - 1]} - {time.month_names[months.1 - 1]}"
  unnamed = season_of("Room | Low\n | {period}", facts) catch _ { return }

  next = year + 1
  (name, has_one_year) = each(
    ("{year}", true),
    ("Early {year}", true),
    ("Fair ({year}), week 2", true),
    ("{year}-early, FY{year}", true),
    ("Winter {year}/{next % 100}", false),
    ("{year} - '{next % 100}", false),
    ("{year} and {next}", false),
    ("Tariff 1{year}", false),
  )

  header = "Room | {name}\n | {period}"
  if has_one_year and not unnamed.contains("{year}-") {
    expect season_of(header, facts) fails Fault { message, .. }
      and message.ends_with("give its year")
  } else {
    expect season_of(header, facts) == unnamed.replace("Low", name)
  }
}

test "a season whose year is in doubt gets the sheet refused" with scenarios {
  straddling = "Valid from 15 Nov 2027\nRoom | Nov-Dec | Jan-Mar\nSingle | 80 | 90\n"
  winter = "Winter rates 2027\nRoom | Dec | Jan-Mar\nSingle | 80 | 90\n"
  with_tool(() => {
    expect run_command("rates -", input: straddling) == refusal(
      `line 2: "Nov-Dec" includes both the Valid day and the day before it: give its year`
    )
    expect run_command("rates -", input: winter) == refusal(
      `line 2: can't tell which year each of this winter's seasons is in: `
        + `add a line such as "Valid from 1 Nov 2027" above the table`
    )
  })
}

test "a season isn't priced in another year than its name gives" with scenarios {
  page = """
    Rates 2027
    Room | Summer 2027 | Early 2028
         | Apr-Dec     | Jan-Mar
    Twin | 100         | 300
    """
  with_tool(() => {
    expect run_command("rates -", input: page)
      == refusal(`line 2: "Early 2028" has no night in 2028: give its year`)
  })
}

test "a boxed table's From and To lines give each season its dates" with scenarios {
  page = """
    Year: 2027
    │ Room │ Low    │ High   │
    │ From │ 1 Apr  │ 1 Jul  │
    │ To   │ 30 Jun │ 31 Aug │
    ├──────┼────────┼────────┤
    │ Twin │ £100   │ £150   │
    """
  stdout = """
    room,first_night,last_night,status,rate,currency,source,remarks
    Twin,2027-06-30,2027-06-30,priced,100.00,GBP,£100 on line 6 (Twin / Low),
    Twin,2027-07-01,2027-07-01,priced,150.00,GBP,£150 on line 6 (Twin / High),

    """
  with_tool(() => {
    expect run_command(
      "stay - --room twin --arrive 2027-06-30 --depart 2027-07-02 --csv",
      input: page,
    ) == CommandResult { stdout }
  })
}
