import server/scenarios { CommandResult, run_command }
import ./main { with_tool }

pub fn facts_of(page: Str) -> TitleFacts {
  TitleFacts.read(page.lines().map(text => Line { number: 1, text }))
}

fn date(text: Str) -> time.Date? { time.Date.parse(text) }

test "the sheet's year comes from a line of its own, or else from the title" {
  page = each("Rates 2027", "Rates (2027)\nTel. 555 0100", "Issued 2026\nYear: 2027", "Year 2027")
  expect facts_of(page) == TitleFacts { start: date("2027-01-01") }
  expect facts_of("Winter 2027/28\nValid from 1 Nov 2027")
    == TitleFacts { start: date("2027-11-01") }
  expect facts_of("Valid: 1 Apr - 31 Oct 2027")
    == TitleFacts { start: date("2027-04-01"), end: date("2027-10-31") }
}

test "a title that could mean two years gives none" {
  page = each("Winter 2027/28", "Winter 2027 - 2028", "Issued 2026\nRates 2027-28", "Rates")
  expect facts_of(page).start is none
}

test "two years with spaces between them give none" {
  expect facts_of("Winter 2027 / 28").start is none
}

type Year = Int where 2000 <= it <= 2098

test "a title gives its year just when the next year isn't joined to it" (year: Year) {
  link = "{each("", " ")}{each("/", "-", "–", "—")}{each("", " ")}"
  short = ((year + 1) % 100).zero_pad(2)
  expect facts_of("Winter {year}{link}{each("{year + 1}", short, "'{short}")}").start is none
  expect facts_of("Rates {year} {each("-", "/")} Hotel Alba").start == time.Date.of(year, 1, 1)
}

test "dates of validity have to be readable, and given once" {
  expect facts_of(
    each("Valid until 31 Oct 2027", "Valid from 1 Nov", "Year: 2027\nYear: 2028")
  ) fails Fault { .. }
}

test "a line with \"valid from\" may give the currency too" {
  page = each("Rates in EUR valid from 1 Nov 2027", "Valid from 1 Nov 2027, in EUR")
  expect facts_of(page) == TitleFacts { start: date("2027-11-01"), currency: currencies.euro }
}

test "inside a line, \"valid from\" needs a date with a year, and no denial" {
  words = each(
    "Offer valid from 2 nights",
    "Prices valid from 1 Nov",
    "Prices valid from Easter 2027",
    "Not valid from 24 Dec 2027",
    "Invalid from 24 Dec 2027",
  )
  expect facts_of("Rates 2027\n{words}") == TitleFacts { start: date("2027-01-01") }
}

test "inside a line, dates of validity still have to be readable, and given once" {
  period = each(
    "01/11/2027",
    "31 Nov 2027 for groups",
    "1 Nov 2027 to 31 Mrz 2028",
    "1 Apr - 30 Jun 2027 and 1 Sep - 31 Oct 2027 only",
    "1 Nov 2027, and valid from 1 Dec 2027",
    "1 Nov 2027\nYear: 2027",
  )
  expect facts_of("Rates valid from {period}") fails Fault { .. }
}

type Offset = Int where 0 <= it <= 800

fn typed(day: time.Date) -> Text {
  month = time.month_names[day.month - 1]
  each("{day.day} {month[..3]} {day.year}", "{month} {day.day}, {day.year}", "{day}")
}

test "\"valid from\" gives the same dates whatever words are around it" (
  offset: Offset,
  length: Offset?,
) {
  first = nights.date_of((date("2027-01-01") else panic("a date")).day_number() + offset)
  end = length.map(days => nights.date_of(first.day_number() + days + 1))
  period = typed(first) + (if end is some(last) { " {each("-", "until")} {last}" } else { "" })
  (lead, trail) = each(
    ("Valid from", " for groups"),
    ("Rates valid from", ""),
    ("WINTER 2026/27 (VALID FROM:", ")"),
    ("Prices are valid from", " and may change"),
    ("Valid for 2 adults, valid from", " - 4 star hotel"),
    ("Rates, Valid From", ", issued 5 Oct 2026"),
  )
  expect facts_of("{lead} {period}{trail}") == TitleFacts { start: first, end }
}

test "\"valid from\" gives the year from the middle of a title" with scenarios {
  page = """
    Rates valid from 1 Nov 2027
    Room | Nov-Dec | Jan-Mar
    Single | 80 | 90
    """
  stdout = """
    Rates valid from 1 Nov 2027

    Room    First night  Last night   Rate  Source
    Single  2027-11-01   2027-12-31  80.00  80 on line 3 (Single / Nov-Dec)
    Single  2028-01-01   2028-03-31  90.00  90 on line 3 (Single / Jan-Mar)

    """
  with_tool(() => {
    expect run_command("rates -", input: page) == CommandResult { stdout }
  })
}
