import time
import server/scenarios { CommandResult, run_command }
import ./figures { Figure }
import ./main { refusal, warning, with_tool }
import ./nights { Span }
import ./offers { Content, Demand, Kind, Marked, Source }
import ./readings { header, shown, warned_lines }
import ./sheet { Sheet }

fn figure(printed: Str) -> Figure { Figure.read(printed) else panic("not a price") }

fn run_of(first: Int, last: Int) -> Frozen<Nights> { Frozen.of(Nights.of([Span { first, last }])) }

fn offer(kind: Kind, content: Content, first: Int, last: Int) -> Offer {
  Offer {
    source: Source { content, line: 1, place: "" },
    kind,
    nights: run_of(first, last),
    rooms: Frozen.of(Set.of([0])),
  }
}

fn summer() -> Offer { offer(:cell(0), :price(figure("100")), 1, 30) }

// The term is marked on season 0.
fn term(line: Int, demand: Demand, first: Int, last: Int, rooms: [Int] = [0]) -> RoomTerm {
  RoomTerm {
    term: Term { demand, line, place: "" },
    seasons: [0],
    nights: run_of(first, last),
    rooms: Frozen.of(Set.of(rooms)),
  }
}

fn plus(printed: Str) -> Demand { :supplement(figure(printed)) }

// Returns the night's rate, and the lines of its terms.
fn settled(night: Int, room_offers: [Offer], terms: [RoomTerm]) -> Text {
  verdict = settle(room_offers, terms, night)
  lines = verdict.terms.map(each => each.line)
  match verdict.rate {
    :priced(amount) => "{amount} {lines}"
    :unpriced(problem) => "{problem.name} {lines}"
  }
}

test "a night has the supplement and then the minimum that reach it" {
  terms = [term(5, :minimum(3), 10, 20), term(6, plus("25"), 5, 10)]
  expect [4, 5, 10, 11, 21].map(night => settled(night, [summer()], terms))
    == ["100.00 []", "100.00 [6]", "100.00 [6, 5]", "100.00 [5]", "100.00 []"]
}

test "an unpriced night stays as it is" {
  content = each(Content.blank, Content.withheld("closed"), Content.unclear("?"))
  room_offers = [offer(:cell(0), content, 1, 30)]
  terms = [term(5, :minimum(3), 1, 40), term(6, plus("25"), 1, 40), term(7, plus("9"), 10, 10)]
  night = each(9, 10, 31)
  expect settle(room_offers, terms, night) == offers.decide(room_offers, night)
}

test "two supplements conflict, even if they're equal or one is narrower" {
  second = term(7, plus(each("25", "9")), each(1, 10), 30)
  terms = [term(5, :minimum(3), 1, 30), term(6, plus("25"), 1, 30), second]
  expect settled(10, [summer()], terms) == "conflict [6, 7]"
}

test "a supplement conflicts with a footnote's price, or one from a season that it isn't on" {
  other = each(
    offer(:footnote(Marked { seasons: [0] }), :price(figure("100")), 10, 12),
    offer(:cell(1), :price(figure("150")), 10, 12),
    offer(:cell(1), :price(figure("100")), 10, 40),
  )
  terms = [term(6, plus("25"), 1, 30)]
  expect settled(10, [summer(), other], terms) == "conflict [6]"
  expect settled(9, [summer(), other], terms) == "100.00 [6]"
}

test "a supplement is charged where its season overrides one that it isn't on" {
  year = offer(:cell(1), :price(figure("80")), 1, 365)
  expect settled(10, [summer(), year], [term(6, plus("25"), 1, 30)]) == "100.00 [6]"
}

test "the narrower minimum wins, and then the longest, and then the first typed" {
  wide = term(5, :minimum(5), 10, 20, rooms: [0, 1])
  (other, line) = each(
    (term(6, :minimum(2), 20, 20, [0, 1]), 6),
    (term(6, :minimum(2), 10, 20), 6),
    (term(6, :minimum(2), 20, 25), 5),
    (term(6, :minimum(2), 20, 20, [0, 2]), 5),
    (term(6, :minimum(7), 20, 25), 6),
    (term(6, :minimum(5), 10, 20, [0, 1]), 5),
  )
  expect settled(20, [summer()], [wide, other]) == "100.00 [{line}]"
}

// Returns each run in the first room, with its first night, its rate and the lines of its terms.
fn runs_with_terms(body: Str) -> List<Text> {
  Sheet.read(header + body, reads_terms: true).rooms[0].periods().map(period => {
    lines = period.verdict.terms.map(term => term.line)
    "{nights.date_of(period.span.first)} {shown(period.verdict)} {lines}".trim_prefix("2027-")
  })
}

test "a term reaches its dates, or else all of its marked seasons" {
  expect runs_with_terms("A | 1 | 2* | 3 | 4\n* Min 3 nights\n  10-12 Feb: +9")
    == ["01-01 1 []", "02-01 2 [3]", "02-10 2 [4, 3]", "02-13 2 [3]", "03-01 3 []", "04-01 4 []"]
}

type ClauseIndex = Int where 0 <= it < clauses.size

// Each comes with whether it has dates.
const clauses = [
  ("5 Feb: min 2 nights", true),
  ("+7 ON SAT", true),
  ("5 Feb: 8", true),
  ("closed 5 Feb", true),
  ("5 Feb: A 8", true),
  ("5 Feb: 10% off", true),
  ("min 4 nights", false),
]

test "a term with no dates is read unless a dated clause comes before it on its line" (
  earlier: List<ClauseIndex>,
  later: ClauseIndex,
) {
  before = earlier.first_items(3).map(index => clauses[index])
  (term, link) = (each("+9", "Minimum stay 3 nights"), each("; ", "\n  ", "\n* "))
  footnote = "* {before.map(((text, _)) => text).join("; ")}{link}{term}; {clauses[later].0}"
  page = "{header}A | 1 | 2* | 3 | 4\n{footnote}"
  room = Sheet.read(page, reads_terms: true).rooms[0]

  // 1 February is a Monday, which no clause names.
  verdict = room.verdict((time.Date.of(2027, 2, 1) else panic("a date")).day_number())
  is_unread = verdict.sources.any(source => source.content == :unclear("can't read \"{term}\""))
  expect is_unread == (link == "; " and before.any(((_, is_dated)) => is_dated))
  expect is_unread or room.terms.any(each => each.term.demand is :supplement(_) | :minimum(3))
}

test "a term's dates are reported as a price's are" {
  row = "A | 1 | 2* | 3 | 4\n"
  term = each("+9", "min 3 nights")
  expect runs_with_terms("{row}* 28 Feb - 1 Mar: {term}")
    == ["01-01 1 []", "02-01 2 []", "02-28 2 [3]", "03-01 unclear []", "03-02 3 []", "04-01 4 []"]
  expect runs_with_terms("{row}* 30 Feb: {term}")[1] == "02-01 unclear []"
  expect warned_lines(Sheet.read("{header}{row}* Sat in 1-3 Feb: {term}", reads_terms: true)) == [3]
}

test "a term on nights in no season doesn't lengthen the list" {
  expect runs_with_terms("A* | 1 | 2 | 3 | 4\n* 1 Dec 2026 - 2 Jan 2027, 30 Apr - 9 May: +9")
    == ["01-01 1 [3]", "01-03 1 []", "02-01 2 []", "03-01 3 []", "04-01 4 []", "04-30 4 [3]"]
}

test "supplements are cited in the order typed, whatever the order of their marks" {
  expect runs_with_terms("A† | 1* | 2 | 3 | 4\n* +7\n† +8\n* +9")[0] == "01-01 conflict [3, 4, 5]"
}

test "what isn't a term is read as it is without terms" {
  page = header + each(
    "A | 1 | 2* | 3 | 4\n* 5 Feb: +10%; 6 Feb: -10; 7 Feb: +25 per person",
    "A | 1 | 2* | 3 | 4\n* +9; on top",
    "A | 1 | 2* | 3 | 4\n* Note: 5 Feb: +9",
    "A | 1 | 2* | 3 | 4\n* Note: dinner; min 3 nights",
    "A | 1 | 2 | 3 | 4\n* 5 Feb: +€9; min 3 nights",
    "A | 1 | 2 | 3 | 4\n | * | | |\n* 5 Feb: +€9; min 3 nights",
    "A | 1 | 2 | 3 | 4\n5 Feb: +9",
  )
  (with_terms, without) = (Sheet.read(page, reads_terms: true), Sheet.read(page))
  expect with_terms.warnings == without.warnings and with_terms.currency is none
  expect with_terms.rooms[0].remarks == without.rooms[0].remarks
  expect with_terms.rooms[0].periods().all(period => period.verdict.terms.is_empty())
  expect with_terms.rooms[0].periods().map(period => (period.span, period.verdict.rate))
    == without.rooms[0].periods().map(period => (period.span, period.verdict.rate))
}

const belvedere = """
  Hotel Belvedere 2027, net rates in EUR
  Room   | Low            | High
         | 1 Jun - 15 Jul | 16 Jul - 31 Aug
  Single | 80             | 104
  Double | 110            | 150*
  Twin   | "              | "
  Suite† | 240            | 320

  * 13-16 Aug: +25 per night
  † Minimum stay 3 nights
  """

test "--terms lists each night's supplement, cost and minimum stay" with scenarios {
  stdout = """
    Hotel Belvedere 2027, net rates in EUR

    Room    First night  Last night  Rate EUR  Supplement    Cost  Min stay  Source
    Single  2027-06-01   2027-07-15     80.00               80.00            80 on line 4 (Single / Low)
    Single  2027-07-16   2027-08-31    104.00              104.00            104 on line 4 (Single / High)
    Double  2027-06-01   2027-07-15    110.00              110.00            110 on line 5 (Double / Low)
    Double  2027-07-16   2027-08-12    150.00              150.00            150 on line 5 (Double / High)
    Double  2027-08-13   2027-08-16    150.00       25.00  175.00            150 on line 5 (Double / High); and +25 on line 9 (footnote *)
    Double  2027-08-17   2027-08-31    150.00              150.00            150 on line 5 (Double / High)
    Twin    2027-06-01   2027-07-15    110.00              110.00            110 on line 5 (Double / Low, by ditto)
    Twin    2027-07-16   2027-08-12    150.00              150.00            150 on line 5 (Double / High, by ditto)
    Twin    2027-08-13   2027-08-16    150.00       25.00  175.00            150 on line 5 (Double / High, by ditto); and +25 on line 9 (footnote *)
    Twin    2027-08-17   2027-08-31    150.00              150.00            150 on line 5 (Double / High, by ditto)
    Suite   2027-06-01   2027-07-15    240.00              240.00         3  240 on line 7 (Suite / Low); and minimum 3 on line 10 (footnote †)
    Suite   2027-07-16   2027-08-31    320.00              320.00         3  320 on line 7 (Suite / High); and minimum 3 on line 10 (footnote †)

    """
  with_tool(() => {
    expect run_command("rates - --terms", input: belvedere) == CommandResult { stdout }
  })
}

test "a stay's total is the sum of its costs" with scenarios {
  stdout = """
    Hotel Belvedere 2027, net rates in EUR

    Night           Rate EUR  Supplement    Cost  Min stay  Source
    Thu 2027-08-12    150.00              150.00            150 on line 5 (Double / High, by ditto)
    Fri 2027-08-13    150.00       25.00  175.00            150 on line 5 (Double / High, by ditto); and +25 on line 9 (footnote *)
    Sat 2027-08-14    150.00       25.00  175.00            150 on line 5 (Double / High, by ditto); and +25 on line 9 (footnote *)
    Total                                 500.00            3 nights in Twin

    """
  command = "stay - --terms --room Twin --arrive 2027-08-12 --depart 2027-08-15"
  with_tool(() => {
    expect run_command(command, input: belvedere) == CommandResult { stdout }
  })
}

const alpenhof = """
  Hotel Alpenhof 2027, rates in CHF
  Room   | 1-31 Dec
  Double | 180*

  * 24-26 Dec: min. 4 nights
    Supplement 20.50 on Fri, Sat
  """

test "a stay that's under a minimum has no total, and gets a warning" with scenarios {
  stdout = """
    Hotel Alpenhof 2027, rates in CHF

    Night           Rate CHF  Supplement    Cost  Min stay  Source
    Wed 2027-12-22    180.00              180.00            180 on line 3 (Double / 1-31 Dec)
    Thu 2027-12-23    180.00              180.00            180 on line 3 (Double / 1-31 Dec)
    Fri 2027-12-24    180.00       20.50  200.50         4  180 on line 3 (Double / 1-31 Dec); and +20.50 on line 6 (footnote *); and minimum 4 on line 5 (footnote *)
    Total                                   none            3 nights in Double, under the minimum of 4

    """
  stderr = "unfold: line 5: the minimum stay is 4 nights, and this stay has 3\n"
  command = "stay - --terms --room Double --arrive 2027-12-22 --depart 2027-12-25"
  with_tool(() => {
    expect run_command(command, input: alpenhof) == CommandResult { exit_code: 1, stdout, stderr }
  })
}

test "CSV has the terms at its end" with scenarios {
  stdout = """
    room,first_night,last_night,status,rate,currency,source,remarks,supplement,cost,min_stay
    Double,2027-12-22,2027-12-22,priced,180.00,CHF,180 on line 3 (Double / 1-31 Dec),,,180.00,
    Double,2027-12-23,2027-12-23,priced,180.00,CHF,180 on line 3 (Double / 1-31 Dec),,,180.00,
    "Double","2027-12-24","2027-12-24","priced","180.00","CHF","180 on line 3 (Double / 1-31 Dec); and +20.50 on line 6 (footnote *); and minimum 4 on line 5 (footnote *)","","20.50","200.50","4"
    "Double","2027-12-25","2027-12-25","priced","180.00","CHF","180 on line 3 (Double / 1-31 Dec); and +20.50 on line 6 (footnote *); and minimum 4 on line 5 (footnote *)","","20.50","200.50","4"

    """
  command = "stay - --terms --csv --room Double --arrive 2027-12-22 --depart 2027-12-26"
  with_tool(() => {
    expect run_command(command, input: alpenhof) == CommandResult { stdout }
  })
}

test "supplements that may not add up are a conflict, and an unpriced night has none"
    with scenarios {
  page = """
    Rates 2027 in EUR
    Room    | 1-7 Jul | 8-9 Jul
    Single* | 80†     | closed
    Double* |         | 120

    * Fri, Sat: +20
    † 3-4 Jul: 95; 2 Jul: +20
    """
  stdout = """
    Rates 2027 in EUR

    Room    First night  Last night     Rate EUR  Supplement    Cost  Min stay  Source
    Single  2027-07-01   2027-07-01        80.00               80.00            80 on line 3 (Single / 1-7 Jul)
    Single  2027-07-02   2027-07-02     CONFLICT                                80 on line 3 (Single / 1-7 Jul); against +20 on line 6 (footnote *); against +20 on line 7 (footnote †)
    Single  2027-07-03   2027-07-03     CONFLICT                                95 on line 7 (footnote †); against +20 on line 6 (footnote *)
    Single  2027-07-04   2027-07-04        95.00               95.00            95 on line 7 (footnote †)
    Single  2027-07-05   2027-07-07        80.00               80.00            80 on line 3 (Single / 1-7 Jul)
    Single  2027-07-08   2027-07-09  not offered                                closed on line 3 (Single / 8-9 Jul)
    Double  2027-07-01   2027-07-07        BLANK                                no price on line 4 (Double / 1-7 Jul)
    Double  2027-07-08   2027-07-08       120.00              120.00            120 on line 4 (Double / 8-9 Jul)
    Double  2027-07-09   2027-07-09       120.00       20.00  140.00            120 on line 4 (Double / 8-9 Jul); and +20 on line 6 (footnote *)

    """
  with_tool(() => {
    expect run_command("rates - --terms", input: page) == CommandResult { exit_code: 1, stdout }
  })
}

test "the narrower minimum wins, and then the longest" with scenarios {
  page = """
    Rates 2027 in EUR
    Room   | 1-10 Jul
    Single | 80*†
    Double | 120*

    * Minimum 5 nights; 2-3 Jul: min stay 2 nights
    † 3-6 Jul: MIN 3 NIGHTS; 6-8 Jul: min 7 nights
    """
  stdout = """
    Rates 2027 in EUR

    Room    First night  Last night  Rate EUR  Supplement    Cost  Min stay  Source
    Single  2027-07-01   2027-07-01     80.00               80.00         5  80 on line 3 (Single / 1-10 Jul); and minimum 5 on line 6 (footnote *)
    Single  2027-07-02   2027-07-02     80.00               80.00         2  80 on line 3 (Single / 1-10 Jul); and minimum 2 on line 6 (footnote *)
    Single  2027-07-03   2027-07-05     80.00               80.00         3  80 on line 3 (Single / 1-10 Jul); and minimum 3 on line 7 (footnote †)
    Single  2027-07-06   2027-07-08     80.00               80.00         7  80 on line 3 (Single / 1-10 Jul); and minimum 7 on line 7 (footnote †)
    Single  2027-07-09   2027-07-10     80.00               80.00         5  80 on line 3 (Single / 1-10 Jul); and minimum 5 on line 6 (footnote *)
    Double  2027-07-01   2027-07-01    120.00              120.00         5  120 on line 4 (Double / 1-10 Jul); and minimum 5 on line 6 (footnote *)
    Double  2027-07-02   2027-07-03    120.00              120.00         2  120 on line 4 (Double / 1-10 Jul); and minimum 2 on line 6 (footnote *)
    Double  2027-07-04   2027-07-10    120.00              120.00         5  120 on line 4 (Double / 1-10 Jul); and minimum 5 on line 6 (footnote *)

    """
  with_tool(() => {
    expect run_command("rates - --terms", input: page) == CommandResult { stdout }
  })
}

test "a supplement keeps to its season's price, and to the words that are known" with scenarios {
  page = """
    Rates 2027 in EUR
    Room   | 1-9 Jul | 5-6 Jul
    Single | 80*     | 100
    Double | 120†    | 150

    * +10
    † 2 Jul: +10%; 3 Jul: +25 per person
    """
  stdout = """
    Rates 2027 in EUR

    Room    First night  Last night  Rate EUR  Supplement    Cost  Min stay  Source
    Single  2027-07-01   2027-07-04     80.00       10.00   90.00            80 on line 3 (Single / 1-9 Jul); and +10 on line 6 (footnote *)
    Single  2027-07-05   2027-07-06  CONFLICT                                100 on line 3 (Single / 5-6 Jul); against +10 on line 6 (footnote *)
    Single  2027-07-07   2027-07-09     80.00       10.00   90.00            80 on line 3 (Single / 1-9 Jul); and +10 on line 6 (footnote *)
    Double  2027-07-01   2027-07-01    120.00              120.00            120 on line 4 (Double / 1-9 Jul)
    Double  2027-07-02   2027-07-02   UNCLEAR                                can't read "2 Jul: +10%" on line 7 (footnote †)
    Double  2027-07-03   2027-07-03   UNCLEAR                                can't read "3 Jul: +25 per person" on line 7 (footnote †)
    Double  2027-07-04   2027-07-04    120.00              120.00            120 on line 4 (Double / 1-9 Jul)
    Double  2027-07-05   2027-07-06    150.00              150.00            150 on line 4 (Double / 5-6 Jul)
    Double  2027-07-07   2027-07-09    120.00              120.00            120 on line 4 (Double / 1-9 Jul)

    """
  with_tool(() => {
    expect run_command("rates - --terms", input: page) == CommandResult { exit_code: 1, stdout }
  })
}

test "a short stay's warning follows the sheet's own, even if a night is unpriced" with scenarios {
  command = "stay - --terms --room Suite --arrive 2027-08-31 --depart 2027-09-02"
  page = "{belvedere}\nNo dogs"
  stderr =
    warning(11, "No dogs") + "unfold: line 10: the minimum stay is 3 nights, and this stay has 2\n"
  with_tool(() => {
    as_table = run_command(command, input: page)
    expect as_table.stdout.ends_with("none            2 nights in Suite, with 1 left unpriced\n")
    for ran in [as_table, run_command("{command} --csv", input: page)] {
      expect ran.exit_code == 1 and ran.stderr == stderr
    }
  })
}

test "a cost that's too large to hold is refused" with scenarios {
  page = belvedere.replace("+25", "+92233720368547758")
  command = each(
    "rates - --terms",
    "rates - --terms --csv",
    "stay - --terms --room Twin --arrive 2027-08-13 --depart 2027-08-14",
  )
  with_tool(() => {
    expect run_command(command, input: page) == refusal("a night's cost is too large to work out")
  })
}

test "a supplement after four nights' minimum isn't charged all month" with scenarios {
  page =
    "Rates 2027\nRoom | 1-31 Aug\nTwin | 150*\n\n* 13-16 Aug: minimum 3 nights; +25 per night\n"
  stdout = """
    Rates 2027

    Night              Rate  Supplement  Cost  Min stay  Source
    Mon 2027-08-02  UNCLEAR                              can't read "+25 per night" on line 5 (footnote *)
    Tue 2027-08-03  UNCLEAR                              can't read "+25 per night" on line 5 (footnote *)
    Total                                none            2 nights in Twin, with 2 left unpriced

    """
  command = "stay - --terms --room Twin --arrive 2027-08-02 --depart 2027-08-04"
  with_tool(() => {
    expect run_command(command, input: page) == CommandResult { exit_code: 1, stdout }
  })
}
