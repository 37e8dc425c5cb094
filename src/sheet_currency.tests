import server/scenarios { CommandResult, run_command }
import ./main { csv_headings, refusal, warning, with_tool }
import ./readings { OneToThree, header, unfolded_rows }
import ./sheet { Sheet }
import ./title_facts { facts_of }

test "a second currency is noticed outside the prices too" {
  page = each(
    "Room | Low (EUR) Jan 2027 | High (USD) Feb 2027\nA | 80 | 90",
    "Rates 2027 (EUR)\nRoom | Jan | Feb\nA | 80 | $90",
  )
  expect Sheet.read(page) fails Fault { .. }
  expect unfolded_rows("A | €1 | 2* | 3 | 4\n* In USD") == ["1 unclear 3 4"]
}

type CurrencyPlace = title | corner | season | room | cell | footnote

test "a sheet is refused just when it names two currencies, wherever they stand" (
  euros: CurrencyPlace,
  other: CurrencyPlace,
) {
  if euros == other { return }
  (second, is_same) = each(("EUR", true), ("€", true), ("USD", false), ("£", false))
  names = CurrencyPlace.all.map(place => {
    name = if place == euros { "EUR" } else if place == other { second } else { "" }
    if name.is_empty() or place is :cell | :footnote { Text(name) } else { "({name})" }
  })

  page = """
    Rates 2027 {names[0]}
    Room {names[1]} | Low {names[2]} Jan
    Twin* {names[3]} | 80 {names[4]}
    * 5 Jan: 90 {names[5]}
    """
  if is_same {
    expect Sheet.read(page).warnings.is_empty()
  } else {
    expect Sheet.read(page) fails Fault { .. }
  }
}

// `label` is what's printed for the sign if the sheet has no code. `bare` is the sign without its
// letters, if that may mean this currency. A price that can't have the sign has the code.
table Tender | code: Str | sign: Str | label: Str | bare: Str | on_price: Str | words: Str {
  euro       | "EUR"     | "€"       | "EUR"      | "€"       | "€"           | "European euros"
  pound      | "GBP"     | "£"       | "GBP"      | "£"       | "£"           | "Pounds sterling"
  us         | "USD"     | "US$"     | "USD"      | "$"       | "US$"         | "US Dollars"
  canadian   | "CAD"     | "C$"      | "C$"       | "$"       | "CAD"         | "Canadian dollars"
  mexican    | "MXN"     | "$"       | "$"        | "$"       | "MXN"         | "Pesos"
  yen        | "JPY"     | "¥"       | "¥"        | "¥"       | "¥"           | "YEN"
  real       | "BRL"     | "R$"      | "R$"       | "R$"      | "BRL"         | "Reais"
  rupee      | "INR"     | "₹"       | "₹"        | "₹"       | "INR"         | "Rupees"
}

const neighbors = ["", " ", "(", ")", "[", "/", "-", ";", "*", "'", "=", "5", "\u{a0}", " é "]

type Neighbor = Int where 0 <= it < neighbors.size

test "a title's currency counts however it's typed, against a price wherever that stands" (
  titled: Tender,
  other: Tender,
  around: (Neighbor, Neighbor),
  forms: (OneToThree, Bool),
) {
  priced = each(titled, other)
  typed = [titled.code, titled.sign, titled.bare][forms.0 - 1]
  name = "{neighbors[around.0]}{typed}{neighbors[around.1]}"
  price = "{if forms.1 { priced.on_price } else { priced.code }} 9"
  rest = each(
    "A | {price}",
    "A | 1*\n* 5 Jul: {price}",
    "A | 1*\n* 5 Jul: A {price}",
    "A | 1*\nB | 1\n* 5 Jul: A 2, B {price}",
    "A | 1*\n* Sat in 5-6 Jul: {price}",
    "A | 1*\n* Note: {price} on 5 Jul",
    "A | 1\n* 5 Jul: {price}",
    "A | 1\n5 Jul: {price}",
    "A | 1\n | } {price}",
  )

  table = "Year: 2027\nRoom | Jul\n{rest}"
  page = "Rates {name} per night\n{table}"
  if titled == priced or typed == priced.bare {
    expect Sheet.read(page).currency == Sheet.read(table).currency
  } else {
    expect Sheet.read(page) fails Fault { message, .. } and message.contains("but the sheet is in")
  }
}

test "a title can't have two currencies by itself" {
  title = each("Deposits in USD, rates in EUR", "Currency: EUR/USD", "EUR\n£", "Rates A$, US$")
  expect Sheet.read("{title}\nRoom | Jul 2027\nA | 1") fails Fault { .. }
}

test "a refusal names the first clash, and the title's brackets come before its other words" {
  (title, line, message) = each(
    ("Deposits USD\nRates (EUR)", 1, "this is in USD, but the sheet is in EUR"),
    ("Currency: C$\nRates EUR", 2, "this is in EUR, but the sheet is in CAD"),
    ("Currency: C$\nRates in EUR\nValid 31 Feb", 2, "this is in EUR, but the sheet is in C$"),
    ("Currency: UAH\nRates EUR", 2, "this is in EUR, but the sheet is in UAH"),
  )
  expect Sheet.read("{title}\nRoom | Jul 2027\nA | 1") fails Fault { line: at, message: said }
    and at == line
    and said == message
}

test "a title with one currency keeps the sheet's, even if that's in words" {
  (title, currency) = each(
    ("Rates EUR", ""),
    ("EUROPA HOTEL, AUDIO TOURS\nCurrency: USD", "USD"),
    ("Currency: EUR per night", "EUR"),
    ("Rates €\nCurrency: Euro", "EUR"),
    ("Rates CHF\nCurrency: Swiss francs", "Swiss francs"),
    ("Rates (₹)\nCurrency: ₹", "₹"),
    ("Rates C$\nCurrency: $", "$"),
  )
  expect (Sheet.read("{title}\nRoom | Jul 2027\nA | 1").currency else "") == currency
}

type Naming = code | sign | words

fn Tender.typed(self, naming: Naming) -> Str {
  match naming {
    :code => @code
    :sign => @sign
    :words => @words
  }
}

const currency_keys = [
  "Currency: ",
  "CURRENCY ",
  "currency:",
  "Currency - ",
  "Currency–",
  "Currency :\u{a0}— ",
]

const brackets = [(" (", ")"), ("(", ")"), (" (net) ( ", " )")]
const currency_tails = ["", ".", "*", "/night", " per room per night", ", per person", " (net)"]

type CurrencyKey = Int where 0 <= it < currency_keys.size
type Brackets = Int where 0 <= it < brackets.size
type CurrencyTail = Int where 0 <= it < currency_tails.size

// All of a Currency line but its names.
type Phrasing { key: CurrencyKey, brackets: Brackets, tail: CurrencyTail }

fn Phrasing.line(self, first: Str, bracketed: [Str]) -> Text {
  (open, close) = brackets[@brackets]
  rest = bracketed.map(name => "{open}{name}{close}").join("")
  "{currency_keys[@key]}{first}{rest}{currency_tails[@tail]}"
}

fn currency_of(title: Str, price: Str = "1") -> Text? {
  Sheet.read("{title}\nRoom | Jul 2027\nA | {price}").currency
}

test "a Currency line that names one currency labels the rates with it" (
  first: Naming,
  drawn: List<Naming>,
  phrasing: Phrasing,
  has_code_on_price: Bool,
) {
  tender = each(Tender.all)
  bracketed = drawn.first_items(2)
  namings = [first] + copy bracketed
  if namings.all(naming => naming is :words) { return }

  line = phrasing.line(tender.typed(first), bracketed.map(naming => tender.typed(naming)))
  expect currency_of(line, if has_code_on_price { "{tender.code} 1" } else { "1" })
    == if has_code_on_price or namings.has(:code) { tender.code } else { tender.label }
}

test "Euro is EUR if it comes first on a Currency line" (phrasing: Phrasing) {
  line = phrasing.line(each("Euro", "Euros", "EURO", "euros", "eUrOs"), [])
  expect currency_of(line, each("1", "€1", "1 EUR")) == "EUR"
  expect currency_of("{line}\nRates {each("USD", "£")}") fails Fault { .. }
  expect currency_of(line, "$1") fails Fault { .. }
}

test "a bare dollar sign gives way to a sign that agrees with it" {
  expect currency_of(each("Currency: $ (C$)", "Currency: C$ ($)", "Currency: C$"), "$1") == "C$"
  expect currency_of(each("Currency: C$ (A$)", "Currency: $ (R$)")) fails Fault { .. }
  expect currency_of("Currency: $ (C$)", "US$1") fails Fault { .. }
}

test "no Currency line lets a second currency through" (
  tenders: (Tender, Tender),
  is_code: (Bool, Bool),
  phrasing: Phrasing,
) {
  (own, other) = tenders
  if own == other { return }

  // A bare $ could be the other's sign too, so the peso goes by its code.
  name = own.typed(if is_code.0 or own is :mexican { :code } else { :sign })
  second = other.typed(if is_code.1 or other is :mexican { :code } else { :sign })
  line =
    each(phrasing.line(name, []), phrasing.line(name, [own.sign]), phrasing.line(own.words, [name]))
  (title, price) = each(
    ("{line} ({second})", "1"),
    ("{line} or {second}", "1"),
    ("{line}\nCurrency: {second}", "1"),
    ("Rates {second}\n{line}", "1"),
    (line, "{other.code} 1"),
    (line, "1*\n* 5 Jul: {other.code} 2"),
  )
  expect currency_of(title, price) fails Fault { message, .. }
    and message.contains("but the sheet is in")
}

test "any other Currency line is the name of a currency in words" (tender: Tender) {
  name = each(tender.code, tender.sign)
  words = each(
    "Swiss francs ({name} accepted)",
    "Swiss francs - {name} accepted",
    "Swiss francs (or {name})",
    "Swiss francs [{name}]",
    "Swiss francs ({name}",
    "Swiss francs (Euro)",
    "in {name}",
    "European money",
    "EUROPEAN",
    tender.code.lower_ascii(),
  )
  expect currency_of("Currency: {words}") == words
  expect currency_of("Currency: {words}", "{tender.code} 1") fails Fault { .. }
  expect currency_of("{each("Currencies:", "Local currency:")} {name} ({name})") is none
}

test "a supplement's currency counts as a price's does" {
  page = "{header}A | 1 | 2* | 3 | 4\n* +€9"
  expect Sheet.read(page, reads_terms: true).currency == "EUR"
  expect Sheet.read("Rates in USD\n{page}", reads_terms: true) fails Fault { line: 4, .. }
}

test "a currency that's named twice on its line is one currency" with scenarios {
  in_euros = """
    Hotel Sol 2027
    Currency: EUR (€)

    Room  First night  Last night  Rate EUR  Source
    Twin  2027-01-01   2027-06-30    100.00  100 on line 4 (Twin / Jan-Jun)
    Twin  2027-07-01   2027-12-31    150.00  €150 on line 4 (Twin / Jul-Dec)

    """
  in_dollars = """
    Hotel Sol 2027
    Currency: US Dollars (USD)

    Night           Rate USD  Source
    Sun 2027-07-04    100.00  $100 on line 4 (Twin / Jul)
    Mon 2027-07-05    200.00  USD 200 on line 6 (footnote *)
    Total             300.00  2 nights in Twin

    """
  with_tool(() => {
    expect run_command(
      "rates -",
      input: "Hotel Sol 2027\nCurrency: EUR (€)\nRoom | Jan-Jun | Jul-Dec\nTwin | 100     | €150\n",
    ) == CommandResult { stdout: in_euros }
    expect run_command(
      "stay - --room Twin --arrive 2027-07-04 --depart 2027-07-06",
      input: "Hotel Sol 2027\nCurrency: US Dollars (USD)\nRoom | Jul\nTwin | $100*\n\n"
        + "* 5 Jul: USD 200\n",
    ) == CommandResult { stdout: in_dollars }
  })
}

test "CSV has just the currency that its line gives, or else the line's words" with scenarios {
  (page, rows) = each(
    (
      "Hotel Sol 2027\t\t\nCurrency:\tEUR per room per night\t\n\t\t\n"
        + "Room\tJan-Jun\tJul-Dec\nTwin\t100\t150\n",
      "Twin,2027-01-01,2027-06-30,priced,100.00,EUR,100 on line 5 (Twin / Jan-Jun),\n"
        + "Twin,2027-07-01,2027-12-31,priced,150.00,EUR,150 on line 5 (Twin / Jul-Dec),\n",
    ),
    (
      "Hotel Sol 2027\nCURRENCY - EUROS\nRoom | Jul\nTwin | 100 €\n",
      "Twin,2027-07-01,2027-07-31,priced,100.00,EUR,100 € on line 4 (Twin / Jul),\n",
    ),
    (
      "Hotel Alpina 2027\nCurrency: Swiss francs (EUR accepted)\nRoom | Jul\nTwin | 100\n",
      "Twin,2027-07-01,2027-07-31,priced,100.00,Swiss francs (EUR accepted),"
        + "100 on line 4 (Twin / Jul),\n",
    ),
  )
  with_tool(() => {
    expect run_command("rates - --csv", input: page)
      == CommandResult { stdout: csv_headings + rows }
  })
}

test "a condition on the currency's line gets its warning" with scenarios {
  page = "Lake Lodge 2027\nCurrency: $ (CAD), per person\nRoom | Jul\nTwin | 100\n"
  stdout = """
    Lake Lodge 2027
    Currency: $ (CAD), per person

    Room  First night  Last night  Rate CAD  Source
    Twin  2027-07-01   2027-07-31    100.00  100 on line 4 (Twin / Jul)

    """
  with_tool(() => {
    expect run_command("rates -", input: page)
      == CommandResult { exit_code: 1, stdout, stderr: warning(2, "Currency: $ (CAD), per person") }
  })
}

test "a price in dollars is refused under a line that names euros twice" with scenarios {
  page = "Hotel Sol 2027\nCurrency: Euro (€)\nRoom | Jul\nTwin | 100*\n\n* 5 Jul: USD 200\n"
  with_tool(() => {
    expect run_command("rates -", input: page)
      == refusal("line 6: this is in USD, but the sheet is in EUR")
  })
}

test "a title's euros aren't added to a footnote's dollars" with scenarios {
  title = each("Rates 2027 (EUR per night)", "Rates 2027 EUR", "Rates 2027 in €/night")
  page = "{title}\nRoom | Jul\nTwin | 100*\n\n* 5 Jul: USD 200\n"
  with_tool(() => {
    expect run_command("stay - --room Twin --arrive 2027-07-04 --depart 2027-07-06", input: page)
      == refusal("line 1: this is in EUR, but the sheet is in USD")
  })
}

test "a Currency line's sign is printed as it's typed" with scenarios {
  page = """
    Lake Lodge 2027
    Currency: C$
    Room | Jul
    Twin | $100
    """
  stdout = """
    Lake Lodge 2027
    Currency: C$

    Room  First night  Last night  Rate C$  Source
    Twin  2027-07-01   2027-07-31   100.00  $100 on line 4 (Twin / Jul)

    """
  with_tool(() => {
    expect run_command("rates -", input: page) == CommandResult { stdout }
  })
}

test "a currency in words stands beside a code in the title" with scenarios {
  page = """
    Rates 2027 CHF
    Currency: Swiss francs
    Room | Jul
    Twin | 100
    """
  stdout = """
    room,first_night,last_night,status,rate,currency,source,remarks
    Twin,2027-07-01,2027-07-31,priced,100.00,Swiss francs,100 on line 4 (Twin / Jul),

    """
  with_tool(() => {
    expect run_command("rates - --csv", input: page) == CommandResult { stdout }
  })
}

test "a currency in words differs from a code in a heading" with scenarios {
  page = "Rates 2027\nCurrency: Swiss francs\nRoom | High (CHF)\n     | Jul\nTwin | 100\n"
  with_tool(() => {
    expect run_command("rates -", input: page)
      == refusal("line 3: this is in CHF, but the sheet is in Swiss francs")
  })
}

test "a sheet has one currency" {
  expect facts_of(each("Currency: EUR", "Currency: €", "Net rates in EUR.")).currency?.label()
    == "EUR"
  expect facts_of(each("Rates in $\nCurrency: CAD", "Currency: CAD\nRates in $")).currency?.label()
    == "CAD"
  expect facts_of("Rates in ¥\nCurrency: {each("JPY", "CNY")}").currency is some(:code(_))
  expect facts_of("Rates in ¥\nCurrency: EUR") fails Fault { .. }
  expect facts_of("HOTEL DON RON").currency is none
  expect facts_of("Currency: EUR\nRates in $") fails Fault {
    message: "this is in $, but the sheet is in EUR",
    ..,
  }
}
