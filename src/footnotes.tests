fn meaning_of(text: Str) -> Meaning { Clause(1, text).meaning() }

test "a footnote can have several clauses, and run over several lines" {
  var lines = List<Line>()
  for index, text in ["* a; b", "  c", "Signed", "  d", "(1) e", "* f", "**"] {
    lines.push(Line { number: index + 1, text })
  }

  footer = Footer.read(lines)
  expect footer.footnotes.keys() == ["*", "(1)"]
  expect footer.footnotes["*"].map(clause => "{clause.line}{clause.text}")
    == ["1a", "1b", "2c", "6f"]
  expect footer.other_lines.map(line => line.text) == ["Signed", "  d"]
}

test "a clause gives its dates and its price in either order" {
  text = each(
    "14-16 Jul: 175",
    "14-16 Jul = €175.",
    "175 on 14-16 Jul",
    "175 per night from 14 to 16 Jul",
  )
  meaning = meaning_of(text)
  expect meaning.when == When.read("14-16 Jul")
  expect meaning.content is :price(figure) and figure.amount == 175
  expect meaning_of(each("closed from 14 to 16 Jul", "closed 14-16 Jul")).content
    == :withheld("closed")
}

test "a supplement isn't a rate, but its nights are known" {
  meaning =
    meaning_of(each("24 Dec: +30", "24 Dec: 10% off", "supplement of 30 on 24 Dec", "24 Dec: free"))
  expect meaning.when == When.read("24 Dec") and meaning.content is :unclear(_)
  expect not meaning.may_go_on
}

test "a clause that may name other nights has unknown nights" {
  text = each(
    "24 Dec: 200, Easter 180",
    "24 Dec: 200 31 Dec 300",
    "Easter: 180",
    "Rate in Jul",
    "175 from 14 Jul",
    "350 for 24-26 Dec",
    "150",
    "on request",
  )
  meaning = meaning_of(text)
  expect (meaning.when is none or meaning.may_go_on) and meaning.content is :unclear(_)
}

test "a remark has no number, date or talk of prices" {
  expect is_plain_remark(each("Breakfast included.", "sea view"))
  expect not is_plain_remark(
    each("half price", "Closed at Easter", "not on Sundays", "max 2 adults")
  )
}

// Returns a term's dates, and what it asks for.
fn term_of(text: Str) -> (When?, Text)? {
  (when, demand) = try Clause(1, text).term()
  match demand {
    :supplement(figure) => (when, "+{figure.printed}")
    :minimum(length) => (when, "min {length}")
  }
}

test "a term is read in any case, with or without dates" {
  (words, expected) = each(
    ("+25", "+25"),
    ("+ 25 per night", "+25"),
    ("+€1.200,50", "+€1.200,50"),
    ("Supplement 20.50", "+20.50"),
    ("supplement  25 EUR Per Night", "+25 EUR"),
    ("+0", "+0"),
    ("Minimum stay 3 nights", "min 3"),
    ("minimum 14 nights", "min 14"),
    ("min. stay 1 night", "min 1"),
    ("Min 2 night", "min 2"),
  )
  (typed, dates) = each(
    (Text(words), ""),
    ("{words}.", ""),
    ("13-16 Aug: {words}", "13-16 Aug"),
    ("Sat = {words}.", "Sat"),
    ("{words} on Fri, Sat in Jul", "Fri, Sat in Jul"),
    ("{words} in Jul", "Jul"),
    ("{words} from 1 to 9 Jul", "1-9 Jul"),
  )
  when = if dates.is_empty() { none } else { When.read(dates) }
  expect term_of(each(typed, typed.upper_ascii())) == (when, expected)
}

test "nothing else is a term" {
  words = each(
    "25",
    "+",
    "+10%",
    "-10",
    "+25 per person",
    "+25 a night",
    "+25 eur",
    "+1.200",
    "++25",
    "supplement per night",
    "supplement of 25",
    "min 0 nights",
    "min -2 nights",
    "min 2.5 nights",
    "min 99999999999999999999 nights",
    "min 3",
    "min 3 nights only",
    "max 3 nights",
    "Minimum stay: 3 nights",
    "+25 from 14 Jul",
    "+25 on Easter",
  )
  expect term_of(each(Text(words), "5 Jul: {words}", "{words} on 5 Jul")) is none
  expect Clause(1, "5 Jul: +25", is_in_note: true).term() is none
}
