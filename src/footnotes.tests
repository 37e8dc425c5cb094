fn meaning_of(text: Str) -> Meaning { Clause { line: 1, text }.meaning() }

test "a footnote can have several clauses, and run over several lines" {
  var lines = List<Line>()
  for index, text in ["* a; b", "  c", "Signed", "  d", "(1) e", "* f", "**"] {
    lines.push(Line { number: index + 1, text })
  }

  footer = Footer.read(lines)
  expect footer.footnotes.keys() == ["*", "(1)"]
  expect footer.footnotes["*"].map(clause => "{clause.line}{clause.text}")
    == ["1a", "1b", "2c", "6f"]
  expect footer.other_lines.map(line => line.text) == ["Signed", "  d"]
}

test "a clause gives its dates and its price in either order" {
  text = each(
    "14-16 Jul: 175",
    "14-16 Jul = €175.",
    "175 on 14-16 Jul",
    "175 per night from 14 to 16 Jul",
  )
  meaning = meaning_of(text)
  expect meaning.when == When.read("14-16 Jul")
  expect meaning.content is :price(figure) and figure.amount == 175
  expect meaning_of(each("closed from 14 to 16 Jul", "closed 14-16 Jul")).content
    == :withheld("closed")
}

test "a supplement isn't a rate, but its nights are known" {
  meaning =
    meaning_of(each("24 Dec: +30", "24 Dec: 10% off", "supplement of 30 on 24 Dec", "24 Dec: free"))
  expect meaning.when == When.read("24 Dec") and meaning.content is :unclear(_)
  expect not meaning.may_go_on
}

test "a clause that may name other nights has unknown nights" {
  text = each(
    "24 Dec: 200, Easter 180",
    "24 Dec: 200 31 Dec 300",
    "Easter: 180",
    "Rate in Jul",
    "175 from 14 Jul",
    "350 for 24-26 Dec",
    "150",
    "on request",
  )
  meaning = meaning_of(text)
  expect (meaning.when is none or meaning.may_go_on) and meaning.content is :unclear(_)
}

test "a remark has no number, date or talk of prices" {
  expect is_plain_remark(each("Breakfast included.", "sea view"))
  expect not is_plain_remark(
    each("half price", "Closed at Easter", "not on Sundays", "max 2 adults")
  )
}
