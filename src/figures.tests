fn read(text: Str) -> Text {
  figure = Figure.read(text) else return "none"
  "{figure.amount} {figure.currency?.label() else ""}".trim()
}

test "an amount is read in either convention" {
  expect read(each("1200", "1,200", "1'200", "1200.00", "1200,-", "1.200,00", "1,200.-"))
    == "1200.00"
  expect read(each("1200.5", "1200,50", "1,200.50", "1.200,50")) == "1200.50"
  expect read(each("1.200.000", "1,200,000")) == "1200000.00"
  expect read("0") == "0.00"
}

test "a currency can stand on either side" {
  expect read(each("€95", "€ 95", "95€", "EUR 95", "95 EUR", "95,- €")) == "95.00 EUR"
  expect read("$95") == "95.00 $"
}

test "what isn't plainly one price isn't read" {
  expect read(each("", "€", "1.200", "0,500", "12,34,567", "80 120", "80/120", "80-120", "1.2.3"))
    == "none"
  expect read(each("+30", "-30", "10%", "30 OFF", "ADD 30", "1O0", "1e3", ".5", "95 pp", "€95 USD"))
    == "none"
  expect read(each("1.2345", "1,200.505", "99999999999999999999")) == "none"
  expect read(each("1.200.50", "1,200,50", "1,2O0,000", "1,2e3.50")) == "none"
}

test "any amount reads back as it's printed" (cents: u32) {
  amount = Money.units(cents)
  expect Figure.read(each(amount.text(), amount.text().with_commas()))?.amount == amount
}

test "no text panics, or is read as less than nothing" (text: Text) {
  if Figure.read(text) is some(figure) { expect figure.amount >= 0 and figure.printed == text }
}
