// Prices as they're printed. Only this module makes a Figure, and only by reading text, so a
// program that passes Figures around can't invent or adjust a rate.
import unicode
import ./currencies { Currency }

pub type Money = Decimal(2)

pub type Figure {
  pub readonly printed: Text,
  pub readonly amount: Money,
  pub readonly currency: Currency?,
}

// Returns none unless the text is one amount, with at most a currency beside it.
pub fn Figure.read(text: Str) -> Figure? {
  (before, rest) = unicode.split_prefix_where(text, c => not c.is_digit())
  (number, tail) = unicode.split_suffix_where(rest, c => not c.is_digit())
  after = tail.strip_prefix(",-") else tail.strip_prefix(".-") else tail  // "120,-" has no cents.
  amount = try read_amount(number)
  if before.is_empty() and after.is_empty() {
    return Figure { printed: text, amount, currency: none }
  }

  if not before.is_empty() and not after.is_empty() { return none }
  currency =
    try Currency.read_on_price(unicode.trim(if before.is_empty() { after } else { before }))
  Figure { printed: text, amount, currency }
}

// Reads "1200", "1,200.50" or "1.200,50". "1.200" could be either of two amounts, so it's none.
fn read_amount(text: Str) -> Money? {
  (front, last_digits) = unicode.split_suffix_where(text, c => c.is_digit())
  if front.is_empty() { return Money.read(last_digits) }
  if last_digits.size == 3 {
    if text.count(".") == 1 { return none }
    return Money.read(try without_grouping(text))
  }

  whole = try (front.strip_suffix(".") else front.strip_suffix(","))
  if last_digits.size > 2 or whole.contains(front[whole.size..]) { return none }
  Money.read("{try without_grouping(whole)}.{last_digits}")
}

// Returns the digits of a whole number, which may be grouped in thousands. A space doesn't group,
// since "80 120" is more likely to be two prices.
fn without_grouping(text: Str) -> Text? {
  (first, rest) = unicode.split_prefix_where(text, c => c.is_digit())
  separator = rest.chars.first() else return first
  if separator is not (',' | '.' | '\'') or first.size > 3 or first.starts_with("0") { return none }
  groups = unicode.split_where(text, c => c == separator)
  if not groups[1..].all(group => group.size == 3 and group.bytes.all(b => b.is_digit())) {
    return none
  }

  groups.join("")
}
