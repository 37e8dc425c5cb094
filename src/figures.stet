// Prices as they're printed. Only this module makes a Figure, and only by reading text, so a
// program that passes Figures around can't invent or adjust a rate.
import unicode

pub type Money = Decimal(2)

pub type Figure {
  pub readonly printed: Text,
  pub readonly amount: Money,
  pub readonly currency: Text?,
}

const code_size = 3

// Any three capitals won't do, or "30 OFF" and "ADD 30" would be prices.
const currency_codes = "AED ARS AUD BGN BRL CAD CHF CLP CNY COP CZK DKK EGP EUR FJD GBP HKD HUF "
  + "IDR ILS INR ISK JPY KES KRW LKR MAD MUR MXN MYR NOK NZD PEN PHP PLN QAR RON SAR SEK SGD THB "
  + "TWD USD VND ZAR"

// Returns none unless the text is one amount, with at most a currency beside it.
pub fn Figure.read(text: Str) -> Figure? {
  (before, rest) = unicode.split_prefix_where(text, c => not c.is_digit())
  (number, tail) = unicode.split_suffix_where(rest, c => not c.is_digit())
  after = tail.strip_prefix(",-") else tail.strip_prefix(".-") else tail  // "120,-" has no cents.
  amount = try read_amount(number)
  if before.is_empty() and after.is_empty() {
    return Figure { printed: text, amount, currency: none }
  }

  if not before.is_empty() and not after.is_empty() { return none }
  currency = try read_currency(unicode.trim(if before.is_empty() { after } else { before }))
  Figure { printed: text, amount, currency }
}

// Gives a currency one spelling. A dollar sign stays as it is, since many currencies use it.
pub fn read_currency(text: Str) -> Text? {
  match text {
    "€" => "EUR"
    "£" => "GBP"
    "US$" => "USD"
    "$" | "¥" => text
    else => if currency_codes.words().has(text) { text } else { none }
  }
}

// Returns the currencies anywhere in a text, as in "High season (EUR)" or "from €90/night". A code
// has to be a whole word.
pub fn currencies_in(text: Str) -> List<Text> {
  var names = List<Text>(), rest = text
  while not rest.is_empty() {
    (word, after) = unicode.split_prefix_where(rest, c => unicode.is_letter(c))
    sign = after[..after.chars.first()?.utf8_size() else 0]
    if word.size == code_size and read_currency(word) is some(code) { names.push(code) }
    if (read_sign(rest[..word.size + sign.size]) else read_sign(sign)) is some(name) {
      names.push(name)
    }

    rest = after[sign.size..]
  }

  names
}

// Knows more signs than a price may have, so that they can't pass for another currency's.
pub fn read_sign(text: Str) -> Text? {
  match text {
    "€" | "£" | "US$" | "$" | "¥" => read_currency(text)
    "A$" | "AU$" => "AUD"
    "C$" | "CA$" => "CAD"
    "HK$" => "HKD"
    "NZ$" => "NZD"
    "R$" => "BRL"
    "S$" => "SGD"
    "E£" => "EGP"
    "₹" => "INR"
    "฿" => "THB"
    "₩" => "KRW"
    "₪" => "ILS"
    "₫" => "VND"
    "₱" => "PHP"
    "₺" => "TRY"
    "₽" => "RUB"
    else => none
  }
}

// Says whether a currency's name is a code or a sign, and not words such as "Swiss francs".
pub fn is_code_or_sign(name: Str) -> Bool {
  read_currency(name) is not none
    or (name.size == code_size and name.bytes.all(b => b is 'A'..='Z'))
}

// Reads "1200", "1,200.50" or "1.200,50". "1.200" could be either of two amounts, so it's none.
fn read_amount(text: Str) -> Money? {
  (front, last_digits) = unicode.split_suffix_where(text, c => c.is_digit())
  if front.is_empty() { return Money.read(last_digits) }
  if last_digits.size == 3 {
    if text.count(".") == 1 { return none }
    return Money.read(try without_grouping(text))
  }

  whole = try (front.strip_suffix(".") else front.strip_suffix(","))
  if last_digits.size > 2 or whole.contains(front[whole.size..]) { return none }
  Money.read("{try without_grouping(whole)}.{last_digits}")
}

// Returns the digits of a whole number, which may be grouped in thousands. A space doesn't group,
// since "80 120" is more likely to be two prices.
fn without_grouping(text: Str) -> Text? {
  (first, rest) = unicode.split_prefix_where(text, c => c.is_digit())
  separator = rest.chars.first() else return first
  if separator is not (',' | '.' | '\'') or first.size > 3 or first.starts_with("0") { return none }
  groups = unicode.split_where(text, c => c == separator)
  if not groups[1..].all(group => group.size == 3 and group.bytes.all(b => b.is_digit())) {
    return none
  }

  groups.join("")
}
