// The ways to name a currency, and which of them agree.
import unicode

pub type Currency =
  | code(Code)  // `€`, `£` and `US$` are read as their codes.
  | own_sign(OwnSign)
  | shared_sign(SharedSign)
  | words(Text)  // A name such as "Swiss francs", which agrees only with itself.

// A price is copied to each cell that it reaches, and a code in an array needs no allocation.
pub type Code = [u8; 3]

// No price may have these signs. They're known so that they can't pass for another currency's.
pub table OwnSign | typed: Str | code: Str {
  a_dollar        | "A$"       | "AUD"
  au_dollar       | "AU$"      | "AUD"
  c_dollar        | "C$"       | "CAD"
  ca_dollar       | "CA$"      | "CAD"
  hk_dollar       | "HK$"      | "HKD"
  nz_dollar       | "NZ$"      | "NZD"
  real            | "R$"       | "BRL"
  s_dollar        | "S$"       | "SGD"
  e_pound         | "E£"       | "EGP"
  rupee           | "₹"        | "INR"
  baht            | "฿"        | "THB"
  won             | "₩"        | "KRW"
  shekel          | "₪"        | "ILS"
  dong            | "₫"        | "VND"
  peso            | "₱"        | "PHP"
  lira            | "₺"        | "TRY"
  ruble           | "₽"        | "RUB"
}

// Each of these signs may mean any one of its codes.
pub table SharedSign | typed: Str | codes: Str {
  dollar             | "$"        | "ARS AUD CAD CLP COP FJD HKD MXN NZD SGD TWD USD"
  yen                | "¥"        | "CNY JPY"
}

pub const euro: Currency = :code(['E', 'U', 'R'])
const pound: Currency = :code(['G', 'B', 'P'])
const us_dollar: Currency = :code(['U', 'S', 'D'])

// Any three capitals won't do, or "30 OFF" and "ADD 30" would be prices.
const known_codes = "AED ARS AUD BGN BRL CAD CHF CLP CNY COP CZK DKK EGP EUR FJD GBP HKD HUF "
  + "IDR ILS INR ISK JPY KES KRW LKR MAD MUR MXN MYR NOK NZD PEN PHP PLN QAR RON SAR SEK SGD THB "
  + "TWD USD VND ZAR"

// Reads a known code or sign.
pub fn Currency.read(text: Str) -> Currency? { read_code(text) else read_sign(text) }

// Reads a code, or a sign that a price may have.
pub fn Currency.read_on_price(text: Str) -> Currency? {
  currency = try Currency.read(text)
  if currency is :own_sign(_) { none } else { currency }
}

// Takes a name that isn't known, but that the sheet says is its currency's.
pub fn Currency.declared(name: Str) -> Currency {
  if as_code(name) is some(code) { :code(code) } else { :words(name) }
}

// Any three capitals have the shape of a code.
fn as_code(text: Str) -> Code? {
  [a, b, c] = text.bytes else return none
  if text.bytes.all(letter => letter is 'A'..='Z') { [a, b, c] } else { none }
}

fn read_code(text: Str) -> Currency? {
  code = try as_code(text)
  if known_codes.contains(text) { :code(code) } else { none }
}

fn read_sign(text: Str) -> Currency? {
  // Most texts that get here are plain words, and every sign ends with a currency symbol.
  if text.chars.last() is not some('$' | '£' | '¥' | '฿' | '\u{20a0}'..='\u{20cf}') { return none }
  match text {
    "€" => euro
    "£" => pound
    "US$" => us_dollar
    _ if SharedSign.all.first_where(sign => sign.typed == text) is some(sign) => :shared_sign(sign)
    else => :own_sign(try OwnSign.all.first_where(sign => sign.typed == text))
  }
}

// Returns the currencies anywhere in a text, as in "High season (EUR)" or "from €90/night", each by
// its code if it has one. A code has to be a whole word.
pub fn currencies_in(text: Str) -> List<Currency> {
  var found = List<Currency>(), rest = text
  while not rest.is_empty() {
    (word, after) = unicode.split_prefix_where(rest, c => unicode.is_letter(c))
    sign = after[..after.chars.first()?.utf8_size() else 0]
    if read_code(word) is some(currency) { found.push(currency) }
    if (read_sign(rest[..word.size + sign.size]) else read_sign(sign)) is some(currency) {
      found.push(currency.by_code())
    }

    rest = after[sign.size..]
  }

  found
}

pub fn has_currency(text: Str) -> Bool { not currencies_in(text).is_empty() }

// Returns what's printed for it.
pub fn Currency.label(self) -> Text {
  match self {
    :code(code) => code.utf8_lossy()
    :words(name) => name
    :own_sign(sign) => sign.typed
    :shared_sign(sign) => sign.typed
  }
}

// Turns a sign that only one currency has into its code.
pub fn Currency.by_code(take self) -> Currency {
  :own_sign(sign) = self else return self
  :code(as_code(sign.code) else panic("the table has codes"))
}

// Says whether the other is the same currency, and is named at least as exactly.
pub fn Currency.can_mean(self, other: Currency) -> Bool {
  self == other or match (self, other.by_code()) {
    (:own_sign(sign), :code(code)) => sign.code.bytes == code[..]
    (:shared_sign(sign), :code(code)) => sign.codes.bytes.contains(code)
    else => false
  }
}
