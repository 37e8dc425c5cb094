// Works out a sheet's one currency, and refuses a sheet with two, since a total would mix them.
// The title may declare it, and then the rooms' prices may. Any other currency that the sheet
// mentions has to agree, but doesn't become the sheet's.
import unicode
import ./currencies { Currency, currencies_in, has_currency }
import ./footnotes { Clause, Footer }
import ./grid { Grid, Spot }
import ./layout { Layout }
import ./page { Fault, Line }
import ./room_lists { RoomList }
import ./room_names { RoomNames }
import ./rooms { Room }
import ./words { punctuation, value_of }

type Mention { currency: Currency, line: Int }

// A tag says what some of the rates are in. It's in a heading, in a room's name, or in a bracket
// with no spaces in the title. The rest of the title, and the prices that set no rate, are
// `others`.
pub type Mentions { tags: List<Mention> = [], others: List<Mention> = [] }

// Takes in what one line of the title declares, as "Currency: EUR" and "Net rates in EUR" do.
pub fn note_title_line(edit known: Currency?, line: Line) {
  text = unicode.trim(line.text)
  if value_of("currency", text) is some(value) and not value.is_empty() {
    for currency in on_currency_line(value) { note(edit known, currency, line.number) }
  } else if after_in(text) is some(currency) {
    note(edit known, currency, line.number)
  }
}

// Returns the sheet's currency, given the one that its title declares.
pub fn settle(declared: Currency?, rooms: [Room], mentions: Mentions) -> Currency? {
  var own = declared
  for room in rooms { note_prices(edit own, room) }
  mentions.check_against(own)
  own
}

// Keeps the more exact name of one currency, and fails if there are two.
fn note(edit known: Currency?, named: Currency, line: Int) {
  if known is some(before) and not before.can_mean(named) {
    if named.can_mean(before) { return }
    fail Fault { line, message: "this is in {named.label()}, but the sheet is in {before.label()}" }
  }

  known = named
}

// Takes what follows "Currency", and returns the currency that comes first and each that's alone in
// round brackets. If there's none, all of it is the name of one, as "Swiss francs" is.
fn on_currency_line(value: Str) -> List<Currency> {
  var found = List<Currency>()
  if leading_currency(value) is some(currency) { found.push(currency) }
  for part in value.split('(').list()[1..] {
    (inside, some(_)) = part.cut(')') else continue
    if Currency.read(unicode.trim(inside)) is some(currency) { found.push(currency) }
  }

  if found.is_empty() { [Currency.declared(value)] } else { found }
}

// Finds the currency in "EUR per night", "- Euros" or "US$/night".
fn leading_currency(value: Str) -> Currency? {
  (_, text) = unicode.split_prefix_where(value, c => c.is_space() or c is ':' | '-' | '–' | '—')
  (word, after) = unicode.split_prefix_where(text, c => unicode.is_letter(c))
  if word.lower_ascii() is "euro" | "euros" { return currencies.euro }
  with_sign = text[..word.size + (after.chars.first()?.utf8_size() else 0)]
  Currency.read(word) else Currency.read(with_sign)
}

// Finds the currency in "Net rates in EUR".
fn after_in(text: Str) -> Currency? {
  words = unicode.words(text)
  for at in 1..words.size {
    if not words[at - 1].equals_no_case_ascii("in") { continue }
    currency = Currency.read_on_price(words[at].trim_chars(punctuation)) else continue
    return currency
  }

  none
}

fn note_prices(edit known: Currency?, room: Room) {
  for offer in room.offers {
    if offer.source.content is :price(figure) and figure.currency is some(currency) {
      note(edit known, currency, offer.source.line)
    }
  }

  for each in room.terms {
    if each.term.demand is :supplement(figure) and figure.currency is some(currency) {
      note(edit known, currency, each.term.line)
    }
  }
}

// A currency in words differs from every tag. It isn't compared with the others, so that
// "Currency: Swiss francs" may stand beside "Rates CHF", but they still have to agree among
// themselves.
fn Mentions.check_against(self, own: Currency?) {
  var known = own?.by_code()
  for mention in @tags { note(edit known, mention.currency, mention.line) }
  if known is some(:words(_)) { known = none }
  for mention in @others { note(edit known, mention.currency, mention.line) }
}

pub fn Mentions.find(parts: Layout, cells: Grid, footer: Footer, names: RoomNames) -> Mentions {
  var all = Mentions {}
  for line in parts.above {
    for word in unicode.words(line.text) {
      edit list = if word.starts_with("(") and word.has(')') { all.tags } else { all.others }
      add_mentions(edit list, word, line.number)
    }
  }

  for row in parts.header {
    add_mentions(edit all.tags, "{row.label} {row.cells.join(" ")}", row.line)
  }

  for index, row in parts.body {
    add_mentions(edit all.tags, row.label, row.line)

    // A price on a row with no name may be in no offer, and so may one below the table.
    if not cells.names[index].is_empty() { continue }
    for column in 0..row.cells.size {
      if cells.cell(Spot { row: index, column }).entry is :stated(:price(figure)) {
        add_mentions(edit all.others, figure.printed, row.line)
      }
    }
  }

  for _, clauses in footer.footnotes {
    for clause in clauses {
      if has_currency(clause.text) { all.add_if_priced(clause, names) }
    }
  }

  for line in footer.other_lines {
    if has_currency(line.text) {
      all.add_if_priced(Clause(line.number, unicode.trim(line.text)), names)
    }
  }

  all
}

// A currency in a remark doesn't count.
fn Mentions.add_if_priced(edit self, clause: Clause, names: RoomNames) {
  if clause.states_price() or RoomList.read(clause, names) is not none {
    add_mentions(edit @others, clause.text, clause.line)
  }
}

fn add_mentions(edit mentions: List<Mention>, text: Str, line: Int) {
  for currency in currencies_in(text) { mentions.push(Mention { currency, line }) }
}
