// Turns a typed page into rooms, each with all the offers that reach it.
import unicode
import ./currencies { currencies_in }
import ./footnotes { Clause, Footer }
import ./grid { Grid, Spot }
import ./layout { Layout }
import ./nights { Nights }
import ./offers { Content, Offer, Source }
import ./overrides
import ./page { Fault, Line, Row }
import ./room_lists { RoomList }
import ./room_names { RoomNames, name_key }
import ./rooms { Room }
import ./seasons { Season }
import ./terms { Terms }

pub data Sheet {
  title: List<Text>,
  currency: Text?,
  rooms: List<Room>,
  reads_terms: Bool,
  warnings: List<Fault>,  // What may bear on a price, but wasn't applied to any.
}

type Table { rows: List<Row>, seasons: List<Season>, grid: Grid }

// Unless `reads_terms` is true, a supplement or a minimum stay leaves its nights unclear.
pub fn Sheet.read(page: Str, reads_terms: Bool = false) -> Sheet {
  var parts = Layout.read(page)
  footer = Footer.read(parts.below)
  marks = overrides.take_marks(edit parts, footer)
  var sheet_terms = Terms.read(parts.above)
  cells = Grid.read(parts.body)
  all_seasons = seasons.read(parts.header, sheet_terms, cells.withheld_columns())

  body = Table { rows: parts.body, seasons: all_seasons, grid: cells }
  body.check_names()

  in_season = Nights.of(all_seasons.flat_map(season => season.nights.spans))
  start = sheet_terms.start else nights.date_of(in_season.spans[0].first)
  names = RoomNames.of(body.grid.names)
  notes = overrides.Table {
    grid: body.grid,
    names,
    seasons: all_seasons,
    in_season,
    start,
    reads_terms,
  }.overrides(marks, parts.above, footer)

  var rooms = List<Room>()
  for row, name in body.grid.names {
    rooms.push(Room {
      name,
      offers: notes.offers[row],
      terms: notes.terms[row],
      remarks: notes.remarks[row],
    })
  }

  body.add_cell_offers(edit rooms)
  rooms.retain(room => not room.name.is_empty())
  note_currencies(edit sheet_terms, rooms)
  check_named_currencies(sheet_terms, parts, body.priced_lines(footer, names))
  warnings = parts.warnings + body.unused_entries() + notes.warnings
  Sheet {
    title: parts.above.map(line => Text(unicode.trim(line.text))),
    currency: sheet_terms.currency?.label(),
    rooms,
    reads_terms,
    warnings: warnings.sorted_by(warning => warning.line),
  }
}

fn Table.add_cell_offers(self, edit rooms: List<Room>) {
  var reached = Set<Spot>()
  for origin in @grid.spots() {
    :stated(content) = @grid.cell(origin).entry else continue
    for arrival in @grid.reach(origin) {
      source = @source(content, origin, grid.describe(arrival.route))
      rooms[arrival.spot.row].offers.push(@cell_offer(source, arrival.spot))
      reached.add(arrival.spot)
    }
  }

  for spot in @grid.spots() {
    if reached.has(spot) { continue }
    content: Content = if @grid.cell(spot).is_blank() {
      :blank
    } else {
      :unclear("a mark that leads to no price")
    }

    rooms[spot.row].offers.push(@cell_offer(@source(content, spot, ""), spot))
  }
}

// On a row with no name, an entry only counts where it's carried to.
fn Table.unused_entries(self) -> List<Fault> {
  @grid.spots()
    .filter(spot => @grid.cell(spot).entry is :stated(_) and not @grid.reaches_a_room(spot))
    .map(spot => Fault {
      line: @rows[spot.row].line,
      message: "\"{@rows[spot.row].cells[spot.column]}\" reaches no room, so it sets no rate",
    })
}

fn Table.source(self, content: Content, origin: Spot, route: Str) -> Source {
  name = @grid.names[origin.row]
  season = @seasons[origin.column].name
  place = if name.is_empty() { season } else { "{name} / {season}" }
  Source { content, line: @rows[origin.row].line, place: place + route }
}

fn Table.cell_offer(self, source: Source, spot: Spot) -> Offer {
  Offer {
    source,
    kind: :cell(spot.column),
    nights: Frozen.of(@seasons[spot.column].nights),
    rooms: Frozen.of(Set.of([spot.row])),
  }
}

fn Table.check_names(self) {
  var first_lines = Map<Text, Int>()
  for index, row in @rows {
    name = @grid.names[index]
    if name.is_empty() { continue }

    first_line = first_lines.get_or_insert(name_key(name), row.line)
    if first_line != row.line {
      fail Fault { line: row.line, message: "\"{name}\" is also on line {first_line}" }
    }
  }
}

fn note_currencies(edit sheet_terms: Terms, rooms: [Room]) {
  for room in rooms {
    for offer in room.offers {
      if offer.source.content is :price(figure) and figure.currency is some(currency) {
        sheet_terms.note_currency(currency, offer.source.line)
      }
    }

    for each in room.terms {
      if each.term.demand is :supplement(figure) and figure.currency is some(currency) {
        sheet_terms.note_currency(currency, each.term.line)
      }
    }
  }
}

// Returns the prices in a currency that may be in no offer: those below the table, and those on a
// row with no name.
fn Table.priced_lines(self, footer: Footer, names: RoomNames) -> List<Line> {
  var lines = List<Line>()
  for row, name in @grid.names {
    if not name.is_empty() { continue }
    for column in 0..@seasons.size {
      if @grid.cell(Spot { row, column }).entry is :stated(:price(figure)) {
        lines.push(Line { number: @rows[row].line, text: figure.printed })
      }
    }
  }

  loose =
    footer.other_lines.map(line => Clause { line: line.number, text: unicode.trim(line.text) })
  for clause in footer.footnotes.values().join([]) + loose {
    if not currencies_in(clause.text).is_empty()
        and (clause.states_price() or RoomList.read(clause, names) is not none) {
      lines.push(Line { number: clause.line, text: clause.text })
    }
  }

  lines
}

// A currency in a name or the title may hold for only part of the table, so it has to agree with
// the others, but doesn't become the sheet's. Nor does that of a price that sets no rate.
fn check_named_currencies(take named: Terms, parts: Layout, priced_lines: [Line]) {
  named.currency = named.currency.map(currency => currency.by_code())
  for line in parts.above {
    bracketed = unicode.words(line.text).filter(word => word.starts_with("(") and word.has(')'))
    for name in currencies_in(bracketed.join(" ")) { named.note_currency(name, line.number) }
  }

  for row in parts.header {
    text = "{row.label} {row.cells.join(" ")}"
    for name in currencies_in(text) { named.note_currency(name, row.line) }
  }

  for row in parts.body {
    for name in currencies_in(row.label) { named.note_currency(name, row.line) }
  }

  // "Currency: Swiss francs" isn't a second currency beside "Rates CHF".
  if named.currency is some(:words(_)) { named.currency = none }
  for line in parts.above + priced_lines {
    for name in currencies_in(line.text) { named.note_currency(name, line.number) }
  }
}

pub fn Sheet.find_room(self, name: Str) -> read Room? {
  key = name_key(name)
  @rooms.first_where(room => name_key(room.name) == key)
}
