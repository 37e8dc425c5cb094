// Turns a typed page into rooms, each with all the offers that reach it.
import unicode
import ./figures
import ./footnotes { Clause, Footer }
import ./grid { Grid, Spot }
import ./layout { Fault, Layout, Line, Row }
import ./night_terms { RoomTerm }
import ./nights { Night, Nights, Span, covers }
import ./offers { Content, Offer, Source, Verdict }
import ./overrides
import ./room_lists { RoomList }
import ./room_names { RoomNames, name_key }
import ./seasons { Season }
import ./terms { Terms }

pub data Sheet {
  title: List<Text>,
  currency: Text?,
  rooms: List<Room>,
  reads_terms: Bool,
  warnings: List<Fault>,  // What may bear on a price, but wasn't applied to any.
}

pub data Room {
  name: Text,
  offers: List<Offer>,
  terms: List<RoomTerm>,  // In the order typed.
  remarks: List<Text>,    // The room's footnotes that change no price.
}

pub data Period { span: Span, verdict: Verdict }

type Table { rows: List<Row>, seasons: List<Season>, grid: Grid }

// Unless `reads_terms` is true, a supplement or a minimum stay leaves its nights unclear.
pub fn Sheet.read(page: Str, reads_terms: Bool = false) -> Sheet {
  var parts = Layout.read(page)
  footer = Footer.read(parts.below)
  marks = overrides.take_marks(edit parts, footer)
  var sheet_terms = Terms.read(parts.above)
  cells = Grid.read(parts.body)
  all_seasons = seasons.read(parts.header, sheet_terms, cells.withheld_columns())

  body = Table { rows: parts.body, seasons: all_seasons, grid: cells }
  body.check_names()

  in_season = Nights.of(all_seasons.flat_map(season => season.nights.spans))
  start = sheet_terms.start else nights.date_of(in_season.spans[0].first)
  names = RoomNames.of(body.grid.names)
  notes = overrides.Table {
    grid: body.grid,
    names,
    seasons: all_seasons,
    in_season,
    start,
    reads_terms,
  }.overrides(marks, parts.above, footer)

  var rooms = List<Room>()
  for row, name in body.grid.names {
    rooms.push(Room {
      name,
      offers: notes.offers[row],
      terms: notes.terms[row],
      remarks: notes.remarks[row],
    })
  }

  body.add_cell_offers(edit rooms)
  rooms.retain(room => not room.name.is_empty())
  note_currencies(edit sheet_terms, rooms)
  check_named_currencies(sheet_terms, parts, body.priced_lines(footer, names))
  warnings = parts.warnings + body.unused_entries() + notes.warnings
  Sheet {
    title: parts.above.map(line => Text(unicode.trim(line.text))),
    currency: sheet_terms.currency,
    rooms,
    reads_terms,
    warnings: warnings.sorted_by(warning => warning.line),
  }
}

fn Table.add_cell_offers(self, edit rooms: List<Room>) {
  var reached = Set<Spot>()
  for origin in @grid.spots() {
    :stated(content) = @grid.cell(origin).entry else continue
    for arrival in @grid.reach(origin) {
      source = @source(content, origin, grid.describe(arrival.route))
      rooms[arrival.spot.row].offers.push(@cell_offer(source, arrival.spot))
      reached.add(arrival.spot)
    }
  }

  for spot in @grid.spots() {
    if reached.has(spot) { continue }
    content: Content = if @grid.cell(spot).is_blank() {
      :blank
    } else {
      :unclear("a mark that leads to no price")
    }

    rooms[spot.row].offers.push(@cell_offer(@source(content, spot, ""), spot))
  }
}

// On a row with no name, an entry only counts where it's carried to.
fn Table.unused_entries(self) -> List<Fault> {
  @grid.spots()
    .filter(spot => @grid.cell(spot).entry is :stated(_) and not @grid.reaches_a_room(spot))
    .map(spot => Fault {
      line: @rows[spot.row].line,
      message: "\"{@rows[spot.row].cells[spot.column]}\" reaches no room, so it sets no rate",
    })
}

fn Table.source(self, content: Content, origin: Spot, route: Str) -> Source {
  name = @grid.names[origin.row]
  season = @seasons[origin.column].name
  place = if name.is_empty() { season } else { "{name} / {season}" }
  Source { content, line: @rows[origin.row].line, place: place + route }
}

fn Table.cell_offer(self, source: Source, spot: Spot) -> Offer {
  Offer {
    source,
    kind: :cell(spot.column),
    nights: Frozen.of(@seasons[spot.column].nights),
    rooms: Frozen.of(Set.of([spot.row])),
  }
}

fn Table.check_names(self) {
  var first_lines = Map<Text, Int>()
  for index, row in @rows {
    name = @grid.names[index]
    if name.is_empty() { continue }

    first_line = first_lines.get_or_insert(name_key(name), row.line)
    if first_line != row.line {
      fail Fault { line: row.line, message: "\"{name}\" is also on line {first_line}" }
    }
  }
}

fn note_currencies(edit sheet_terms: Terms, rooms: [Room]) {
  for room in rooms {
    for offer in room.offers {
      if offer.source.content is :price(figure) and figure.currency is some(currency) {
        sheet_terms.note_currency(currency, offer.source.line)
      }
    }

    for each in room.terms {
      if each.term.demand is :supplement(figure) and figure.currency is some(currency) {
        sheet_terms.note_currency(currency, each.term.line)
      }
    }
  }
}

// Returns the prices in a currency that may be in no offer: those below the table, and those on a
// row with no name.
fn Table.priced_lines(self, footer: Footer, names: RoomNames) -> List<Line> {
  var lines = List<Line>()
  for row, name in @grid.names {
    if not name.is_empty() { continue }
    for column in 0..@seasons.size {
      if @grid.cell(Spot { row, column }).entry is :stated(:price(figure)) {
        lines.push(Line { number: @rows[row].line, text: figure.printed })
      }
    }
  }

  loose =
    footer.other_lines.map(line => Clause { line: line.number, text: unicode.trim(line.text) })
  for clause in footer.footnotes.values().join([]) + loose {
    if not figures.currencies_in(clause.text).is_empty()
        and (clause.states_price() or RoomList.read(clause, names) is not none) {
      lines.push(Line { number: clause.line, text: clause.text })
    }
  }

  lines
}

// A currency in a name or the title may hold for only part of the table, so it has to agree with
// the others, but doesn't become the sheet's. Nor does that of a price that sets no rate.
fn check_named_currencies(take named: Terms, parts: Layout, priced_lines: [Line]) {
  named.currency = named.currency.map(name => figures.read_sign(name) else name)
  for line in parts.above {
    bracketed = unicode.words(line.text).filter(word => word.starts_with("(") and word.has(')'))
    for name in figures.currencies_in(bracketed.join(" ")) {
      named.note_currency(name, line.number)
    }
  }

  for row in parts.header {
    text = "{row.label} {row.cells.join(" ")}"
    for name in figures.currencies_in(text) { named.note_currency(name, row.line) }
  }

  for row in parts.body {
    for name in figures.currencies_in(row.label) { named.note_currency(name, row.line) }
  }

  // "Currency: Swiss francs" isn't a second currency beside "Rates CHF".
  if named.currency is some(name) and not figures.is_code_or_sign(name) { named.currency = none }
  for line in parts.above + priced_lines {
    for name in figures.currencies_in(line.text) { named.note_currency(name, line.number) }
  }
}

pub fn Room.verdict(self, night: Int) -> Verdict { night_terms.settle(@offers, @terms, night) }

// Returns every night from the room's first offer to its last, in runs that have one verdict.
pub fn Room.periods(self) -> List<Period> {
  // Each night in a run has the verdict that a stay would give it.
  claim every period in result { @agrees_with(period) }

  // No night is skipped or listed twice, and a run only ends where the verdict changes.
  claim is_chain(result)

  // Every night that the sheet says anything about is listed.
  claim every night: Night {
    if @is_reached(night) {
      any period in result { period.span.holds(night) }
    }
  }

  // The list goes no further than those nights.
  claim result.is_empty()
    or (@is_reached(result[0].span.first) and @is_reached(result[result.size - 1].span.last))

  edges = @edges()
  proof last_edge_ends_an_offer(self, edges)
  var periods = List<Period>()
  for at in 1..edges.size {
    // The runs so far are right.
    invariant every period in periods { @agrees_with(period) }

    // They follow each other with no gaps.
    invariant is_chain(periods)
    invariant at == 1
      or (periods[0].span.first == edges[0]
        and periods[periods.size - 1].span.last == edges[at - 1] - 1)
    invariant at == 1 or every night in edges[0]..edges[at - 1] {
      any period in periods { period.span.holds(night) }
    }

    verdict = @verdict(edges[at - 1])
    last = edges[at] - 1
    prove every night in edges[at - 1]..=last { @verdict(night) == verdict } by {
      nothing_changes_between_edges(self, edges, at, night)
    }

    if edit periods.last() is some(previous) and previous.verdict == verdict {
      previous.span = Span { first: previous.span.first, last }
    } else {
      periods.push(Period { span: Span { first: edges[at - 1], last }, verdict })
    }
  }

  periods
}

pub spec fn Room.is_reached(self, night: Int) -> Bool {
  any offer in @offers { covers(offer.nights.spans, night) }
}

pub spec fn Room.agrees_with(self, period: Period) -> Bool {
  every night in period.span.first..=period.span.last { period.verdict == @verdict(night) }
}

spec fn is_chain(periods: [Period]) -> Bool {
  every at in 1..periods.size {
    periods[at].span.first == periods[at - 1].span.last + 1
      and periods[at].verdict != periods[at - 1].verdict
  }
}

// A verdict can only change where an offer or a term begins or ends. Returns those nights in order,
// as far as the offers go.
fn Room.edges(self) -> List<Int> {
  claim every i in 0..result.size {
    every j in i + 1..result.size { result[i] < result[j] }
  }

  claim every offer in @offers {
    every span in offer.nights.spans { result.has(span.first) and result.has(span.last + 1) }
  }

  claim every each in @terms {
    every span in each.nights.spans {
      is_split_at(result, span.first) and is_split_at(result, span.last + 1)
    }
  }

  claim result.is_empty() or (@is_offer_edge(result[0]) and @is_offer_edge(result[result.size - 1]))

  var edges = span_edges(@offers.map(offer => offer.nights))
  (some(start), some(end)) = (edges.min(), edges.max()) else return edges
  prove @is_offer_edge(start) and @is_offer_edge(end)
  term_edges = span_edges(@terms.map(each => each.nights))
  edges.append(term_edges.filter(edge => start < edge < end))
  edges.sort()
  edges.dedup()
  prove edges.has(start) and edges.has(end)
  prove every edge in edges { start <= edge <= end }
  prove every edge in term_edges { is_split_at(edges, edge) }
  edges
}

// Returns each span's first night, and the night after its last.
fn span_edges(sets: [Frozen<Nights>]) -> List<Int> {
  claim every set in sets {
    every span in set.spans { result.has(span.first) and result.has(span.last + 1) }
  }

  claim every edge in result {
    any set in sets {
      any span in set.spans { edge == span.first or edge == span.last + 1 }
    }
  }

  var edges = List<Int>()
  for set in sets {
    for span in set.spans { edges.extend([Int(span.first), span.last + 1]) }
  }

  edges
}

spec fn is_split_at(edges: [Int], night: Int) -> Bool {
  edges.is_empty() or night <= edges[0] or night >= edges[edges.size - 1] or edges.has(night)
}

spec fn Room.is_offer_edge(self, edge: Int) -> Bool {
  any offer in @offers {
    any span in offer.nights.spans { edge == span.first or edge == span.last + 1 }
  }
}

proof fn nothing_changes_between_edges(room: Room, edges: [Int], at: Int, night: Int) {
  require edges == room.edges(), 1 <= at < edges.size, edges[at - 1] <= night < edges[at]
  claim room.verdict(night) == room.verdict(edges[at - 1])

  night_terms.same_verdict(room.offers, room.terms, night, edges[at - 1])
}

proof fn last_edge_ends_an_offer(room: Room, edges: [Int]) {
  require edges == room.edges()
  claim if edges.last() is some(end) { room.is_reached(end - 1) }
}

pub fn Sheet.find_room(self, name: Str) -> read Room? {
  key = name_key(name)
  @rooms.first_where(room => name_key(room.name) == key)
}
