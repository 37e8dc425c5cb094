// Turns a typed page into rooms, each with all the offers that reach it.
import unicode
import ./footnote_effects { Resolver }
import ./footnotes { Footer }
import ./grid { Grid, Spot }
import ./layout { Layout }
import ./nights { Nights }
import ./offers { Content, Offer, Source }
import ./page { Fault, Row }
import ./room_names { RoomNames, name_key }
import ./rooms { Room }
import ./seasons { Season }
import ./sheet_currency { Mentions }
import ./title_facts { TitleFacts }

pub data Sheet {
  title: List<Text>,
  currency: Text?,
  rooms: List<Room>,
  reads_terms: Bool,
  warnings: List<Fault>,  // What may bear on a price, but wasn't applied to any.
}

type Table { rows: List<Row>, seasons: List<Season>, grid: Grid }

// Unless `reads_terms` is true, a supplement or a minimum stay leaves its nights unclear.
pub fn Sheet.read(page: Str, reads_terms: Bool = false) -> Sheet {
  var parts = Layout.read(page)
  footer = Footer.read(parts.below)
  marks = footnote_effects.take_marks(edit parts, footer)
  facts = TitleFacts.read(parts.above)
  cells = Grid.read(parts.body)
  all_seasons = seasons.read(parts.header, facts, cells.withheld_columns())

  body = Table { rows: parts.body, seasons: all_seasons, grid: cells }
  body.check_names()

  in_season = Nights.of(all_seasons.flat_map(season => season.nights.spans))
  start = facts.start else nights.date_of(in_season.spans[0].first)
  names = RoomNames.of(body.grid.names)
  effects = Resolver {
    grid: body.grid,
    names,
    seasons: all_seasons,
    in_season,
    start,
    reads_terms,
  }.resolve(marks, parts.above, footer)

  var rooms = List<Room>()
  for row, name in body.grid.names {
    rooms.push(Room {
      name,
      offers: effects.offers[row],
      terms: effects.terms[row],
      remarks: effects.remarks[row],
    })
  }

  body.add_cell_offers(edit rooms)
  rooms.retain(room => not room.name.is_empty())
  mentions = Mentions.find(parts, body.grid, footer, names)
  currency = sheet_currency.settle(facts.currency, rooms, mentions)
  warnings = parts.warnings + body.unused_entries() + effects.warnings
  Sheet {
    title: parts.above.map(line => Text(unicode.trim(line.text))),
    currency: currency?.label(),
    rooms,
    reads_terms,
    warnings: warnings.sorted_by(warning => warning.line),
  }
}

fn Table.add_cell_offers(self, edit rooms: List<Room>) {
  var reached = Set<Spot>()
  for origin in @grid.spots() {
    :stated(content) = @grid.cell(origin).entry else continue
    for arrival in @grid.reach(origin) {
      source = @source(content, origin, grid.describe(arrival.route))
      rooms[arrival.spot.row].offers.push(@cell_offer(source, arrival.spot))
      reached.add(arrival.spot)
    }
  }

  for spot in @grid.spots() {
    if reached.has(spot) { continue }
    content: Content = if @grid.cell(spot).is_blank() {
      :blank
    } else {
      :unclear("a mark that leads to no price")
    }

    rooms[spot.row].offers.push(@cell_offer(@source(content, spot, ""), spot))
  }
}

// On a row with no name, an entry only counts where it's carried to.
fn Table.unused_entries(self) -> List<Fault> {
  @grid.spots()
    .filter(spot => @grid.cell(spot).entry is :stated(_) and not @grid.reaches_a_room(spot))
    .map(spot => Fault {
      line: @rows[spot.row].line,
      message: "\"{@rows[spot.row].cells[spot.column]}\" reaches no room, so it sets no rate",
    })
}

fn Table.source(self, content: Content, origin: Spot, route: Str) -> Source {
  name = @grid.names[origin.row]
  season = @seasons[origin.column].name
  place = if name.is_empty() { season } else { "{name} / {season}" }
  Source { content, line: @rows[origin.row].line, place: place + route }
}

fn Table.cell_offer(self, source: Source, spot: Spot) -> Offer {
  Offer {
    source,
    kind: :cell(spot.column),
    nights: Frozen.of(@seasons[spot.column].nights),
    rooms: Frozen.of(Set.of([spot.row])),
  }
}

fn Table.check_names(self) {
  var first_lines = Map<Text, Int>()
  for index, row in @rows {
    name = @grid.names[index]
    if name.is_empty() { continue }

    first_line = first_lines.get_or_insert(name_key(name), row.line)
    if first_line != row.line {
      fail Fault { line: row.line, message: "\"{name}\" is also on line {first_line}" }
    }
  }
}

pub fn Sheet.find_room(self, name: Str) -> read Room? {
  key = name_key(name)
  @rooms.first_where(room => name_key(room.name) == key)
}
