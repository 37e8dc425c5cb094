// Works out which rooms and nights each footnote reaches, and what it offers them.
import time
import unicode
import ./dates { When }
import ./footnotes { Clause, Footer, Meaning }
import ./grid { Grid, Spot }
import ./layout { Layout }
import ./night_terms { RoomTerm }
import ./nights { Nights, Span }
import ./offers { Content, Demand, Kind, Marked, Offer, Source, Term }
import ./page { Fault, Line, unapplied }
import ./room_lists { ListEntry, RoomList, mentions_list }
import ./room_names { RoomNames }
import ./seasons { Season }
import ./symbols
import ./words { states_condition }

type Target = every_cell | room(Int) | season(Int) | cell(Spot)

// One place where a footnote's symbol is typed.
pub type Mark { target: Target, line: Int }

// What the footnotes do to the rooms. The lists of lists have an item for each row of the table's
// body.
pub data Effects {
  offers: List<List<Offer>>,
  terms: List<List<RoomTerm>>,
  remarks: List<List<Text>>,
  warnings: List<Fault>,
}

// What a symbol's marks reach in one room.
type MarkedRoom { row: Int, marked: Marked, nights: Nights, is_whole_row: Bool }

// All that a symbol's marks reach.
type Coverage { symbol: Text, rooms: List<MarkedRoom>, nights: Nights }

// What the footnotes are resolved against. `start` is the first day of the sheet's twelve months.
pub data Resolver {
  grid: read Grid,
  names: RoomNames,
  seasons: [Season],
  in_season: Nights,  // All the seasons' nights.
  start: time.Date,
  reads_terms: Bool,
}

// Takes the footnotes' symbols out of the table, and returns where each one was.
pub fn take_marks(edit parts: Layout, footer: Footer) -> Map<Text, List<Mark>> {
  var marks = Map<Text, List<Mark>>()
  for edit row in parts.header {
    take_from(edit row.label, Mark { target: :every_cell, line: row.line }, footer, edit marks)
    for column, edit text in row.cells {
      take_from(edit text, Mark { target: :season(column), line: row.line }, footer, edit marks)
    }
  }

  for index, edit row in parts.body {
    take_from(edit row.label, Mark { target: :room(index), line: row.line }, footer, edit marks)
    for column, edit text in row.cells {
      target: Target = :cell(Spot { row: index, column })
      take_from(edit text, Mark { target, line: row.line }, footer, edit marks)
    }
  }

  marks
}

fn take_from(edit text: Text, mark: Mark, footer: Footer, edit marks: Map<Text, List<Mark>>) {
  // With no such footnote, the number in "Family (4)" is part of the name.
  found =
    symbols.extract(edit text, symbol => mark.target is :cell(_) or footer.footnotes.has(symbol))
  for symbol in found { marks.get_or_insert(symbol, []).push(mark) }
}

pub fn Resolver.resolve(
  self,
  marks: Map<Text, List<Mark>>,
  above: [Line],
  footer: Footer,
) -> Effects {
  rows = @grid.names.size
  var all = Effects {
    offers: List.filled(rows, []),
    terms: List.filled(rows, []),
    remarks: List.filled(rows, []),
    warnings: [],
  }

  var used = Set<Text>()
  for symbol, its_marks in marks {
    coverage = @coverage(symbol, its_marks)
    if not coverage.rooms.is_empty() { used.add(symbol) }
    @add_marked(edit all, coverage, its_marks, footer)
  }

  for symbol, clauses in footer.footnotes {
    if not used.has(symbol) { @add_unused_footnote(edit all, symbol, clauses) }
  }

  for line in above { @add_line_above(edit all, line) }
  for line in footer.other_lines { @add_line_below(edit all, line) }

  // A line is in one footnote, whose clauses were added in order.
  for edit room_terms in all.terms { room_terms.sort_by(each => each.term.line) }

  all
}

// Follows one symbol's marks to its footnote, which may be missing.
fn Resolver.add_marked(self, edit all: Effects, coverage: Coverage, marks: [Mark], footer: Footer) {
  clauses = footer.footnotes.get(coverage.symbol) else {
    @warn_of_idle_marks(edit all, coverage.symbol, marks)
    content: Content = :unclear("a mark with no footnote")
    source = Source { content, line: marks[0].line, place: coverage.symbol }
    all.add(coverage, source, room => room.nights)
    return
  }

  // If none of its marks reaches a room, the footnote gets the warning instead, as an unused one.
  if not coverage.rooms.is_empty() { @warn_of_idle_marks(edit all, coverage.symbol, marks) }
  @add_footnote(edit all, coverage, clauses)
}

fn Resolver.warn_of_idle_marks(self, edit all: Effects, symbol: Str, marks: [Mark]) {
  for mark in marks {
    if @reaches_a_room(mark) { continue }
    message = "the mark {symbol} reaches no room, so it sets no rate"
    all.warnings.push(Fault { line: mark.line, message })
  }
}

fn Resolver.add_unused_footnote(self, edit all: Effects, symbol: Str, clauses: [Clause]) {
  for clause in clauses {
    @add_unmarked(edit all, clause, "footnote {symbol}", is_footnote: true)
  }
}

// Most lines above the table are only a title, so just some conditions are warned of.
fn Resolver.add_line_above(self, edit all: Effects, line: Line) {
  if footnotes.loose_clause(line) is some(clause) {
    @add_unmarked(edit all, clause, "above the table")
  } else if states_condition(line.text) {
    all.warnings.push(unapplied(line.number, line.text))
  } else if mentions_list(line.text, @names) {
    all.warnings.push(unapplied(line.number, footnotes.loose_words(line)))
  }
}

// A line's words alone can't show whether it matters, so even a harmless one is warned of.
fn Resolver.add_line_below(self, edit all: Effects, line: Line) {
  if footnotes.loose_clause(line) is some(clause) {
    @add_unmarked(edit all, clause, "below the table")
  } else if line.text.chars.any(c => unicode.is_letter(c) or unicode.is_digit(c)) {
    all.warnings.push(unapplied(line.number, line.text))
  }
}

// A mark may be on a row that has no name, such as the middle of a brace.
fn Resolver.reaches_a_room(self, mark: Mark) -> Bool {
  match mark.target {
    :every_cell | :season(_) => @grid.names.any(name => not name.is_empty())
    :room(row) => not @grid.names[row].is_empty()
    :cell(spot) => @grid.reaches_a_room(spot)
  }
}

fn Resolver.coverage(self, symbol: Str, marks: [Mark]) -> Coverage {
  var spots = Set<Spot>(), whole_rows = Set<Int>(), whole_columns = Set<Int>()
  for mark in marks {
    match mark.target {
      :every_cell => for row in 0..@grid.names.size { whole_rows.add(row) }
      :room(row) => whole_rows.add(row)
      :season(column) => whole_columns.add(column)

      // A mark in a cell goes wherever that cell is carried.
      :cell(spot) => if not spots.has(spot) {
        for arrival in @grid.reach(spot) { spots.add(arrival.spot) }
      }
    }
  }

  var rooms = List<MarkedRoom>()
  for row, name in @grid.names {
    is_whole_row = whole_rows.has(row)
    var columns = List<Int>()
    for column in 0..@seasons.size {
      if is_whole_row or whole_columns.has(column) or spots.has(Spot { row, column }) {
        columns.push(column)
      }
    }

    if name.is_empty() or columns.is_empty() { continue }
    in_seasons = Nights.of(columns.flat_map(column => @seasons[column].nights.spans))
    cells = columns.filter(column => spots.has(Spot { row, column }))
    marked = Marked { seasons: columns, cells }
    rooms.push(MarkedRoom { row, marked, nights: in_seasons, is_whole_row })
  }

  Coverage { symbol, nights: Nights.of(rooms.flat_map(room => room.nights.spans)), rooms }
}

fn Resolver.add_footnote(self, edit all: Effects, coverage: Coverage, clauses: [Clause]) {
  // Plain words beside a price may qualify it, as in "14 Jul: 30; on top".
  is_remark =
    clauses.all(clause => clause.is_declared_remark() or footnotes.is_plain_remark(clause.text))
  lists = clauses.map(clause => RoomList.read(clause, @names))
  stated = @stated_nights(coverage, clauses, lists)
  for index, clause in clauses {
    if lists[index] is some(list) {
      @add_list(edit all, coverage, clause, list, stated)
      continue
    }

    if @reads_terms and clause.term() is some((when, demand)) {
      @add_term(edit all, coverage, clause, when, demand)
      continue
    }

    if not is_remark and not clause.is_declared_remark() {
      @add_clause(edit all, coverage, clause)
      continue
    }

    // "Note: 5 Jul: 200" and "Note: closed 5 Jul" are passed on, but bear on their nights too.
    if clause.is_binding_note() or clause.meaning().when is not none {
      @add_clause(edit all, coverage, clause)
    }

    for room in coverage.rooms {
      names = room.marked.seasons.map(column => @seasons[column].name).join(", ")
      all.remarks[room.row].push(
        "{names}: {clause.text} (footnote {coverage.symbol} on line {clause.line})"
      )
    }
  }
}

fn Resolver.add_clause(self, edit all: Effects, coverage: Coverage, clause: Clause) {
  Meaning { when, content, may_go_on } = clause.meaning()
  named = @read_dates(edit all, coverage, clause, when) else return
  all.add_strays(coverage, clause, named)
  all.add(coverage, coverage.source(clause, content), room => {
    own = room.share_of(named)
    if may_go_on { Nights.of(own.spans + room.nights.spans) } else { own }
  })
}

spec fn Coverage.has_row(self, row: Int) -> Bool {
  any room in @rooms { room.row == row }
}

spec fn is_own_or_unclear(source: Source, row: Int, list: RoomList) -> Bool {
  source.content is :unclear(_)
    or any entry in list.entries { entry.row == row and entry.content == source.content }
}

// `stated` has the nights on which the list's footnote prices or closes each row.
fn Resolver.add_list(
  self,
  edit all: Effects,
  coverage: Coverage,
  clause: Clause,
  list: RoomList,
  stated: [Nights],
) {
  // A list only gives a room its own entry's price, and gives nothing to a room that isn't marked.
  claim all.offers.size == (old all).offers.size
  claim every row in 0..all.offers.size {
    every offer in all.offers[row] {
      (old all).offers[row].has(offer)
        or (coverage.has_row(row) and is_own_or_unclear(offer.source, row, list))
    }
  }

  named = @read_dates(edit all, coverage, clause, list.when) else return
  var listed = Set<Int>()
  for entry in list.entries {
    invariant every row in 0..all.offers.size {
      every offer in all.offers[row] {
        (old all).offers[row].has(offer)
          or (coverage.has_row(row) and is_own_or_unclear(offer.source, row, list))
      }
    }

    // An entry is a footnote for its room alone, so other rooms' marks have no say in its nights.
    own = coverage.only(entry.row)
    own_named = @named_nights(list.when, own) else panic("the dates exist, whatever is marked")
    all.add(own, coverage.source(clause, entry.content), room => room.share_of(own_named))
    if not listed.has(entry.row) { all.add_strays(own, clause, own_named) }
    listed.add(entry.row)

    // If the list names no nights at all, a marked room has been told already.
    if own.rooms.is_empty() or (own_named.is_empty() and not named.is_empty()) {
      all.warnings.push(unreached(clause, entry))
    }
  }

  // The hotel may have forgotten a room that it left out.
  left_out = Coverage { ..coverage, rooms: coverage.rooms.filter(room => not listed.has(room.row)) }
  forgotten = coverage.source(clause, :unclear("no price for this room"))
  all.add_strays(left_out, clause, named)
  all.add(left_out, forgotten, room => room.share_of(named).without(stated[room.row]))
}

// Returns the nights for which a footnote prices or closes each marked row. Only a list needs
// them, so there are no rows if it has none.
fn Resolver.stated_nights(
  self,
  coverage: Coverage,
  clauses: [Clause],
  lists: [RoomList?],
) -> List<Nights> {
  if lists.all(list => list is none) { return [] }
  var for_all = List<Span>(), by_row = List.filled(@grid.names.size, List<Span>())
  for index, clause in clauses {
    if lists[index] is some(list) {
      named = @named_nights(list.when, coverage) else continue
      for entry in list.entries { by_row[entry.row].extend(named.spans) }
    } else {
      meaning = clause.meaning()
      if meaning.content is :unclear(_) { continue }
      named = @named_nights(meaning.when, coverage) else continue
      for_all.extend(named.spans)
    }
  }

  for room in coverage.rooms { by_row[room.row].extend(for_all) }
  by_row.map(own => Nights.of(own))
}

fn Resolver.add_term(
  self,
  edit all: Effects,
  coverage: Coverage,
  clause: Clause,
  when: When?,
  demand: Demand,
) {
  named: Nights? = if when is none {
    none
  } else {
    @read_dates(edit all, coverage, clause, when) else return
  }

  if named is some(dated) { all.add_strays(coverage, clause, dated) }

  term = Term { demand, line: clause.line, place: coverage.place() }
  coverage.spread(
    room => if named is some(dated) { room.share_of(dated) } else { room.nights },
    (room, reached, rooms) => {
      all.terms[room.row].push(RoomTerm {
        term,
        seasons: room.marked.seasons,
        nights: reached,
        rooms,
      })
    },
  )
}

// Returns the nights that a clause names. Reports dates that can't be read, or that name none.
fn Resolver.read_dates(
  self,
  edit all: Effects,
  coverage: Coverage,
  clause: Clause,
  when: When?,
) -> Nights? {
  named = @named_nights(when, coverage) else {
    all.add(coverage, coverage.source(clause, clause.unreadable()), room => room.nights)
    return none
  }

  if named.is_empty() { all.warnings.push(no_nights(clause)) }
  named
}

// Makes the named nights unclear where they're outside the marked seasons. There a footnote's dates
// say that a night differs, and its marks say not.
fn Effects.add_strays(edit self, coverage: Coverage, clause: Clause, named: Nights) {
  stray = named.without(coverage.nights)
  outside = coverage.source(clause, :unclear("dates outside the marked seasons"))
  @add(coverage, outside, room => if room.is_whole_row { Nights.empty() } else { stray })
}

fn MarkedRoom.share_of(self, named: Nights) -> Nights {
  if @is_whole_row { named } else { named.intersection(@nights) }
}

// Returns what the marks reach in one row, which may be nothing.
fn Coverage.only(self, row: Int) -> Coverage {
  claim every room in result.rooms { room.row == row and @has_row(row) }

  rooms = @rooms.filter(room => room.row == row)
  Coverage { symbol: @symbol, nights: Nights.of(rooms.flat_map(room => room.nights.spans)), rooms }
}

fn Coverage.place(self) -> Text { "footnote {@symbol}" }

fn Coverage.source(self, clause: Clause, content: Content) -> Source {
  Source { content, line: clause.line, place: @place() }
}

// A clause that nothing points to may be meant for any room, so its nights are in doubt in all.
fn Resolver.add_unmarked(
  self,
  edit all: Effects,
  clause: Clause,
  place: Str,
  is_footnote: Bool = false,
) {
  all.warnings.push(unapplied(clause.line, clause.text))
  when = clause.meaning().when else return
  coverage = @coverage(place, [Mark { target: :every_cell, line: clause.line }])
  named = @named_nights(when, coverage) else return
  if is_footnote and named.is_empty() { all.warnings.push(no_nights(clause)) }
  content: Content = :unclear("nothing points to \"{clause.text}\"")
  all.add(coverage, Source { content, line: clause.line, place }, _ => named)
}

fn no_nights(clause: Clause) -> Fault {
  Fault { line: clause.line, message: "this names no nights, so it sets no rate: {clause.text}" }
}

fn unreached(clause: Clause, entry: ListEntry) -> Fault {
  Fault {
    line: clause.line,
    message: "no mark reaches this room on these dates, so it sets no rate: {entry.text}",
  }
}

fn Resolver.named_nights(self, when: When?, coverage: Coverage) -> Nights? {
  (try when).nights_near(coverage.nights, @in_season, @start)
}

// Gives each room an offer for the nights that `reach` picks for it.
fn Effects.add(edit self, coverage: Coverage, source: Source, reach: fn(MarkedRoom) -> Nights) {
  claim @offers.size == (old @offers).size
  claim every row in 0..@offers.size {
    every offer in @offers[row] {
      (old @offers)[row].has(offer) or (coverage.has_row(row) and offer.source == source)
    }
  }

  coverage.spread(reach, (room, reached, rooms) => {
    kind: Kind = if source.content is :unclear(_) { :doubt } else { :footnote(room.marked) }
    @offers[room.row].push(Offer { source, kind, nights: reached, rooms })
  })
}

// Calls `give` for each room that `reach` picks nights for, with those nights and all such rooms.
fn Coverage.spread(
  self,
  reach: fn(MarkedRoom) -> Nights,
  give: fn(MarkedRoom, Frozen<Nights>, Frozen<Set<Int>>),
) {
  reached = @rooms.map(room => reach(room))
  var rows = Set<Int>()
  for index, room in @rooms {
    if not reached[index].is_empty() { rows.add(room.row) }
  }

  rooms = Frozen.of(rows)
  for index, room in @rooms {
    if rooms.has(room.row) { give(room, Frozen.of(reached[index]), rooms) }
  }
}
