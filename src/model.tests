// Types out generated sheets, and compares every night with a slow model of the README's rules.
// The model shares no code with the program.
import time
import ./figures { Money }
import ./offers { Rate, Verdict }
import ./sheet { Sheet }
import ./stay
import ./typing { Style }

// Every date is one of 1 to 9 January 2027, so that seasons and footnotes often overlap.
const room_count = 4
const season_count = 3
const rooms = [0, 1, 2, 3]
const seasons = [0, 1, 2]
const days = [1, 2, 3, 4, 5, 6, 7, 8, 9]

pub type Price = Int where 0 <= it <= 3
pub type RoomIndex = Int where 0 <= it < room_count
pub type SeasonIndex = Int where 0 <= it < season_count
pub type Length = Int where 1 <= it <= 4
pub type Day = Int where 1 <= it <= 9

pub type Typed =
  | blank
  | number(Price)
  | closed
  | ditto
  | from_left
  | from_right
  | ditto_from_left
  | ditto_from_right
  | number_from_left(Price)
  | number_from_right(Price)
  | sends_left(Price)
  | sends_right(Price)
  | brace
  | brace_with(Price)
  | brace_with_ditto
  | brace_with_arrow
  | misprint

// How a row's braces are parted from those of the row above or below.
pub type Parting = rule_above | top_hook | bottom_hook

pub data Margin { has_brace: Bool, parting: Parting? }

pub data Square { typed: Typed, marks: [Bool; 2] }
pub data Run { ends: (Day, Day) }
pub data Season { run: Run, also: Run? = none }

// The places outside the cells where a footnote can be marked.
pub type Heading = corner | room(RoomIndex) | season(SeasonIndex)

pub type Weekday = fri | sat | sun | mon | tue | wed | thu  // 1 January 2027 is a Friday.
pub type Dates = run(Run) | weekdays(Weekday, Weekday) | weekdays_in(Weekday, Weekday, Run)

// An entry with no price says "closed".
pub data Listed { room: RoomIndex, price: Price? }

pub type Saying =
  | price(Price)
  | closed
  | supplement(Price)
  | minimum(Length)
  | list(Listed, [Listed?; 2])
  | misspelled_list(Listed)

pub data Clause { dates: Dates?, saying: Saying }

pub type Words =
  | clause(Clause)
  | one_line(Clause, Clause)
  | two_lines(Clause, Clause)
  | in_note(Clause)
  | around_note(Clause, Clause)
  | remark
  | unreadable
  | missing

pub data Note { headings: [Heading?; 2], words: Words }

pub data Draft {
  drawn_seasons: [Season; season_count]?,  // If it's none, they follow each other with no gaps.
  rows: [[Square; season_count]; room_count],
  margins: [Margin; room_count]?,  // If it's none, no name has a brace beside it.
  notes: [Note; 2],
  reads_terms: Bool,
}

const note_symbols = ["*", "†"]
const column_width = 22  // The longest heading just fits.

fn Square.text(self, piece: Str) -> Text {
  var text: Text = match @typed {
    :blank => ""
    :number(price) => "{price}"
    :closed => "closed"
    :ditto => "\""
    :from_left => "-->"
    :from_right => "<--"
    :ditto_from_left => "--> \""
    :ditto_from_right => "\" <--"
    :number_from_left(price) => "--> {price}"
    :number_from_right(price) => "{price} <--"
    :sends_left(price) => "<-- {price}"
    :sends_right(price) => "{price} -->"
    :brace => piece
    :brace_with(price) => "{piece} {price}"
    :brace_with_ditto => "{piece} \""
    :brace_with_arrow => "{piece} -->"
    :misprint => "1O"
  }

  for note in 0..2 {
    if @marks[note] { text.add(note_symbols[note]) }
  }

  text
}

fn Run.first(self) -> Int { min(@ends.0, @ends.1) }
fn Run.last(self) -> Int { max(@ends.0, @ends.1) }
fn Run.has(self, day: Int) -> Bool { @first() <= day <= @last() }
fn Run.text(self) -> Text { "{@first()}-{@last()}" }

fn Draft.season(self, season: Int) -> Season {
  if @drawn_seasons is some(drawn) { return drawn[season] }
  Season { run: Run { ends: (3 * season + 1, 3 * season + 3) } }
}

fn Season.has(self, day: Int) -> Bool { @run.has(day) or (@also is some(run) and run.has(day)) }

fn Season.text(self) -> Text {
  if @also is some(run) { "{@run.text()}, {run.text()} Jan 2027" } else { "{@run.text()} Jan 2027" }
}

// With no title, the sheet's twelve months would begin with its first season.
fn Draft.title(self) -> List<Text> {
  if @drawn_seasons is none { [] } else { ["Rates 2027"] }
}

fn Dates.has(self, day: Int) -> Bool {
  weekday = Weekday.all[(day - 1) % 7]
  match self {
    :run(run) => run.has(day)
    :weekdays(a, b) => weekday == a or weekday == b
    :weekdays_in(a, b, run) => (weekday == a or weekday == b) and run.has(day)
  }
}

fn Listed.text(self) -> Text {
  if @price is some(price) { "R{@room} {price}" } else { "R{@room} closed" }
}

fn Saying.entries(self) -> List<Listed> {
  if self is :list(first, more) { [first] + more.filter_map(entry => entry) } else { [] }
}

fn Clause.text(self) -> Text {
  said: Text = match @saying {
    :price(price) => "{price}"
    :closed => "closed"
    :supplement(amount) => "+{amount}"
    :minimum(length) => "min {length} nights"
    :list(_, _) => @saying.entries().map(entry => entry.text()).join(", ")
    :misspelled_list(first) => "{first.text()}, R9 1"
  }

  match @dates {
    some(:run(run)) => "{run.text()} Jan: {said}"
    some(:weekdays(a, b)) => "{a.name}, {b.name}: {said}"
    some(:weekdays_in(a, b, run)) => "{a.name} & {b.name} in {run.text()} Jan: {said}"
    none => said
  }
}

fn Words.lines(self, symbol: Str) -> List<Text> {
  match self {
    :clause(only) => ["{symbol} {only.text()}"]
    :one_line(a, b) => ["{symbol} {a.text()}; {b.text()}"]
    :two_lines(a, b) => ["{symbol} {a.text()}", "  {b.text()}"]
    :in_note(only) => ["{symbol} Note: {only.text()}"]
    :around_note(a, b) => ["{symbol} {a.text()}; Note: gala dinner", "  {b.text()}"]
    :remark => ["{symbol} Sea view"]
    :unreadable => ["{symbol} Half price"]
    :missing => []
  }
}

fn Draft.symbols_on(self, heading: Heading) -> Text {
  [0, 1]
    .filter(index => @notes[index].headings.has(heading))
    .map(index => note_symbols[index])
    .join("")
}

fn Draft.margin(self, room: Int) -> Margin {
  if @margins is some(drawn) { drawn[room] } else { Margin { has_brace: false, parting: none } }
}

// When the table is lined up with spaces, a name by itself under a rule may be below the table.
fn Draft.has_rule_above(self, room: Int) -> Bool {
  @margin(room).parting is some(:rule_above)
    and @rows[room].any(square => square.typed is not :blank)
}

pub fn Draft.page(self, style: Style) -> Text {
  var lines = @title()
  headings = seasons.map(season => @season(season).text() + @symbols_on(:season(season)))
  lines.push(style.row(["Room{@symbols_on(:corner)}"] + headings, column_width))
  for room, row in @rows {
    if @has_rule_above(room) { lines.push("-----") }
    piece = match @margin(room).parting {
      some(:top_hook) => "⎫"
      some(:bottom_hook) => "⎭"
      else => "}"
    }

    var name = "R{room}{@symbols_on(:room(room))}"
    if @margin(room).has_brace { name.add(" {piece}") }
    lines.push(style.row([name] + row.map(square => square.text(piece)), column_width))
  }

  for index, note in @notes { lines.extend(note.words.lines(note_symbols[index])) }
  lines.join("\n")
}

fn Draft.header_line(self) -> Int { @title().size + 1 }

fn Draft.room_line(self, room: Int) -> Int {
  @header_line() + 1 + room + rooms[..room + 1].count(other => @has_rule_above(other))
}

fn Draft.note_line(self, index: Int) -> Int {
  @room_line(room_count - 1) + 1 + @notes[..index].sum(note => note.words.lines("").size)
}

// Returns the first line on which a footnote's symbol is typed in the table.
fn Draft.mark_line(self, index: Int) -> Int? {
  headings = @notes[index].headings
  if headings.any(heading => heading is some(:corner | :season(_))) { return @header_line() }
  @room_line(
    try rooms.find_where(
      room => headings.has(:room(room)) or @rows[room].any(square => square.marks[index])
    )
  )
}

pub type Value = price(Int) | closed | blank | unclear | supplement(Int) | minimum(Int)

pub fn Value.is_term(self) -> Bool { self is :supplement(_) | :minimum(_) }

fn Typed.value(self) -> Value? {
  match self {
    :number(price) | :sends_left(price) | :sends_right(price) | :brace_with(price) => :price(price)
    :number_from_left(price) | :number_from_right(price) => :price(price)
    :closed => :closed
    :misprint => :unclear
    else => none
  }
}

fn Draft.at(self, room: Int, season: Int) -> Typed? {
  if 0 <= room < room_count and 0 <= season < season_count {
    @rows[room][season].typed
  } else {
    none
  }
}

fn Typed.is_vacant(self) -> Bool { self is :blank | :brace }

// Returns the rooms that share a brace with this one: a brace in the season's column, or one beside
// the names if that's none.
fn Draft.braced(self, room: Int, season: Int?) -> List<Int> {
  has_piece = rooms.map(other => match season {
    some(column) =>
      @rows[other][column].typed is :brace | :brace_with(_) | :brace_with_ditto | :brace_with_arrow
    none => @margin(other).has_brace
  })

  is_parted_above = rooms.map(
    other => @has_rule_above(other)
      or @margin(other).parting is some(:top_hook)
      or (other > 0 and @margin(other - 1).parting is some(:bottom_hook))
  )

  rooms.filter(other => {
    (top, bottom) = (min(room, other), max(room, other))
    not has_piece[top..bottom + 1].has(false) and not is_parted_above[top + 1..bottom + 1].has(true)
  })
}

// Returns the squares that one square copies directly.
fn Draft.givers(self, room: Int, season: Int) -> List<(Int, Int)> {
  typed = @rows[room][season].typed
  var givers = List<(Int, Int)>()
  if typed.value() is not none { return givers }

  braces = [@braced(room, season), @braced(room, none)].filter(brace => not brace.is_empty())
  if typed is :ditto | :ditto_from_left | :ditto_from_right | :brace_with_ditto {
    // A ditto in a brace stands for the whole brace, so it looks past the brace's empty cells.
    var above = room - 1
    while braces.first() is some(brace)
        and brace.has(above)
        and @rows[above][season].typed.is_vacant() {
      above -= 1
    }

    givers.push((above, season))
  }

  if typed is :from_left | :ditto_from_left | :brace_with_arrow
      or @at(room, season - 1) is some(:sends_right(_)) {
    givers.push((room, season - 1))
  }

  if typed is :from_right | :ditto_from_right or @at(room, season + 1) is some(:sends_left(_)) {
    givers.push((room, season + 1))
  }

  // A brace shares out its prices, or if it has none, what its dittos and arrows bring.
  for brace in braces {
    var sharers = brace.filter(other => @rows[other][season].typed.value() is not none)
    if sharers.is_empty() {
      sharers = brace.filter(other => not @rows[other][season].typed.is_vacant())
    }

    if sharers.has(room) { continue }
    if brace.any(other => @margin(other).parting is some(:top_hook | :bottom_hook)) {
      givers.extend(sharers.map(other => (other, season)))
      continue
    }

    if sharers.last_where(other => other < room) is some(above) { givers.push((above, season)) }
    if sharers.first_where(other => other > room) is some(below) { givers.push((below, season)) }
  }

  givers.filter(((r, s)) => @at(r, s) is not none)
}

// Returns the square, and all that it copies at any remove.
fn Draft.ancestry(self, room: Int, season: Int) -> List<(Int, Int)> {
  var found: List<(Int, Int)> = [(room, season)], next = 0
  while next < found.size {
    for giver in @givers(found[next].0, found[next].1) { found.push_unique(giver) }
    next += 1
  }

  found
}

// What the sheet says, on which line, and in which cell or footnote.
pub data Citation { value: Value, line: Int, origin: Text }

fn Draft.cite_square(self, value: Value, room: Int, season: Int) -> Citation {
  Citation { value, line: @room_line(room), origin: "R{room} / {@season(season).text()}" }
}

// Returns all that's typed in a square or carried to it.
fn Draft.cite_cell(self, room: Int, season: Int) -> List<Citation> {
  found = @ancestry(room, season)
    .filter_map(((r, s)) => @rows[r][s].typed.value().map(value => @cite_square(value, r, s)))
  if not found.is_empty() { return found }
  [@cite_square(if @rows[room][season].typed is :blank { :blank } else { :unclear }, room, season)]
}

// What a footnote's clause does. `marked` has pairs of a room and a season, and the other sets have
// pairs of a room and a day.
data Effect {
  note: Int,
  citation: Citation,
  marked: Set<(Int, Int)>,
  reached: Set<(Int, Int)> = Set(),
  doubted: Set<(Int, Int)> = Set(),
  names_no_nights: Bool = false,
  is_idle_entry: Bool = false,
  is_omission: Bool = false,  // It doubts the rooms that a list leaves out.
}

fn Draft.marked(self, index: Int) -> Set<(Int, Int)> {
  var marked = Set<(Int, Int)>()
  for room in rooms {
    for season in seasons {
      if @marks_row(index, room)
          or @notes[index].headings.has(:season(season))
          or @marks_cell(index, room, season) {
        marked.add((room, season))
      }
    }
  }

  marked
}

fn Draft.marks_cell(self, index: Int, room: Int, season: Int) -> Bool {
  @ancestry(room, season).any(((r, s)) => @rows[r][s].marks[index])
}

fn Draft.marks_row(self, index: Int, room: Int) -> Bool {
  @notes[index].headings.has(:corner) or @notes[index].headings.has(:room(room))
}

fn Draft.value_of(self, saying: Saying, is_in_note: Bool) -> Value {
  is_term = @reads_terms and not is_in_note
  match saying {
    :price(price) => if is_in_note { :unclear } else { :price(price) }
    :closed => :closed
    :supplement(amount) => if is_term { :supplement(amount) } else { :unclear }
    :minimum(length) => if is_term { :minimum(length) } else { :unclear }
    :list(_, _) | :misspelled_list(_) => :unclear
  }
}

fn Draft.effects(self, index: Int) -> List<Effect> {
  line = @note_line(index)
  symbol = note_symbols[index]
  var all: List<Effect> = match @notes[index].words {
    :clause(only) => @clause_effects(index, only, line)

    // After a dated clause on its line, a term with no dates may be meant for those dates alone.
    :one_line(a, b) if a.dates is not none and b.dates is none =>
      @clause_effects(index, a, line) + [@doubt(index, line, "footnote {symbol}")]
    :one_line(a, b) => @clause_effects(index, a, line) + @clause_effects(index, b, line)
    :two_lines(a, b) => @clause_effects(index, a, line) + @clause_effects(index, b, line + 1)
    :in_note(only) if only.dates is not none and not only.saying.has_unknown_words() => [
      @effect(index, only, line, is_in_note: true),
    ]
    :around_note(a, b) =>
      @clause_effects(index, a, line) + [@effect(index, b, line + 1, is_in_note: true)]
    :in_note(_) | :remark => []
    :unreadable => [@doubt(index, line, "footnote {symbol}")]
    :missing => if @mark_line(index) is some(marked) { [@doubt(index, marked, symbol)] } else { [] }
  }

  // A room isn't left out on a night when another clause of the footnote prices or closes it.
  stated = all
    .filter(effect => effect.citation.value is :price(_) | :closed)
    .flat_map(effect => effect.reached.keys())
  for edit effect in all {
    if effect.is_omission { effect.doubted.retain(night => not stated.has(night)) }
  }

  all
}

fn Saying.has_unknown_words(self) -> Bool {
  self is :minimum(_) | :list(_, _) | :misspelled_list(_)
}

// Each entry is a footnote for its room alone. For the rooms that it leaves out, a list's dates
// reach what any clause's would.
fn Draft.clause_effects(self, index: Int, clause: Clause, line: Int) -> List<Effect> {
  entries = clause.saying.entries()
  if entries.is_empty() or clause.dates is none or @marked(index).is_empty() {
    return [@effect(index, clause, line)]
  }

  closure = Clause { ..clause, saying: :closed }
  whole = @effect(index, closure, line)
  listed = entries.map(entry => Int(entry.room))
  bare = Effect { note: index, citation: whole.citation, marked: whole.marked }
  var all: List<Effect> = [
    Effect {
      ..whole,
      reached: Set(),
      doubted: whole.doubted.filter(((room, _)) => not listed.has(room)),
    },
    Effect {
      ..bare,
      doubted: whole.reached.filter(((room, _)) => not listed.has(room)),
      is_omission: true,
    },
  ]

  for at, entry in entries {
    if not whole.marked.any(((room, _)) => room == entry.room) {
      all.push(Effect { ..bare, is_idle_entry: true })
      continue
    }

    value: Value = if entry.price is some(price) { :price(price) } else { :closed }
    alone = @effect(index, closure, line, only_room: entry.room)
    all.push(Effect {
      ..bare,
      citation: Citation { ..whole.citation, value },
      reached: alone.reached,
      doubted: if listed[..at].has(entry.room) { Set() } else { alone.doubted },
      is_idle_entry: alone.names_no_nights and not whole.names_no_nights,
    })
  }

  all
}

// A footnote that's missing or can't be read puts all its marked nights in doubt.
fn Draft.doubt(self, index: Int, line: Int, origin: Str) -> Effect {
  var effect = Effect {
    note: index,
    citation: Citation { value: :unclear, line, origin },
    marked: @marked(index),
  }

  for (room, season) in effect.marked.keys() {
    for day in days.filter(day => @season(season).has(day)) { effect.doubted.add((room, day)) }
  }

  effect
}

fn Draft.effect(
  self,
  index: Int,
  clause: Clause,
  line: Int,
  is_in_note: Bool = false,
  only_room: Int? = none,
) -> Effect {
  value = @value_of(clause.saying, is_in_note)
  marked = @marked(index).filter(((room, _)) => room == (only_room else room))
  citation = Citation { value, line, origin: "footnote {note_symbols[index]}" }
  unread = @doubt(index, line, citation.origin)

  // With no dates, a term reaches all its marked nights, and anything else can't be read.
  dates = clause.dates else {
    if not value.is_term() { return unread }
    return Effect { note: index, citation, marked, reached: unread.doubted }
  }

  var effect = Effect { note: index, citation, marked, names_no_nights: true }

  // A minimum or a list that isn't read as one may be about other nights too.
  if clause.saying.has_unknown_words() and not value.is_term() { effect.doubted = unread.doubted }
  for day in days.filter(day => dates.has(day)) {
    marked_today = marked.filter(((_, season)) => @season(season).has(day))

    // Days of the week by themselves are picked from the marked seasons, or else from them all.
    is_picked = if marked.is_empty() {
      seasons.any(season => @season(season).has(day))
    } else {
      not marked_today.is_empty()
    }

    if dates is :weekdays(_, _) and not is_picked { continue }
    effect.names_no_nights = false
    for room in rooms.filter(room => room == (only_room else room)) {
      is_reached = @marks_row(index, room) or marked_today.any(((r, _)) => r == room)
      is_stray = marked.any(((r, _)) => r == room) and marked_today.is_empty()
      if is_reached and value is not :unclear {
        effect.reached.add((room, day))
      } else if is_reached or is_stray or marked.is_empty() {
        effect.doubted.add((room, day))
      }
    }
  }

  effect
}

fn Draft.is_only_a_name(self, room: Int) -> Bool {
  not @margin(room).has_brace and @rows[room].all(square => square.text("}").is_empty())
}

// Returns the line of each room that might be below the table, of each clause that no mark points
// to, of each that names no nights, and of each entry that changes none.
pub fn Draft.warned_lines(self, style: Style) -> List<Int> {
  last_rooms =
    rooms.filter(room => style is not :bars and rooms[room..].all(r => @is_only_a_name(r)))
  nightless =
    (@effects(0) + @effects(1)).filter(effect => effect.names_no_nights or effect.is_idle_entry)
  lines = last_rooms.map(room => @room_line(room))
    + @unmarked_lines()
    + nightless.map(effect => effect.citation.line)
  lines.sorted()
}

fn Draft.unmarked_lines(self) -> List<Int> {
  [0, 1].filter(index => @marked(index).is_empty()).flat_map(index => {
    line = @note_line(index)
    match @notes[index].words {
      :clause(_) | :in_note(_) | :remark | :unreadable => [line]
      :one_line(_, _) => [line, line]
      :two_lines(_, _) => [line, line + 1]
      :around_note(_, _) => [line, line, line + 1]
      :missing => List<Int>()
    }
  })
}

// Says whether one footnote has no more rooms than another, and no more days in this room.
fn Effect.is_inside(self, other: Effect, room: Int) -> Bool {
  @reached.all(
    ((r, day)) => other.reached.any(((their_room, _)) => their_room == r)
      and (r != room or other.reached.has((r, day)))
  )
}

fn Season.is_inside(self, other: Season) -> Bool {
  days.all(day => other.has(day) or not @has(day))
}

// Returns the effects that no other lies inside.
fn narrowest(effects: [Effect], room: Int) -> List<Effect> {
  effects.filter(
    effect => not effects.any(
      other => other.is_inside(effect, room) and not effect.is_inside(other, room)
    )
  )
}

// A mark that settles a night. It has a season if it's a cell.
data Winner { citation: Citation, season: Int? = none }

fn Draft.winners(self, effects: [Effect], room: Int, day: Int) -> List<Winner> {
  doubts = effects.filter(effect => effect.doubted.has((room, day)))
  if not doubts.is_empty() {
    return doubts.map(effect => Winner {
      citation: Citation { ..effect.citation, value: :unclear },
    })
  }

  notes = effects.filter(
    effect => effect.reached.has((room, day)) and not effect.citation.value.is_term()
  )
  var winners = narrowest(notes, room).map(note => Winner { citation: note.citation })
  is_sold = winners.any(winner => winner.citation.value is :price(_))
  today = seasons.filter(season => @season(season).has(day))
  for season in today {
    own = @season(season)
    has_narrower =
      today.any(other => @season(other).is_inside(own) and not own.is_inside(@season(other)))
    if has_narrower { continue }
    over = notes.filter(
      note => note.marked.has((room, season))
        or note.reached.all(((r, d)) => r != room or own.has(d))
    )

    // Only the cell's own footnote opens it. One that closes it too is cited in its place, unless
    // the night would then be sold.
    is_opened =
      over.any(note => note.citation.value is :price(_) and @marks_cell(note.note, room, season))
    is_repeated = not is_sold and over.any(note => note.citation.value is :closed)
    for citation in @cite_cell(room, season) {
      stands = if citation.value is :closed {
        not is_opened and not is_repeated
      } else {
        over.is_empty()
      }

      if stands { winners.push(Winner { citation, season }) }
    }
  }

  winners
}

fn rate_of(winners: [Citation]) -> Rate {
  values = Set.of(winners.map(winner => winner.value))
  prices = values.keys().count(value => value is :price(_))
  if prices > 1 or (prices == 1 and values.has(:closed)) { return :unpriced(:conflict) }
  if values.has(:unclear) { return :unpriced(:unclear) }
  if values.has(:blank) { return :unpriced(:blank) }
  match values.keys() {
    [] => :unpriced(:no_season)
    [:price(price)] => :priced(Money.units(price * 100))
    else => :unpriced(:not_offered)
  }
}

// One night in one room. The order of its citations doesn't matter, so they're sorted. That of its
// terms does.
pub data Outcome { rate: Rate, citations: List<Citation>, terms: List<Citation> }

pub fn Outcome.new(rate: Rate, citations: [Citation], terms: [Citation] = []) -> Outcome {
  Outcome { rate, citations: citations.sorted_by(citation => "{citation}"), terms }
}

pub fn Outcome.supplement(self) -> Int? {
  @terms.filter_map(term => if term.value is :supplement(amount) { amount } else { none }).first()
}

// Returns the night's minimum stay, and its line.
pub fn Outcome.minimum(self) -> (Int, Int)? {
  @terms
    .filter_map(term => if term.value is :minimum(length) { (length, term.line) } else { none })
    .first()
}

// The rate is settled first, and then the terms. `effects` are in the order typed.
fn Draft.outcome(self, effects: [Effect], room: Int, day: Int) -> Outcome {
  winners = @winners(effects, room, day)
  citations = winners.map(winner => winner.citation)
  rate = rate_of(citations)
  if rate is :unpriced(_) { return Outcome(rate, citations) }

  tonight = effects.filter(effect => effect.reached.has((room, day)))
  supplements = tonight.filter(effect => effect.citation.value is :supplement(_))
  var terms = supplements.map(effect => effect.citation)
  is_foreign = supplements.any(
    effect => winners.any(
      winner => not (winner.season is some(season) and effect.marked.has((room, season)))
    )
  )
  if supplements.size >= 2 or is_foreign { return Outcome(:unpriced(:conflict), citations, terms) }

  var holding: Citation? = none, longest = 0
  for effect in narrowest(tonight.filter(effect => effect.citation.value is :minimum(_)), room) {
    if effect.citation.value is :minimum(length) and length > longest {
      (holding, longest) = (effect.citation, length)
    }
  }

  if holding is some(minimum) { terms.push(minimum) }
  Outcome(rate, citations, terms)
}

// Returns the outcome on each of the nine days, for each room.
pub fn Draft.outcomes(self) -> List<List<Outcome>> {
  effects = @effects(0) + @effects(1)
  rooms.map(room => days.map(day => @outcome(effects, room, day)))
}

fn outcome_of(verdict: Verdict) -> Outcome {
  citations = verdict.sources.map(source => {
    value: Value = match source.content {
      :price(figure) => :price(figure.printed.to_int() else panic("prices are whole"))
      :withheld(_) => :closed
      :blank => :blank
      :unclear(_) => :unclear
    }

    Citation { value, line: source.line, origin: source.place.cut_text(", by ").0 }
  })

  Outcome(verdict.rate, citations, verdict.terms.map(term => {
    value: Value = match term.demand {
      :supplement(figure) => :supplement(figure.printed.to_int() else panic("amounts are whole"))
      :minimum(length) => :minimum(length)
    }

    Citation { value, line: term.line, origin: term.place }
  }))
}

fn night_of(day: Int) -> Int {
  (time.Date.of(2027, 1, day) else panic("a day in January")).day_number()
}

fn check(draft: Draft, style: Style) {
  unfolded = Sheet.read(draft.page(style), draft.reads_terms)
  expect unfolded.rooms.map(room => room.name) == rooms.map(room => "R{room}")
  expect unfolded.warnings.map(warning => warning.line) == draft.warned_lines(style)
  for index, expected in draft.outcomes() {
    room = unfolded.rooms[index]
    quote = stay.quote(room, night_of(1), night_of(10))
    expect quote.verdicts.map(verdict => outcome_of(verdict)) == expected

    // The list runs from the first night that the sheet says anything about, to the last.
    first = expected.find_where(day => not day.citations.is_empty()) else panic("it has seasons")
    last =
      expected.find_last_where(day => not day.citations.is_empty()) else panic("it has seasons")
    var listed = List<Outcome>()
    for period in room.periods() {
      expect period.span.first == night_of(1) + first + listed.size
      for _ in period.span.first..=period.span.last { listed.push(outcome_of(period.verdict)) }
    }

    expect listed == expected[first..last + 1]
  }
}

test "every night agrees with the model" (draft: Draft) { check(draft, each(Style.all)) }

// Generated marks are so dense that the footnotes would hide most of the table. This leaves each
// symbol in one cell at most.
pub fn Draft.thinned(self, kept: (u8, u8)) -> Draft {
  var draft = copy self
  for room in rooms {
    for season in seasons {
      position = room * season_count + season
      draft.rows[room][season].marks = [kept.0 % 16 == position, kept.1 % 16 == position]
    }
  }

  draft
}

test "every night agrees with the model when marks are few" (dense: Draft, kept: (u8, u8)) {
  check(dense.thinned(kept), each(Style.all))
}

test "every night agrees with the model when only cells are marked" (
  dense: Draft,
  kept: (u8, u8)?,
) {
  var draft = if kept is some(positions) { dense.thinned(positions) } else { copy dense }
  for edit note in draft.notes { note.headings = [none, none] }
  check(draft, each(Style.all))
}

// Few generated cells are closed, and most generated footnotes leave their nights unclear.
test "every night agrees with the model when footnotes meet closed cells" (
  dense: Draft,
  kept: (u8, u8),
  clauses: [(Run, Price?); 2],
) {
  var draft = dense.thinned(kept)
  for edit row in draft.rows {
    for edit square in row {
      if square.typed is :misprint or square.typed.value() is some(:price(0 | 1)) {
        square.typed = :closed
      }
    }
  }

  for index, (run, price) in clauses {
    saying: Saying = if price is some(amount) { :price(amount) } else { :closed }
    draft.notes[index].words = :clause(Clause { dates: Dates.run(run), saying })
  }

  check(draft, :bars)
}

// Few generated nights are priced, and fewer have several terms. This gives most cells a price, and
// each footnote two clauses, of which most are terms.
pub fn Draft.with_terms(self, clauses: [Clause; 4]) -> Draft {
  var draft = Draft { ..self, reads_terms: true }
  for edit row in draft.rows {
    for edit square in row {
      if square.typed.value() is none and square.typed is not :ditto { square.typed = :number(2) }
    }
  }

  terms = clauses.map(clause => match clause.saying {
    :closed => Clause { ..clause, saying: :minimum(2) }
    :price(amount) if clause.dates is none => Clause { ..clause, saying: :minimum(amount + 1) }
    else => clause
  })

  draft.notes[0].words = :one_line(terms[0], terms[1])
  draft.notes[1].words = :two_lines(terms[2], terms[3])
  draft
}

test "every night agrees with the model when terms are many" (
  dense: Draft,
  kept: (u8, u8)?,
  clauses: [Clause; 4],
) {
  draft = if kept is some(positions) { dense.thinned(positions) } else { copy dense }
  check(draft.with_terms(clauses), :bars)
}

// Few generated footnotes have a list that can be read. This gives each one, beside another clause.
test "every night agrees with the model when lists are many" (
  dense: Draft,
  kept: (u8, u8)?,
  lists: [(Dates, Listed, [Listed?; 2]); 2],
  others: [(Dates, Saying); 2],
) {
  var draft = if kept is some(positions) { dense.thinned(positions) } else { copy dense }
  listed = lists.map(((dates, first, more)) => Clause { dates, saying: :list(first, more) })
  beside = others.map(((dates, saying)) => Clause { dates, saying })
  draft.notes[0].words = :one_line(listed[0], beside[0])
  draft.notes[1].words = each(Words.two_lines(beside[1], listed[1]), dense.notes[1].words)
  check(draft, :bars)
}

test "adding a term to a footnote never changes a rate, or prices a night" (
  dense: Draft,
  kept: (u8, u8),
  clauses: [Clause; 4],
  dates: Dates?,
) {
  var draft = each(dense, dense.with_terms(clauses)).thinned(kept)
  if draft.notes[0].words is :missing { draft.notes[0].words = :remark }
  page = draft.page(:bars)
  added = Clause { dates, saying: each(Saying.supplement(1), Saying.minimum(2)) }
  before = Sheet.read(page, reads_terms: true)
  for index, room in Sheet.read("{page}\n* {added.text()}", reads_terms: true).rooms {
    for night in days.map(day => night_of(day)) {
      rate = room.verdict(night).rate
      expect rate is :unpriced(_) or rate == before.rooms[index].verdict(night).rate
    }
  }
}
