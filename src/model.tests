// Types out generated sheets, and compares every night with a slow model of the README's rules.
// The model shares no code with the program.
import time
import ./figures { Money }
import ./offers { Rate }
import ./sheet { Sheet }
import ./stay

// There are three seasons of three nights each, which are 1 to 9 January.
const room_count = 4
const season_count = 3

type Price = Int where 0 <= it <= 3
type Day = Int where 1 <= it <= 9

type Typed =
  | blank
  | number(Price)
  | closed
  | ditto
  | from_left
  | from_right
  | sends_left(Price)
  | sends_right(Price)
  | brace
  | brace_with(Price)

data Square { typed: Typed, marks: [Bool; 2] }
data Note { ends: (Day, Day), price: Price }
data Draft { rows: [[Square; season_count]; room_count], notes: [Note; 2] }
type Style = bars | tabs | spaces

const note_symbols = ["*", "†"]

fn Square.text(self) -> Text {
  var text: Text = match @typed {
    :blank => ""
    :number(price) => "{price}"
    :closed => "closed"
    :ditto => "\""
    :from_left => "-->"
    :from_right => "<--"
    :sends_left(price) => "<-- {price}"
    :sends_right(price) => "{price} -->"
    :brace => "}"
    :brace_with(price) => "} {price}"
  }

  for note in 0..2 {
    if @marks[note] { text.add(note_symbols[note]) }
  }

  text
}

fn Draft.page(self, style: Style) -> Text {
  var lines: List<List<Text>> = [["Room", "1-3 Jan 2027", "4-6 Jan 2027", "7-9 Jan 2027"]]
  for room, row in @rows { lines.push(["R{room}"] + row.map(square => square.text())) }
  var page = lines
    .map(line => match style {
      :bars => line.join(" | ")
      :tabs => line.join("\t")
      :spaces => line.map(cell => cell + " ".repeat(15 - cell.char_count())).join("")
    })
    .join("\n")

  for index, note in @notes {
    page.add("\n{note_symbols[index]} {note.first()}-{note.last()} Jan: {note.price}")
  }

  page
}

fn Note.first(self) -> Int { min(@ends.0, @ends.1) }
fn Note.last(self) -> Int { max(@ends.0, @ends.1) }

fn Typed.price(self) -> Int? {
  match self {
    :number(price) | :sends_left(price) | :sends_right(price) | :brace_with(price) => price
    else => none
  }
}

fn Draft.at(self, room: Int, season: Int) -> Typed? {
  if 0 <= room < room_count and 0 <= season < season_count {
    @rows[room][season].typed
  } else {
    none
  }
}

// Returns the squares that one square copies directly.
fn Draft.givers(self, room: Int, season: Int) -> List<(Int, Int)> {
  typed = @rows[room][season].typed
  var givers = List<(Int, Int)>()
  if typed.price() is not none or typed is :closed { return givers }
  if typed is :ditto { givers.push((room - 1, season)) }
  if typed is :from_left or @at(room, season - 1) is some(:sends_right(_)) {
    givers.push((room, season - 1))
  }

  if typed is :from_right or @at(room, season + 1) is some(:sends_left(_)) {
    givers.push((room, season + 1))
  }

  for step in [-1, 1] {
    var other = room
    while @at(other, season) is some(:brace) { other += step }
    if @at(other, season) is some(:brace_with(_)) { givers.push((other, season)) }
  }

  givers.filter(((r, s)) => @at(r, s) is not none)
}

// Returns the square, and all that it copies at any remove.
fn Draft.ancestry(self, room: Int, season: Int) -> List<Square> {
  var found: List<(Int, Int)> = [(room, season)], next = 0
  while next < found.size {
    for giver in @givers(found[next].0, found[next].1) { found.push_unique(giver) }
    next += 1
  }

  found.map(((r, s)) => @rows[r][s])
}

fn season_of(day: Int) -> Int { (day - 1) / 3 }

// What a footnote does, as pairs of a room and a day.
data Effect { price: Int, priced: Set<(Int, Int)>, doubted: Set<(Int, Int)> }

fn Draft.effect(self, index: Int) -> Effect {
  var marked = Set<(Int, Int)>()
  for room in 0..room_count {
    for season in 0..season_count {
      if @ancestry(room, season).any(square => square.marks[index]) { marked.add((room, season)) }
    }
  }

  note = @notes[index]
  var effect = Effect { price: note.price, priced: Set(), doubted: Set() }
  for room in 0..room_count {
    for day in note.first()..=note.last() {
      is_stray =
        marked.any(((r, _)) => r == room) and not marked.any(((_, s)) => s == season_of(day))
      if marked.has((room, season_of(day))) { effect.priced.add((room, day)) }
      if marked.is_empty() or is_stray { effect.doubted.add((room, day)) }
    }
  }

  effect
}

// Says whether one footnote has no more rooms than another, and no more days in this room.
fn Effect.is_inside(self, other: Effect, room: Int) -> Bool {
  @priced.all(
    ((r, day)) => other.priced.any(((their_room, _)) => their_room == r)
      and (r != room or other.priced.has((r, day)))
  )
}

fn priced(price: Int) -> Rate { :priced(Money.units(price * 100)) }

fn Draft.rate(self, effects: [Effect], room: Int, day: Int) -> Rate {
  if effects.any(effect => effect.doubted.has((room, day))) { return :unpriced(:unclear) }
  match effects.filter(effect => effect.priced.has((room, day))) {
    [only] => return priced(only.price)
    [a, b] => {
      (a_inside, b_inside) = (a.is_inside(b, room), b.is_inside(a, room))
      if a.price == b.price or (a_inside and not b_inside) { return priced(a.price) }
      return if b_inside and not a_inside { priced(b.price) } else { :unpriced(:conflict) }
    }

    else => {}
  }

  ancestry = @ancestry(room, season_of(day))
  is_closed = ancestry.any(square => square.typed is :closed)
  match Set.of(ancestry.filter_map(square => square.typed.price())).keys() {
    [] if is_closed => :unpriced(:not_offered)
    [] => :unpriced(if ancestry[0].typed is :blank { :blank } else { :unclear })
    [price] if not is_closed => priced(price)
    else => :unpriced(:conflict)
  }
}

fn night_of(day: Int) -> Int {
  (time.Date.of(2027, 1, day) else panic("a day in January")).day_number()
}

fn check(draft: Draft, style: Style) {
  unfolded = Sheet.read(draft.page(style))
  effects = [draft.effect(0), draft.effect(1)]
  expect unfolded.rooms.size == room_count
  for index, room in unfolded.rooms {
    var expected = List<Rate>(), listed = List<Rate>()
    for day in 1..=9 { expected.push(draft.rate(effects, index, day)) }
    for period in room.periods() {
      expect period.span.first == night_of(1) + listed.size
      for _ in period.span.first..=period.span.last { listed.push(period.verdict.rate) }
    }

    expect listed == expected
    expect stay.quote(room.offers, night_of(1), night_of(10)).verdicts.map(verdict => verdict.rate)
      == expected
  }
}

test "every night agrees with the model" (draft: Draft) { check(draft, each(Style.all)) }

// Generated marks are so dense that the footnotes would hide most of the table.
test "every night agrees with the model when marks are few" (dense: Draft, kept: (u8, u8)) {
  var draft = dense
  for room in 0..room_count {
    for season in 0..season_count {
      position = room * season_count + season
      draft.rows[room][season].marks = [kept.0 % 12 == position, kept.1 % 12 == position]
    }
  }

  check(draft, each(Style.all))
}
