// Works out how far the marks in the table carry each cell.
import ./braces { Brace }
import ./cells { Cell }
import ./page { Fault, Row }

pub data Spot { row: Int, column: Int }

pub table Carrier | plural: Str {
  ditto           | "dittos"
  arrow           | "arrows"
  brace           | "braces"
}

// Some marks of one kind in a row, such as three dittos.
pub data Leg { carrier: Carrier, count: Int }

pub data Arrival { spot: Spot, route: List<Leg> }

type Link { to: Spot, carrier: Carrier }

pub type Grid {
  pub readonly names: List<Text>,  // A row with no name holds the middle of a brace.
  cells: List<List<Cell>>,
  links: Map<Spot, List<Link>> = Map(),  // The cells that each cell is carried to, in one step.
  brace_tops: Map<Spot, Int> = Map(),    // The first row of the brace that covers a cell.
}

pub fn Grid.read(rows: [Row]) -> Grid {
  var grid = Grid {
    names: rows.map(row => Text(braces.strip(row.label).1)),
    cells: rows.map(row => cells.read_row(row.cells)),
  }

  for index, row in rows { grid.check_row(index, row) }
  grid.link_braces(rows)
  grid.link_dittos()
  grid.link_arrows()
  grid
}

fn Grid.check_row(self, index: Int, row: Row) {
  if @names[index].is_empty()
      and braces.strip(row.label).0 is none
      and @cells[index].any(cell => not cell.is_blank() and cell.brace is none) {
    fail Fault { line: row.line, message: "this row names no room" }
  }
}

pub fn Grid.cell(self, spot: Spot) -> read Cell { @cells[spot.row][spot.column] }

pub fn Grid.spots(self) -> List<Spot> {
  var spots = List<Spot>()
  for row, row_cells in @cells {
    for column in 0..row_cells.size { spots.push(Spot { row, column }) }
  }

  spots
}

// Returns the cell itself and each one that it's carried to, by the shortest route.
pub fn Grid.reach(self, start: Spot) -> List<Arrival> {
  var arrivals: List<Arrival> = [Arrival { spot: start, route: [] }]
  var seen = Set.of([start])
  var next = 0
  while next < arrivals.size {
    from = copy arrivals[next]
    next += 1
    links = @links.get(from.spot) else continue
    for link in links {
      if seen.has(link.to) { continue }
      seen.add(link.to)
      arrivals.push(Arrival { spot: link.to, route: extended(from.route, link.carrier) })
    }
  }

  arrivals
}

pub fn Grid.reaches_a_room(self, spot: Spot) -> Bool {
  not @names[spot.row].is_empty()
    or @reach(spot).any(arrival => not @names[arrival.spot.row].is_empty())
}

// Returns the columns in which every room's cell says that it isn't offered, or is given that.
pub fn Grid.withheld_columns(self) -> Set<Int> {
  var withheld = Set<Spot>()
  for origin in @spots() {
    if @cell(origin).entry is not :stated(:withheld(_)) { continue }
    for arrival in @reach(origin) { withheld.add(arrival.spot) }
  }

  var columns = Set.of(withheld.map(spot => spot.column))
  for row, name in @names {
    if not name.is_empty() { columns.retain(column => withheld.has(Spot { row, column })) }
  }

  columns
}

fn extended(take route: List<Leg>, carrier: Carrier) -> List<Leg> {
  if edit route.last() is some(leg) and leg.carrier == carrier {
    leg.count += 1
  } else {
    route.push(Leg { carrier, count: 1 })
  }

  route
}

// Returns words such as ", by 2 dittos", to follow the name of the cell where the route began.
pub fn describe(route: [Leg]) -> Text {
  if route.is_empty() { return "" }
  legs = route.map(leg => if leg.count == 1 {
    Text(leg.carrier.name)
  } else {
    "{leg.count} {leg.carrier.plural}"
  })

  ", by {legs.join(" then ")}"
}

fn Grid.has(self, spot: Spot) -> Bool {
  0 <= spot.row < @cells.size and 0 <= spot.column < @cells[spot.row].size
}

// Nothing is carried over the table's edge, or into a cell that has its own price.
fn Grid.link(edit self, from: Spot, to: Spot, carrier: Carrier) {
  if not @has(from) or not @has(to) or @cell(to).entry is :stated(_) { return }
  @links.get_or_insert(from, []).push(Link { to, carrier })
}

// A brace beside the rooms' names covers every season.
fn Grid.link_braces(edit self, rows: [Row]) {
  follows_break = rows.map(row => row.follows_break)
  beside_names = braces.find(rows.map(row => braces.strip(row.label).0), follows_break)
  for column in 0..rows[0].cells.size {
    in_column = braces.find(@cells.map(row => row[column].brace), follows_break)
    for brace in in_column { @link_brace(brace, column) }
    for brace in beside_names { @link_brace(brace, column) }
  }
}

// A hooked brace is one brace, so its rows get all its prices. Two prices in a plain run may be two
// braces that touch. Nothing shows where they meet, so the rows between them get both.
fn Grid.link_brace(edit self, brace: Brace, column: Int) {
  var spots = List<Spot>()
  for row in brace.start..brace.end {
    spots.push(Spot { row, column })
    _ = @brace_tops.get_or_insert(Spot { row, column }, brace.start)
  }

  // A brace with no price of its own shares out what a ditto or an arrow in it brings.
  has_price = spots.any(spot => @cell(spot).entry is :stated(_))
  for pass in [spots, spots.reversed()] {
    var givers = List<Spot>()
    for spot in pass {
      is_giver = if has_price {
        @cell(spot).entry is :stated(_)
      } else {
        not @cell(spot).is_vacant()
      }

      if is_giver {
        if not brace.is_hooked { givers.clear() }
        givers.push(spot)
      } else {
        for from in givers { @link(from, spot, :brace) }
      }
    }
  }
}

fn Grid.link_dittos(edit self) {
  for spot in @spots() {
    if @cell(spot).entry is :ditto { @link(@above(spot), spot, :ditto) }
  }
}

// Returns the cell that a ditto repeats. One in the middle of a brace stands for the whole brace.
fn Grid.above(self, ditto: Spot) -> Spot {
  top = @brace_tops.get(ditto) else ditto.row
  var spot = Spot { ..ditto, row: ditto.row - 1 }
  while @has(spot)
      and (@names[spot.row].is_empty() or (spot.row >= top and @cell(spot).is_vacant())) {
    spot.row -= 1
  }

  spot
}

fn Grid.link_arrows(edit self) {
  for spot in @spots() {
    (incoming, outgoing) = (@cell(spot).incoming, @cell(spot).outgoing)
    left = Spot { ..spot, column: spot.column - 1 }
    right = Spot { ..spot, column: spot.column + 1 }
    if incoming.left { @link(right, spot, :arrow) }
    if incoming.right { @link(left, spot, :arrow) }
    if outgoing.left { @link(spot, left, :arrow) }
    if outgoing.right { @link(spot, right, :arrow) }
  }
}
