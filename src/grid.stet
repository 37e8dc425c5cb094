// Works out how far the marks in the table carry each cell.
import ./cells { Cell }
import ./layout { Row }

pub data Spot { row: Int, column: Int }

pub table Carrier | plural: Str {
  ditto           | "dittos"
  arrow           | "arrows"
}

// Some marks of one kind in a row, such as three dittos.
pub data Leg { carrier: Carrier, count: Int }

pub data Arrival { spot: Spot, route: List<Leg> }

type Link { to: Spot, carrier: Carrier }

// `links` has the cells that each cell is carried to, in one step.
pub type Grid { cells: List<List<Cell>>, links: Map<Spot, List<Link>> }

pub fn Grid.read(rows: [Row]) -> Grid {
  var grid = Grid { cells: rows.map(row => cells.read_row(row.cells)), links: Map() }
  grid.link_dittos()
  grid.link_arrows()
  grid
}

pub fn Grid.cell(self, spot: Spot) -> read Cell { @cells[spot.row][spot.column] }

pub fn Grid.spots(self) -> List<Spot> {
  var spots = List<Spot>()
  for row, row_cells in @cells {
    for column in 0..row_cells.size { spots.push(Spot { row, column }) }
  }

  spots
}

// Returns the cell itself and each one that it's carried to, by the shortest route.
pub fn Grid.reach(self, start: Spot) -> List<Arrival> {
  var arrivals: List<Arrival> = [Arrival { spot: start, route: [] }]
  var seen = Set.of([start])
  var next = 0
  while next < arrivals.size {
    from = copy arrivals[next]
    next += 1
    links = @links.get(from.spot) else continue
    for link in links {
      if seen.has(link.to) { continue }
      seen.add(link.to)
      arrivals.push(Arrival { spot: link.to, route: extended(from.route, link.carrier) })
    }
  }

  arrivals
}

fn extended(take route: List<Leg>, carrier: Carrier) -> List<Leg> {
  if edit route.last() is some(leg) and leg.carrier == carrier {
    leg.count += 1
  } else {
    route.push(Leg { carrier, count: 1 })
  }

  route
}

// Returns words such as ", by 2 dittos", to follow the name of the cell where the route began.
pub fn describe(route: [Leg]) -> Text {
  if route.is_empty() { return "" }
  legs = route.map(leg => if leg.count == 1 {
    Text(leg.carrier.name)
  } else {
    "{leg.count} {leg.carrier.plural}"
  })

  ", by {legs.join(" then ")}"
}

fn Grid.has(self, spot: Spot) -> Bool {
  0 <= spot.row < @cells.size and 0 <= spot.column < @cells[spot.row].size
}

// Nothing is carried over the table's edge, or into a cell that has its own price.
fn Grid.link(edit self, from: Spot, to: Spot, carrier: Carrier) {
  if not @has(from) or not @has(to) or @cell(to).entry is :stated(_) { return }
  @links.get_or_insert(from, []).push(Link { to, carrier })
}

fn Grid.link_dittos(edit self) {
  for spot in @spots() {
    if @cell(spot).entry is :ditto { @link(Spot { ..spot, row: spot.row - 1 }, spot, :ditto) }
  }
}

fn Grid.link_arrows(edit self) {
  for spot in @spots() {
    arrow = @cell(spot).arrow
    if arrow.left { @link_arrow(spot, -1) }
    if arrow.right { @link_arrow(spot, 1) }
  }
}

fn Grid.link_arrow(edit self, spot: Spot, step: Int) {
  if @cell(spot).entry is :empty {
    @link(Spot { ..spot, column: spot.column - step }, spot, :arrow)
  } else {
    @link(spot, Spot { ..spot, column: spot.column + step }, :arrow)
  }
}
