const hotel: List<Text> = [
  "Single", "Double", "", "Double sea view", "Suite", "Suite 2", "Twin, garden", "Garden", "Loft",
  "Loft EUR", "Château",
]

// Returns each entry's room, and its price or its closure as printed.
fn entries_of(text: Str) -> List<Text>? {
  list = try RoomList.read(Clause(1, text), RoomNames.of(hotel))
  list.entries.map(entry => match entry.content {
    :price(figure) => "{hotel[entry.row]}={figure.printed}"
    :withheld(words) => "{hotel[entry.row]}={words}"
    else => panic("an entry is a price or a closure")
  })
}

test "a list has dates, a colon and its entries" {
  period = each("12-16 Apr", "24, 25 & 31 Dec", "Fri, Sat")
  clause = Clause(1, "{period}: Single 190, Double 240")
  expect RoomList.read(clause, RoomNames.of(hotel))?.when == When.read(period)
  expect entries_of(clause.text) == ["Single=190", "Double=240"]
  expect entries_of("{period}:Double 240.") == ["Double=240"]
}

test "an entry's price or closure is typed as in any footnote" {
  (typed, printed) = each(
    ("€1,250.50", "€1,250.50"),
    ("240,50", "240,50"),
    ("240,-", "240,-"),
    ("EUR  240", "EUR  240"),
    ("240 EUR per night", "240 EUR"),
    ("0 a night", "0"),
    ("Closed", "Closed"),
    ("stop sale", "stop sale"),
    ("on request", "on request"),
  )
  expect entries_of("5 Jul: Single {typed}, Double {typed}")
    == ["Single={printed}", "Double={printed}"]
}

test "an entry has a room's whole name, in any case and spacing" {
  expect entries_of("5 Jul: double \u{a0}SEA view  3,  DOUBLE\t4 , CHA\u{302}TEAU 5")
    == ["Double sea view=3", "Double=4", "Château=5"]
  expect entries_of("5 Jul: Suite 2 450, Suite 3") == ["Suite 2=450", "Suite=3"]
  expect entries_of("5 Jul: Garden 1, twin,  garden 2, Loft 3")
    == ["Garden=1", "Twin, garden=2", "Loft=3"]
}

test "one entry that can't be read spoils the list" {
  entry = each(
    "",
    "240",
    "Double",
    "Twin",
    "Doble 240",
    "sea view 240",
    "Double sea 240",
    "Double240",
    "Double: 240",
    "Double +25",
    "Double 1.200",
    "Double 240 pp",
    "Double 240 260",
    "Double 240,Suite 300",
    "Double 240 and Suite 300",
    "Double, Suite 300",
  )
  expect entries_of(each("5 Jul: {entry}", "5 Jul: Single 1, {entry}", "5 Jul: {entry}, Single 1"))
    is none
}

test "an entry with two readings isn't read" {
  expect entries_of(each("5 Jul: Suite 2", "5 Jul: Suite 2, Double 9", "5 Jul: Loft EUR 90"))
    is none
}

test "a list in a note, or with no dates or no colon, isn't read" {
  text = each(
    "Single 190",
    ": Single 190",
    "Easter: Single 190",
    "5 Jul = Single 190",
    "Single 190 on 5 Jul",
  )
  expect entries_of(text) is none
  in_note = Clause(1, "5 Jul: Single 190", is_in_note: true)
  expect RoomList.read(in_note, RoomNames.of(hotel)) is none
}
