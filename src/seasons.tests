import time
import ./layout { Layout }

const year_2027 = Terms { start: time.Date.of(2027, 1, 1) }

fn season_of(header: Str, terms: Terms = year_2027) -> Text {
  season = read(Layout.read("{header}\nSingle | 80").header, terms)[0]
  spans =
    season.nights.spans.map(span => "{nights.date_of(span.first)}/{nights.date_of(span.last)}")
  "{season.name}: {spans.join(" ")}"
}

test "a heading has a name and dates, on one line or several" {
  header = each(
    "Room | High 1 Jul - 31 Aug",
    "Room | High: Jul-Aug",
    "Room | High (1 Jul - 31 Aug)",
    "Room | High\n | 1 Jul - 31 Aug",
    "Room | High\n | 1 Jul -\n | 31 Aug",
    "Room | High\n | 1-31 Jul\n | 1-31 Aug",
    "Season | High\nFrom | 1 Jul\nTo | 31 Aug",
  )
  expect season_of(header) == "High: 2027-07-01/2027-08-31"
}

test "a name may be missing, or look like a date" {
  expect season_of("Room | 1-3 May") == "1-3 May: 2027-05-01/2027-05-03"
  expect season_of("Room | May\n | 1-3 May") == "May: 2027-05-01/2027-05-03"
  expect season_of("Room | Season 2\n | 1-3 May") == "Season 2: 2027-05-01/2027-05-03"
}

test "a season that's named for days of the week has only those" {
  expect season_of("Room | Fri-Sat\n | 1-8 Jul") == "Fri-Sat: 2027-07-02/2027-07-03"
}

test "a season's dates are never guessed" {
  expect season_of("Room | High") fails Fault { message: "the season \"High\" has no dates", .. }
  expect season_of(
    each(
      "Room | Low 31 Feb - 31 Mar",
      "Room | Low 1/2 - 31/3",
      "Room | Fri-Sat",
      "Room | Mon in 1-2 Jul",
    )
  ) fails Fault { line: 1, .. }
  expect season_of("Room | Jul", Terms {}) fails Fault { .. }
  expect season_of("Room | Jul 2028", Terms {}) == "Jul 2028: 2028-07-01/2028-07-31"
}

test "a season has to end while the sheet is valid" {
  summer = Terms { start: time.Date.of(2027, 4, 1), end: time.Date.of(2027, 10, 31) }
  expect season_of("Room | 1 Jan - 30 Apr", summer) fails Fault { .. }
}
