fn shown(rows: [Row]) -> List<Text> { rows.map(row => "{row.label}:{row.cells.join(",")}") }

test "a table may have bars, a box or tabs" {
  page = each(
    "Title\n\nRoom | Low | High\n | Jan | Jul\n---+---+---\nSingle | 80 | \nTwin | | 95\n\nThe end",
    "Title\n|Room|Low|High|\n||Jan|Jul|\n|:--|--:|--:|\n|Single|80||\n|Twin||95|\nThe end\n",
    "Title\n┌─┬─┬─┐\n│Room│Low│High│\n││Jan│Jul│\n│Single│80││\n│Twin││95│\n└─┴─┴─┘\nThe end",
    "\u{feff}Title\r\nRoom\tLow\tHigh\r\n\tJan\tJul\r\nSingle\t80\t\r\nTwin\t\t95\r\nThe end\r\n",
  )

  layout = Layout.read(page)
  expect layout.above.map(line => line.text) == ["Title"]
  expect shown(layout.header) == ["Room:Low,High", ":Jan,Jul"]
  expect shown(layout.body) == ["Single:80,", "Twin:,95"]
  expect layout.below.map(line => line.text) == ["The end"]
}

test "with tabs, a padded line is a heading only if it stands on a season's heading" {
  table = "Room\tMar\tJul\nSingle\t80\t90"
  top = each("Low", "Fri-Sat", "1 Jan -", "Jan 2027")
  expect shown(Layout.read("Alba\t\t\n\t{top}\t\n{table}").header) == [":{top},", "Room:Mar,Jul"]
  title = each("Alba\t\t", "\tAlba\t\t", "\tAlba\t\n\t\t", "\tRates 2027\t")
  expect shown(Layout.read("{title}\n{table}").header) == ["Room:Mar,Jul"]
}

test "with tabs, a title may stand over the rooms' column where that isn't the first" {
  layout = Layout.read("\tAlba\t\n\tRoom\tMar\n\tSingle\t80")
  expect layout.above.size == 1 and shown(layout.header) == ["Room:Mar"]
}

test "a title that has the page's only tabs may stand above a table of spaces" {
  layout = Layout.read("Note:\tSea view\n\tRates for Jul 2027\nRoom    Jul\nTwin    100")
  expect layout.above.size == 2 and shown(layout.body) == ["Twin:100"]
}

test "a labeled line of dates is part of the header" {
  layout = Layout.read("Season | Low\nDates | 1-31 Jan\nSingle | 80\n\nTwin | 90")
  expect shown(layout.header) == ["Season:Low", "Dates:1-31 Jan"]
  expect layout.body.map(row => (row.line, row.follows_break)) == [(3, false), (5, true)]
}

test "a row that's short of a cell is refused, since its prices may have slid" {
  expect Layout.read("Room | Jan | Jul\nSingle | 80") fails Fault {
    line: 2,
    message: "this row has 1 divider, but line 1 has 2",
  }
}

test "a page has to have one whole table" {
  expect Layout.read(each("", "Dear Sirs", "Room | Jan", "Room |\nSingle |")) fails Fault {
    line: 1,
    ..,
  }

  expect Layout.read("Room | Jan\nSingle | 80\nAnnex\nSingle | 70") fails Fault { line: 4, .. }
}

test "a table may be lined up with spaces, under a letterhead" {
  page = """
    Hotel Alba          Rates 2027

                   Low           High
    Room type      1 Jan-31 Mar  1 Jul-31 Aug
    -----------------------------------------
    Single               €  80
    Chambre à deux              1,200*

    Twin

    Triple         "             on request

    The end
    * 14 Jul:  175
    """
  layout = Layout.read(page)
  expect layout.above.map(line => line.number) == [1]
  expect shown(layout.header) == [":Low,High", "Room type:1 Jan-31 Mar,1 Jul-31 Aug"]
  expect shown(layout.body)
    == ["Single:€ 80,", "Chambre à deux:,1,200*", "Twin:,", "Triple:\",on request"]
  expect layout.below.map(line => line.number) == [13, 14]
}

test "with spaces, a letterhead just above the corner isn't a heading" {
  layout = Layout.read("Hotel Alba      Rates 2027\nRoom    Jan     Feb\nA       1       2")
  expect layout.above.size == 1 and shown(layout.header) == ["Room:Jan,Feb"]
  titled = Layout.read("    Rates 2027\nRoom    Jan     Feb\nA       1       2")
  expect titled.above.size == 1 and shown(titled.header) == ["Room:Jan,Feb"]
}

test "with spaces, the corner needs no special word, and may be indented" {
  header = each("Zimmer  Jan     Feb", " Room   Jan     Feb")
  expect shown(Layout.read("{header}\nA       1       2").body) == ["A:1,2"]
}

test "with spaces, a column is as wide as all the lines of its heading" {
  second = each("        Season one   Season two", "Dates   1 - 31 Jan   see below")
  page = "Room    Jan          Feb\n{second}\nA              100   200"
  expect shown(Layout.read(page).body) == ["A:100,200"]
}

test "with spaces, a price may begin just before its heading, or end just before the next" {
  page = """
    Room     Jan     Feb
    Twin   1,200     2
           } 1       2
           1,200     2
    Suite    1,200.00
    """
  expect shown(Layout.read(page).body) == ["Twin:1,200,2", ":} 1,2", ":1,200,2", "Suite:1,200.00,"]
}

test "with spaces, a long arrow is in each column that it passes under" {
  page = """
    Room   Jan     Feb     Mar
    A      1 ------->
    B       <----- 2 ------>
    C      1   ->       <- 3
    """
  expect shown(Layout.read(page).body)
    == ["A:1 ------->,------->,", "B:<-----,2 ------>,------>", "C:1 ->,,<- 3"]
}

test "with spaces, a brace belongs to the names or to the column that it points at" {
  page = """
    Room      Jan     Feb
    A       } 1       2   \{
    B       }             \{
    C  }      3     }
    D  }            } 4
    """
  expect shown(Layout.read(page).body) == ["A:} 1,2 \{", "B:},\{", "C }:3,}", "D }:,} 4"]
}

test "with spaces, what isn't under just one season is refused" {
  row = each(
    "A          80",
    "A       1,200,000",
    "Family 4",
    "A      1            ->",
    "A      80 and 120",
    "A      1       2     }",
  )
  expect Layout.read("Room   Jan     Feb\n{row}") fails Fault { line: 2, .. }
}

test "a date in one cell of a row doesn't make it a header" {
  layout = Layout.read("Room | Jan | Feb\nSingle | 1 | 2\nTwin | 3 | from 5 Feb")
  expect shown(layout.body) == ["Single:1,2", "Twin:3,from 5 Feb"]
}

test "a second header is refused" {
  second = each("Annex | Sep | Oct", "Room | High | Low")
  expect Layout.read("Room | Jan | Feb\nSingle | 1 | 2\n\n{second}\nTwin | 3 | 4") fails Fault {
    line: 4,
    ..,
  }
}
