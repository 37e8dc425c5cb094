# Notes

## Open questions
SPEC.md doesn't settle these. Each has the answer that the program gives today.

- **Where does a table that's lined up with spaces end?** A line that touches its last row, has a
  wide gap, or comes just before a line with one, is read as a row, since a room may have only blank
  cells. One that doesn't fit the columns is refused. Lines after the last cell that has anything in
  it, there or in a table of tabs, are both blank rooms and lines below the table, so `No dogs` gets
  its warning, and so does a last room with no prices.
- **What makes one mark more specific than another?** A footnote beats the cell that it's marked
  on. A number in a cell beats one that's carried there. Dittos, braces and arrows are equals.
  Between two footnotes, or two seasons, one wins only if its reach lies wholly inside the other's.
  Two footnotes' nights are compared in the room that's being priced, and not in their other rooms.
- **Which nights does a season that's named `Weekend` have?** The sheet is refused until its dates
  say, as in `Fri-Sat in Jul-Aug`, unless they run for at most four nights at a time.
- **Should a condition above the table get a warning?** `Hotel closed in July` or `Closed: 1-9 Jul`
  there gets none, so July is priced, the run ends with 0, and CSV doesn't show the line. Words in
  the corner cell, such as `Room (per person)`, aren't printed at all, and nor is a title that a
  spreadsheet has padded with tabs.
- **Should a remark that isn't known to be harmless unprice its nights?** `* Stop sale`,
  `* Per person`, `* Geschlossen` and `* Note: 5 Jul: 200` are printed beside the cell's price, and
  the run ends with 0. Under `* Note: gala dinner`, a further line `31 Dec: 30` is that night's
  rate.
- **Can a footnote open a closed season?** Yes: `* Sat: 100` on a room's name prices its Saturdays
  even where its cell says `closed`, or is blank.
- **Should a date that may be in the wrong year be refused?** It's placed by the rule below, with no
  warning. So under `Valid from 15 Nov 2027`, `Nov-Dec` is in 2028. `Rates valid from 1 Nov 2027` is
  only a title, so its `Jan-Mar` is in 2027. If the only year is that of a season `Jul 2027`, a
  footnote's `30 Jun` is in 2028. A season may begin before the `Valid` date, and a footnote on a
  room may price nights after the last one.
- **Is a number beside a month always a day?** Yes, unless it has four digits. So `Jan 27 - Mar 27`
  begins on 27 January, and `Season 2 Jul-Aug` on 2 July.
- **Are two prices in one hooked brace a conflict?** Only between them. In `⎫ 100`, `⎬ 120`, `⎭`,
  the last room gets 120.
- **Should a footnote that names no nights be reported?** `* Sat in 14-16 Jul: 175` changes nothing
  and gets no warning if none of those is a Saturday.
- **Does a footnote mark travel with its price?** Yes: a ditto under `120*` repeats the `*` too.
- **Are supplements and discounts worked out?** No, since the answer isn't printed on the sheet.
  The nights of a footnote such as `+30` or `10% off` are reported and left unpriced.
- **Is the last date of `1 Jul - 31 Aug` a night at that rate?** Yes, it's the night that begins on
  31 August.

## Rules that must always hold
1. Every rate is a number that's printed on the sheet, and I'm told where.
2. A blank is never taken as free, or as the same as its neighbor.
3. If two equally specific marks give a night different prices, I'm told, and it isn't priced.
4. A mark changes only the rooms and nights that it reaches, and there the most specific one wins.
5. What the program can't read is reported, and never guessed.
6. A stay lists each night once, and has a total only if every night has a price.
7. No words below the table are lost: each line is either part of a footnote or gets a warning.
8. A run that gives a warning never ends with exit code 0.

## Other rules
- A date with no year falls in the twelve months from 1 January of the sheet's year, or from its
  `Valid` date. A title with two years, such as 2027/28, gives no year. If only the seasons give a
  year, the twelve months begin with the first season.
- If a footnote's date comes twice on a sheet, it means the one in a marked season, or else both.
- A footnote on a cell or a season keeps to that season. If it also names nights that are in no
  marked season, those are unclear for the marked rooms. One on a room or the corner can price
  nights that are in no season.
- A footnote doesn't beat a second, overlapping season that it isn't marked on, unless its nights
  lie inside that season.
- A footnote that's missing or can't be read makes all its marked nights unclear, as well as any
  dates that it names. It keeps to its dates only if the rest is plainly a supplement, a discount or
  a closure, such as `+30` or `10% off`. No other mark overrides that.
- A footnote that nothing points to, or a loose line that reads like one, gets a warning, and its
  nights are unclear in every room.
- A mark on a row with no name gets a warning, unless it's carried to a room or its footnote gets
  one. So does a price there that's carried to no room. Neither unprices anything.
- Below the table, a digit is 0 to 9 in any script, so `½` or `①` by itself is a sign. A line that's
  only a footnote's symbol, such as `(a)`, is a footnote with no words. Neither gets a warning.
- Outside a cell, a number in round brackets, as in `Family (4)`, is a mark only if it has a
  footnote. A raised number is always one, except in an area such as `40 m²` or `400 ft²`.
- A symbol in the title isn't a footnote mark, since it may be the hotel's stars.
- A blank in a narrower or an overlapping season leaves the night unpriced.
- A price that ties with `closed` is a conflict. A printed 0 is a price.
- A ditto or an arrow that leads to a blank gives nothing. A ditto does reach across a rule.
- If one run of `}` has two prices, the rows between them get both.
- A brace with no price of its own shares out what a ditto or an arrow in it brings. A ditto in a
  brace looks up past the brace's empty cells.
- A cell of three or more dashes is part of an arrow if it leads to a head.
- `1.200`, `01/04`, `weekends`, `from 14 Jul` and `350 for 24-26 Dec` each have two readings, and
  aren't read. A price has at most two decimal places.
- A sheet is refused if it has two currencies, two tables or two rooms of one name, if a season's
  dates can't be read or pass its last `Valid` date, or if a row's cells can't be matched to the
  seasons.
- A sheet is also refused if a heading's name or label changes what its dates mean, as in
  `Until 30 Jun` or `All year except Jul`, or if a further line of dates has a label other than
  `From`, `To`, `Also`, `Dates` or the like.
- Months on a heading's first line are its name if the dates below name them too, and are more dates
  if they name none of them. Otherwise the sheet is refused.
- In a table that's lined up with spaces, the top left cell has to begin with Room, Season,
  Category, Type or Accommodation if a line above the table has wide gaps.
- Without bars, a heading's top line needs words in two columns, or else it's part of the title. It
  gets a warning if it's indented, touches the table, and is dates or speaks of days of the week.
- A currency in a heading, in a room's name or in brackets in the title counts toward the two that
  get a sheet refused, but isn't printed as the sheet's.
- Room names match without regard to case or spacing.
- A stay's CSV has no row for the total.
