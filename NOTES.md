# Notes

## Rules that must always hold
The program doesn't yet keep all of these on every sheet. README.md gives the cases as known limits.

1. Every rate is a number that's printed on the sheet, and I'm told where. One that comes from a
   list is the number printed after that room's own name.
2. A blank is never taken as free, or as the same as its neighbor.
3. If two equally specific marks give a night different prices, I'm told, and it isn't priced. So a
   hooked brace with two different prices never prices a row that has no entry of its own, unless a
   more specific mark does.
4. A mark changes only the rooms and nights that it reaches, and there the most specific one wins,
   except that two supplements always conflict. A list's entry reaches the same nights as a footnote
   for its room alone would.
5. What the program can't read is reported, and never guessed. No words below the table are lost:
   each line is either part of a footnote or gets a warning.
6. A run that gives a warning never ends with exit code 0.
7. A stay lists each night once. It has a total only if every night has a price and, with `--terms`,
   the stay meets every night's minimum. The total is just its printed rates and supplements.
8. A night that a cell says isn't offered is never priced, unless that cell's own footnote or a
   narrower season overrides it.
9. A term never changes a night's rate to another number, or prices a night that the sheet's other
   marks leave unpriced.
10. A line of the title never gives a season more nights.
11. If a sheet's title and prices have the codes or signs of two currencies, I get no rates. A
    currency that's named twice on its line is still one currency.

## Other rules
README.md's known limits are exceptions to these too.

### Dates and years
- The last date of `1 Jul - 31 Aug` is a night at that rate: the one that begins on 31 August.
- A number beside a month is a day, unless it has four digits. So `Jan 27 - Mar 27` begins on
  27 January, and `Season 2 Jul-Aug` on 2 July.
- `1.200`, `01/04`, `weekends`, `from 14 Jul` and `350 for 24-26 Dec` each have two readings, and
  aren't read. A price has at most two decimal places.
- A date with no year falls in the twelve months from 1 January of the sheet's year, or from its
  `Valid` date. A title with two years, such as 2027/28, gives no year. If only the seasons give a
  year, the twelve months begin with the first season. So if the only year is that of a season
  `Jul 2027`, a footnote's `30 Jun` is in 2028, with no warning.
- A season with a year may begin before the `Valid` date, but a season that passes the last `Valid`
  date gets the sheet refused. A footnote on a room may price nights after it.
- Inside a line, `valid from` is refused as it is at the start: if a date with a year can't be read,
  or the sheet's dates are given twice. `until` and `till` give its last day, as `to` does, and
  `valid from Nov 2027` is that month alone. `Not valid from 24 Dec 2027` is only a title, and gets
  no warning.
- For a winter's title, `winter` may be on any line above the table, and each range with no year
  counts as a beginning. So the one season `Dec, Jan-Mar` is refused. Under `Winter rates 2027`,
  `Dec 2027` beside `Jan-Mar` is read, and `Jan-Mar` is in 2027.

### The table and its title
- A sheet is refused if it has two rooms of one name, if a second header is found in its table, or
  if a row's cells can't be matched to the seasons. Room names match in any case and spacing.
- In a table that's lined up with spaces, a line is a row if it touches the last row, has a wide
  gap, or comes just before a line with one, since a room may have only blank cells. If a line above
  the table has wide gaps, the top left cell has to begin with Room, Season, Category, Type or
  Accommodation.
- Without bars, lines after the last cell that has anything in it are both blank rooms and lines
  below the table. So `No dogs` gets its warning, and so does a last room with no prices.
- Below the table, a digit is 0 to 9 in any script, so `½` or `①` by itself is a sign. A line that's
  only a footnote's symbol, such as `(a)`, is a footnote with no words. Neither gets a warning.
- Without bars, a heading's top line is part of the title unless it has words in two columns, and
  with spaces even that may not be enough. It gets a warning if it's indented, touches the table,
  and is dates or speaks of days of the week.
- In a table of tabs, though, a padded line in one season's column is that heading's top line if it
  touches the headings and has as many tabs. It's a title if it's more than just dates, and has a
  year, a currency, a condition, or `hotel`, `prices`, `rates` or `tariff`.
- A label and one more cell are a title if an empty line or a line of the title parts them from the
  headings. With a heading's label and dates, the sheet is refused instead. If they touch the
  headings, a title's label with just days of the week is refused, and so is an unknown label with
  any dates. Over one season's heading that has no label, an unknown label is the corner, and a
  title's label with just dates is refused.
- In any layout, a header's first line of dates is refused if the seasons have their dates further
  down, and it looks like a title in two of five ways. It may have an empty line after it, a label
  that isn't a heading's, a colon after its label, or a label and a year. Or it may stand above the
  corner or have a cell for only one of several seasons, which together count as one way.

### Headings
- A sheet is refused if a season's dates can't be read, or if a further line of dates has a label
  other than `From`, `To`, `Also`, `Dates` or the like.
- It's also refused for a few words in a name or a label that change what the dates mean, as in
  `Until 30 Jun` or `All year except Jul`. A season that's named `Weekend` isn't refused if its
  dates run for at most four nights at a time.
- For dates that a heading leaves out, a label counts as the start of its line, unless it's the
  header's first or begins as a corner does. A line that ends with `apart from` leaves out the next,
  but `Closed` or `Pool closed` over `Nov` is a season's name. A closure that's carried to a cell
  counts toward a column that offers no room. A blank doesn't.
- A heading's first line is more dates if it has both a month and a digit. Months with no digit are
  its name if the dates below name them too, and are more dates if they name none of them. Otherwise
  the sheet is refused.

### Cells and marks
- A blank in a narrower or an overlapping season leaves the night unpriced.
- A price that ties with `closed` is a conflict. A printed 0 is a price.
- A ditto or an arrow that leads to a blank gives nothing. A ditto does reach across a rule.
- A cell of three or more dashes is part of an arrow if it leads to a head.
- If one run of plain `}` has two prices, the rows between them get both. A brace is hooked if any
  of its pieces isn't a plain `}` or `{`.
- A brace with no price of its own shares out what a ditto or an arrow in it brings. A ditto in a
  brace looks up past the brace's empty cells.
- A footnote's mark travels with its price: a ditto under `120*` repeats the `*` too.
- A mark or a price on a row with no name unprices nothing. The mark gets no warning of its own if
  its footnote gets one.
- Outside a cell, a number in round brackets, as in `Family (4)`, is a mark only if it has a
  footnote. A raised number is always one, except in an area such as `40 m²` or `400 ft²`. A symbol
  in the title is never one, since it may be the hotel's stars.

### Footnotes
- If a footnote's date comes twice on a sheet, it means the one in a marked season, or else both.
- A footnote on a cell or a season keeps to that season. If it also names nights that are in no
  marked season, those are unclear for the marked rooms. One on a room or the corner can price
  nights that are in no season.
- Outside a list's entries, other rooms' marks matter. Say that the Single is marked only in April,
  and the Double in May too. Under `* 29 Apr - 2 May: 190`, or a list that leaves the Single out, it
  sells at its cell's price on 1 and 2 May.
- A footnote doesn't beat a second, overlapping season that it isn't marked on, unless its nights
  lie inside that season.
- A footnote that closes a cell again doesn't open it to a narrower footnote's price. Once the
  cell's own footnote has priced a night, a narrower footnote may change that price.
- A footnote that's missing or can't be read makes all its marked nights unclear, as well as any
  dates that it names. No other mark overrides that. Discounts and percentages aren't worked out, so
  they count as unread. Such a footnote keeps to its dates only if the rest is plainly a supplement,
  a discount or a closure, such as `+30` or `10% off`.
- A footnote that nothing points to gets a warning, and its nights are unclear in every room. Each
  clause that names no nights gets its own warning, even there.
- A clause straight after `Note:` is passed on as a remark even if it bears on its nights. On a line
  that's in no footnote, it only gets the line's warning. Lines that begin with the same symbol are
  one footnote, so a `Note:` on one covers those after it.

### Lists
- An entry may end with `per night`, and say `stop sale`, `n/a` or the like for `closed`. A space
  comes after its name, and the name may have commas of its own. A room that's listed twice gets
  both entries, so different ones conflict.
- An entry with two readings isn't read. That's `Suite 2` if the sheet has both a Suite and a
  Suite 2, and `Twin EUR 90` if it has both a Twin and a Twin EUR.
- A clause that reads as a list is one, even if a room's name makes it look like a price or a term,
  as `5 Jul: Supplement 25` does on a sheet with a row named Supplement.
- A list is read only in a footnote that a mark points to. On a line that's in no footnote, it
  doesn't make its nights unclear, as a plain price there does.
- A marked room's entry gets a warning if the list is for days of the week, and only other rooms'
  marked seasons have any.

### Terms and stays
- A term may end with a full stop, and have a space after its `+`. Other wordings, such as
  `+25 a night` and `Minimum stay: 3 nights`, aren't terms.
- For a term with no dates, an earlier clause on its line is dated if it names a month, a day of the
  week or a whole date.
- A minimum holds on each priced night that it reaches, whichever season or footnote gives the
  price. A night whose supplements conflict is unpriced, so it has none.
- A stay's CSV has no row for the total.

### Currencies
- A currency in a heading or a room's name counts toward the two that get a sheet refused, and so
  does that of a price that sets no rate. The title's is printed as the sheet's only after `in` or
  `Currency`. A supplement's counts as a price's does, so it may become the sheet's.
- On a `Currency` line, a code alone in brackets counts whatever words come before it, so
  `Currency: Swiss francs (EUR)` is in EUR. So is `Currency: UAH (EUR)`, whose first code the
  program doesn't know. A bracket with both a code and its sign doesn't count, so
  `Currency: US Dollars (USD/$)` is a currency in words, and is refused for differing from USD.
- A currency in words also differs from any code or sign in a heading, in a room's name, or in a
  bracket with no spaces in the title. It isn't compared with the rest of the title.
- After `Currency`, `€`, `£` and `US$` are printed as their codes. Other signs are printed as typed,
  unless a code that agrees is first or alone in brackets there, is after `in` on another line of
  the title, or is on a price. So `Currency: $ CAD` is printed as `$`.
