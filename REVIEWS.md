# Reviews

## 2027-01-07, at 68a62b8
I read all of the program, and ran about fifty hand-made sheets through the build: headings of
several lines, lists of rooms, marks that meet, currencies, a sheet given twice or cut short, the
output piped back in, and the gaps that README.md and NOTES.md name. The 29 given cases match.
20,000 randomly damaged sheets gave no panic and no slow run. A list of 100 rooms for each of 365
nights took 0.3 s, and every rate was right. I found nothing wrong in dittos, braces, arrows or sums.

### Bugs, worst first
Each of these ends with 0, and gives no warning. The command is `unfold rates` unless one is given.

**1. Dates on a heading's first line are dropped, and the wrong nights get the price.**

    Year: 2027
    Room | All year | 24-26
         | Jan-Dec  | Dec
    Twin | 100      | 300

- Right: 300 on 24-26 December only, or a refusal. Rule 5 says that what can't be read is reported,
  and NOTES.md that a sheet is refused if a heading's name changes what its dates mean.
- Got: 300 on all of December. A table that's lined up with spaces does the same.
- Likewise, with `01/05 - 31/05` or `1 Mai - 31 Mai` over `1 Sep - 30 Sep` as the second heading,
  May is sold at 100. It should be 300, or the sheet refused.

**2. A year on a heading's first line is ignored.**

    Hotel Sol, rates 2027
    Room | 2027    | 2028
         | Apr-Dec | Jan-Mar
    Twin | 100     | 300

- Right: 300 in January to March 2028, as the heading says, or a refusal, by the same rules.
- Got: `2027-01-01  2027-03-31  300.00  300 on line 4 (Twin / 2028)`, and nothing in 2028. It's the
  same with `Summer 2027` and `Early 2028`.

**3. Two currencies are added up, and euros are printed as dollars.**

    Rates 2027 (EUR per night)
    Room | Jul
    Twin | 100*
    * 5 Jul: USD 200

Run `unfold stay SHEET --room Twin --arrive 2027-07-04 --depart 2027-07-06`.
- Right: a refusal, as with the title `Rates 2027 (EUR)`. NOTES.md says that a currency in brackets
  in the title counts toward the two that get a sheet refused.
- Got: 100.00 and 200.00 under `Rate USD`, and a total of 300.00. It's the same if the title ends
  with `(all prices EUR)`, `in €/night` or a bare `EUR`.

**4. Days of the week on one line of a heading also cut down the next line's dates.**

    Year: 2027
    Room | Base    | High
         | Jan-Dec | Fri-Sat in Jun
         |         | 1 Jul - 31 Aug
    Twin | 100     | 300

Run `unfold stay SHEET --room Twin --arrive 2027-07-12 --depart 2027-07-14`.
- Right: 600, since the last line of the heading names all of July and August, or else a refusal.
- Got: 200, from Base.
- Likewise, the footnote `* Sat in Jul and 14 Jul: 200` leaves 14 July, a Wednesday, at its cell's
  price, though it names that very night.

**5. A number beside a heading's bracket becomes a day of the month.**

    Year: 2027
    Room | Season 1 (Jan-Jun) | Season 2 (Jul) | Season 3 (Aug-Dec)
    Twin | 100                | 300            | 200

- Right: 300 on all of July and 200 from 1 August, or a refusal. NOTES.md makes `Season 2 Jul-Aug`
  begin on 2 July, but here the brackets set the number apart from the dates.
- Got: 300 on 2 July alone. 1 July, and 3 July to 2 August, are in `no season`.
- Likewise, take the headings `Jan-Dec | Jul-Aug (1)` over `100 | 300`, with footnote (1) missing.
  The second season is read as `Jul-Aug 1`, and 2-31 August is sold at 100.

**6. A listed room is sold at its cell's price on some of the list's dates.**

    Year: 2027
    Room   | Apr  | May
    Single | 90*  | 100
    Double | 120* | 130*
    * 29 Apr - 2 May: Single 190, Double 240

- Right: the Single is 190 on 1-2 May, or those nights are reported. The ticket gives every listed
  room its entry on those dates, and README.md says that an entry counts as a footnote for its one
  room. Retyped as a footnote for each room, this sheet has those nights `UNCLEAR`, and ends with 1.
- Got: the Single is 100 on 1-2 May. NOTES.md has an entry keep to its room's marked seasons, so
  this looks deliberate, but the open question there shows only the case that gets a warning.

### For the owner to decide
README.md or NOTES.md allows each of these. I tried them all, and each could sell a night wrongly.
They end with 0 unless I say otherwise.
- **A list that isn't in a plain footnote changes no rate.**
  - `* Note: 12-16 Apr: Single 190, Double closed` is only a remark, so both rooms are sold at their
    cells' prices. `Note: 12-16 Apr: 190` makes those nights unclear, and README.md's section on
    lists reads as if a list in a note did too.
  - Above the table, `12-16 Apr: Single 190, Double 240` is only a title, which CSV leaves out.
  - Below the table with no symbol, or for a room with no mark, even `Double closed` leaves the
    room priced. Those two get a warning, and end with 1.
- **A season can land in the wrong year.**
  - Under `Rates 2027`, `Jan, Feb & Mar 2028` is January and February 2027, and March 2028.
  - Under `Rates valid until 31 Mar 2028`, `Nov-Dec` is in 2028, after the sheet has ended.
  - `Jan-Mar` is in early 2027 under `Effective 1 Nov 2027`, beside `Dec` under `Ski season 2027`,
    and beside `Dec 2027` under `Winter rates 2027`.
- **A footnote can land in the wrong year.** On a room with the one season `Jan-Dec`,
  `* 30 Dec - 2 Jan: 300` prices the first two nights of 2027, as well as those of 2028. With the one
  season `Jul 2027` and no other year, a room's `* 30 Jun: 200` prices 30 June 2028.
- **Some headings name fewer nights than they seem to.** `1 Jul` over `31 Aug`, with no `From` and
  `To`, is just those two nights. `Jan 27 - Mar 27` runs from 27 January to 27 March.
- **Closures and conditions in other words are sold through.** `* Note: 5 Jul: closed for works` and
  `* Per person` are only remarks. `Shut in July` and `Not valid from 24 Dec 2027` are only titles.
  A room's footnote prices a cell that says `geschlossen`.
- **`in euros` isn't a currency,** so one price in USD makes the whole sheet's rates USD.
- **A minimum with no dates misses nights that are in no season.** If a room has only the season
  `Jul`, with `* 1-2 Aug: 150` and `† min 3 nights`, `--terms` gives a total for 1 August alone.
- **A line of other charges becomes a room.** Under a table that's lined up with spaces,
  `City tax   2.50` is listed as a room at 2.50, even after an empty line.

## 2027-01-07, at 5b162d0
The code is as it was for the review above, so I looked where that one didn't: where the table
begins, sheets from a spreadsheet, words in a heading, capitals, terms, and odd characters. I read
all of the program but its sets of nights, and ran about a hundred hand-made sheets through the build.

1,500 random sheets gave the same CSV with bars, tabs, spaces and Windows line ends. 200 rooms with a
column for each of 730 nights took 0.6 s with `--terms`, and every cost was right. Wide characters,
29 February, the years 0 and 9999, a total that's too large, and formulas in CSV all held.

### Bugs, worst first
Each of these ends with 0 and gives no warning, unless I say otherwise. A stay is given by its dates,
as in `unfold stay SHEET --room Twin --arrive 2027-11-15 --depart 2027-11-17`. Otherwise the command
is `unfold rates`.

**7. A spreadsheet's line above the table becomes dates of the first season, so a closed hotel is
sold.** Each `⇥` is a tab.

    Rates 2027⇥⇥
    Note:⇥Hotel closed in November⇥
    ⇥⇥
    Room⇥Jan-Jun⇥Jul-Oct
    Twin⇥100⇥300

Stay from 2027-11-15 to 2027-11-17.
- Right: no total, and a warning, as when the note is in one cell. No season has November, and
  README.md says that a line above the table that says `closed` gets a warning.
- Got: 200.00, each night from `100 on line 5 (Twin / Hotel closed in)`. The note isn't in the title.
- Likewise, `Valid:⇥1 Apr 2027 - 31 Oct 2027⇥` above the seasons `Apr-May` and `Jul-Aug` sells June,
  September and October at the first season's price. `Basis:⇥per person⇥` gets no warning.

**8. Nights that a heading closes or leaves out are the ones that it prices.**

    Year: 2027
    Room | Summer  | Winter (closed Nov)
         | Apr-Oct | Dec-Mar
    Twin | 200     | 100

- Right: November has no price, or the sheet is refused. NOTES.md refuses a heading whose name
  changes what its dates mean, as in `All year except Jul`.
- Got: `2027-11-01  2028-03-31  100.00  100 on line 4 (Twin / Winter (closed)`.
- Likewise, `All year apart from Jul-Aug` prices July and August, and nothing else. Over `Oct-Dec`,
  `Low excluding Dec` prices December, and `Low, not in Nov` prices November.

**9. The first of two tables is taken for a title, and its prices are lost.**

    Rates 2027
    Events    24-26 Dec
    Twin      300

    Room      Jan-Dec
    Twin      100

Stay from 2027-12-24 to 2027-12-26.
- Right: a refusal, as with the tables the other way round, or with bars. NOTES.md says that a sheet
  is refused if it has two tables. Or else 600.
- Got: 200.00. The first table is repeated as the title, which CSV leaves out.
- Likewise, with a table of `Villas` above one of `Rooms`, `rates --csv` has no villa in it.

**10. In a table that's lined up with spaces, a heading's top line is lost if it has a label or is
underlined.**

    Year: 2027
    Nights  Mon-Sun  Fri-Sat
    Room    Jan-Dec  Jul-Aug
    Twin    100      300

Stay from 2027-07-12, a Monday, to 2027-07-14.
- Right: 200, as it is with bars or with `Nights` rubbed out, or else a refusal. NOTES.md asks only
  that a top line have words in two columns.
- Got: 600.00, at the weekend's price. The line is repeated as the title.
- It's the same with no label, and a rule under `Mon-Sun  Fri-Sat`. A top line of dates that's
  labeled `Dates` is lost too.

**11. A month with its year, as a season's name, stretches the season to the whole month.**

    Year: 2027
    Room | Base    | December 2027
         | Jan-Dec | 24-26 Dec
    Twin | 100     | 300

Stay from 2027-12-01 to 2027-12-03.
- Right: 200, as it is with just `December`. NOTES.md says that months on a heading's first line are
  its name if the dates below name them too.
- Got: 600.00. All of December is 300.
- Likewise, the one-line heading `Last week of Dec` prices all of December, and `Late Jun - Aug`
  begins on 1 June. Those names change what their dates mean, so NOTES.md has them refused.

**12. The first of two currencies on a line becomes the sheet's.**

    Rates 2027
    Deposits in USD, rates in EUR
    Room | Jul
    Twin | 100

- Right: EUR, or a refusal, as when the two are on lines of their own. NOTES.md refuses a sheet that
  has two currencies.
- Got: 100.00 under `Rate USD`.
- Also, the line `Currency exchange at reception` puts `exchange at reception` in CSV's `currency`.

**13. A dated price after `Note:` is sold through if it's in capitals.**

    Year: 2027
    Room | Jul
    Twin | 100*
    * NOTE: 200 ON 5 JUL

- Right: 5 July is `UNCLEAR`, and the run ends with 1, as with `* Note: 200 on 5 Jul`. README.md says
  that just dates and a price, straight after `Note:`, make those nights unclear.
- Got: 100 on 5 July, and the footnote is only a remark. `NOTE: 5 JUL: 200 PER NIGHT` does the same.
- Likewise, above the table, `5 JUL: 200 PER NIGHT` and `N/A ON 5 JUL` get no warning and unprice
  nothing, though they do both in lower case.

**14. A line of stars below the table is read as a footnote.**

    Year: 2027
    Room | Jul
    Twin | 100*

    * 5 Jul: 200

    * * *

- Right: 200 on 5 July, and 100 on the other nights. README.md lets a line of nothing but signs pass.
- Got: all of July is `UNCLEAR`, with `can't read "* *"`, and the run ends with 1. On a sheet with no
  marks, the line gets a warning, which README.md says that it doesn't.
- With the real footnote missing, the stars stand in for it. July is sold at 100, and the run ends
  with 0, though a missing footnote should make its nights unclear.

### For the owner to decide
README.md or NOTES.md allows each of these, or doesn't rule it out, and the review above doesn't list
them. Each could sell a night wrongly, and ends with 0.
- **A weekend price reopens a closed hotel.** With `† 1-14 Nov: closed` on the season, and
  `* Sat: 150` on one room, that room is sold on both Saturdays, since its footnote is the narrower.
  A cell that says `closed` would make them a conflict.
- **`valid from` about something else moves the whole sheet.** Under `Rates 2027`,
  `Cancellation policy valid from 1 Jan 2026` puts the seasons in 2026, and
  `New city tax valid from 1 Jul 2027` puts `Jan-Jun` in 2028.
- **Dates in the corner cell count for nothing, and aren't printed.** Under `Rates 2027`, with
  `Valid from 1 Nov 2027` in the corner, `Jan-Mar` is in early 2027. Under `Printed 2026`, with
  `Rates 2027` in the corner, July is in 2026.
- **Plain closures after `Note:` are only remarks,** unless they're worded just so:
  `Note: 5-9 Jul closed`, `Note: Closed: 5-9 Jul` and `Note: hotel closed 5-9 Jul` are all sold
  through. So are the footnotes `* n/a` and `* POA`, and the room `Twin (closed 5-9 Jul)`.
- **`--terms` misses some minimums.** One night gets a total under `* Minimum stay three nights`, or
  in a season that's named `Min 7 nights`.
- **`Room (per week)` in the corner isn't printed or warned of,** so 700 is charged for each night.
- **A mark on one line of a heading reaches all its lines.** With `1-10 Apr` over `1-10 Sep*`,
  `* Sat: 150` prices April's Saturdays too.
- **Without bars, a top line that only one heading has is lost if it has a name before its dates.**
  `High: 1 Jul - 31 Aug` over `20-31 Dec` is only a title, so summer is sold at the all-year price.
