# Reviews

## 2027-01-07, at 68a62b8
I read all of the program, and ran about fifty hand-made sheets through the build: headings of
several lines, lists of rooms, marks that meet, currencies, a sheet given twice or cut short, the
output piped back in, and the gaps that README.md and NOTES.md name. The 29 given cases match.
20,000 randomly damaged sheets gave no panic and no slow run. A list of 100 rooms for each of 365
nights took 0.3 s, and every rate was right. I found nothing wrong in dittos, braces, arrows or sums.

### Bugs, worst first
Each of these ends with 0, and gives no warning. The command is `unfold rates` unless one is given.

**1. Dates on a heading's first line are dropped, and the wrong nights get the price.**

    Year: 2027
    Room | All year | 24-26
         | Jan-Dec  | Dec
    Twin | 100      | 300

- Right: 300 on 24-26 December only, or a refusal. Rule 5 says that what can't be read is reported,
  and NOTES.md that a sheet is refused if a heading's name changes what its dates mean.
- Got: 300 on all of December. A table that's lined up with spaces does the same.
- Likewise, with `01/05 - 31/05` or `1 Mai - 31 Mai` over `1 Sep - 30 Sep` as the second heading,
  May is sold at 100. It should be 300, or the sheet refused.

**2. A year on a heading's first line is ignored.**

    Hotel Sol, rates 2027
    Room | 2027    | 2028
         | Apr-Dec | Jan-Mar
    Twin | 100     | 300

- Right: 300 in January to March 2028, as the heading says, or a refusal, by the same rules.
- Got: `2027-01-01  2027-03-31  300.00  300 on line 4 (Twin / 2028)`, and nothing in 2028. It's the
  same with `Summer 2027` and `Early 2028`.

**3. Two currencies are added up, and euros are printed as dollars.**

    Rates 2027 (EUR per night)
    Room | Jul
    Twin | 100*
    * 5 Jul: USD 200

Run `unfold stay SHEET --room Twin --arrive 2027-07-04 --depart 2027-07-06`.
- Right: a refusal, as with the title `Rates 2027 (EUR)`. NOTES.md says that a currency in brackets
  in the title counts toward the two that get a sheet refused.
- Got: 100.00 and 200.00 under `Rate USD`, and a total of 300.00. It's the same if the title ends
  with `(all prices EUR)`, `in €/night` or a bare `EUR`.

**4. Days of the week on one line of a heading also cut down the next line's dates.**

    Year: 2027
    Room | Base    | High
         | Jan-Dec | Fri-Sat in Jun
         |         | 1 Jul - 31 Aug
    Twin | 100     | 300

Run `unfold stay SHEET --room Twin --arrive 2027-07-12 --depart 2027-07-14`.
- Right: 600, since the last line of the heading names all of July and August, or else a refusal.
- Got: 200, from Base.
- Likewise, the footnote `* Sat in Jul and 14 Jul: 200` leaves 14 July, a Wednesday, at its cell's
  price, though it names that very night.

**5. A number beside a heading's bracket becomes a day of the month.**

    Year: 2027
    Room | Season 1 (Jan-Jun) | Season 2 (Jul) | Season 3 (Aug-Dec)
    Twin | 100                | 300            | 200

- Right: 300 on all of July and 200 from 1 August, or a refusal. NOTES.md makes `Season 2 Jul-Aug`
  begin on 2 July, but here the brackets set the number apart from the dates.
- Got: 300 on 2 July alone. 1 July, and 3 July to 2 August, are in `no season`.
- Likewise, take the headings `Jan-Dec | Jul-Aug (1)` over `100 | 300`, with footnote (1) missing.
  The second season is read as `Jul-Aug 1`, and 2-31 August is sold at 100.

**6. A listed room is sold at its cell's price on some of the list's dates.**

    Year: 2027
    Room   | Apr  | May
    Single | 90*  | 100
    Double | 120* | 130*
    * 29 Apr - 2 May: Single 190, Double 240

- Right: the Single is 190 on 1-2 May, or those nights are reported. The ticket gives every listed
  room its entry on those dates, and README.md says that an entry counts as a footnote for its one
  room. Retyped as a footnote for each room, this sheet has those nights `UNCLEAR`, and ends with 1.
- Got: the Single is 100 on 1-2 May. NOTES.md has an entry keep to its room's marked seasons, so
  this looks deliberate, but the open question there shows only the case that gets a warning.

### For the owner to decide
README.md or NOTES.md allows each of these. I tried them all, and each could sell a night wrongly.
They end with 0 unless I say otherwise.
- **A list that isn't in a plain footnote changes no rate.**
  - `* Note: 12-16 Apr: Single 190, Double closed` is only a remark, so both rooms are sold at their
    cells' prices. `Note: 12-16 Apr: 190` makes those nights unclear, and README.md's section on
    lists reads as if a list in a note did too.
  - Above the table, `12-16 Apr: Single 190, Double 240` is only a title, which CSV leaves out.
  - Below the table with no symbol, or for a room with no mark, even `Double closed` leaves the
    room priced. Those two get a warning, and end with 1.
- **A season can land in the wrong year.**
  - Under `Rates 2027`, `Jan, Feb & Mar 2028` is January and February 2027, and March 2028.
  - Under `Rates valid until 31 Mar 2028`, `Nov-Dec` is in 2028, after the sheet has ended.
  - `Jan-Mar` is in early 2027 under `Effective 1 Nov 2027`, beside `Dec` under `Ski season 2027`,
    and beside `Dec 2027` under `Winter rates 2027`.
- **A footnote can land in the wrong year.** On a room with the one season `Jan-Dec`,
  `* 30 Dec - 2 Jan: 300` prices the first two nights of 2027, as well as those of 2028. With the one
  season `Jul 2027` and no other year, a room's `* 30 Jun: 200` prices 30 June 2028.
- **Some headings name fewer nights than they seem to.** `1 Jul` over `31 Aug`, with no `From` and
  `To`, is just those two nights. `Jan 27 - Mar 27` runs from 27 January to 27 March.
- **Closures and conditions in other words are sold through.** `* Note: 5 Jul: closed for works` and
  `* Per person` are only remarks. `Shut in July` and `Not valid from 24 Dec 2027` are only titles.
  A room's footnote prices a cell that says `geschlossen`.
- **`in euros` isn't a currency,** so one price in USD makes the whole sheet's rates USD.
- **A minimum with no dates misses nights that are in no season.** If a room has only the season
  `Jul`, with `* 1-2 Aug: 150` and `† min 3 nights`, `--terms` gives a total for 1 August alone.
- **A line of other charges becomes a room.** Under a table that's lined up with spaces,
  `City tax   2.50` is listed as a room at 2.50, even after an empty line.
