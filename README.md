# Hotel Rate Sheet Unfolder

Hotels send a travel wholesaler typed price sheets, with rooms down the side and seasons across the
top. To save typing, they use ditto marks, braces, arrows and footnotes. `unfold` works out how far
each of those marks reaches, and writes each room's rate for each night, with the line that the rate
came from. It also prices a stay.

Where it finds a blank, two marks that disagree or a price that it can't read, it says so and
leaves the night unpriced. It can still misread a sheet without noticing, so read the
[known limits](#known-limits) before you sell from its rates.

## How to run it
Build it from the top of this project:

    stet build -o tmp/unfold

The file examples/miramar.txt has this sheet:

    HOTEL MIRAMAR - NET RATES 2027
    Per room per night, in EUR

    Room type       Low             Mid             High            New Year
                    7 Jan - 31 Mar  1 Apr - 30 Jun  1 Jul - 31 Aug  20 Dec - 6 Jan
                                    1 Sep - 31 Oct
    ------------------------------------------------------------------------------
    Single          70              85              110             120
    Double          95              120             160*  ---------->
    Twin            "               "               "               "
    Family (a)      130 ------------>               210*†
    Junior suite  }                 200           }                 closed
    Suite         } 180             240           } 320             450

    *   13-15 Jul: 190; 31 Dec: 260
    †   15-18 Jul: 250
    (a) Breakfast included

The `rates` command lists every room's rates:

    tmp/unfold rates examples/miramar.txt

Its output begins like this:

    HOTEL MIRAMAR - NET RATES 2027
    Per room per night, in EUR

    Room          First night  Last night     Rate EUR  Source
    Single        2027-01-07   2027-03-31        70.00  70 on line 8 (Single / Low)
    Single        2027-04-01   2027-06-30        85.00  85 on line 8 (Single / Mid)
    Single        2027-07-01   2027-08-31       110.00  110 on line 8 (Single / High)

It ends with exit code 1, because this sheet has two faults. The Family room is `BLANK` at New Year,
and its two footnotes are in `CONFLICT` on 15 July. A night may also be unpriced because it's
`UNCLEAR`, `not offered` or in `no season`.

The `stay` command prices a stay, night by night:

    tmp/unfold stay examples/miramar.txt --room Twin --arrive 2027-12-30 --depart 2028-01-02

It prints this:

    HOTEL MIRAMAR - NET RATES 2027
    Per room per night, in EUR

    Night           Rate EUR  Source
    Thu 2027-12-30    160.00  160 on line 9 (Double / High, by arrow then ditto)
    Fri 2027-12-31    260.00  260 on line 15 (footnote *)
    Sat 2028-01-01    160.00  160 on line 9 (Double / High, by arrow then ditto)
    Total             580.00  3 nights in Twin

With `--csv`, either command writes CSV. With `--terms`, it also reads the footnotes' *terms*, which
are supplements and minimum stays. A sheet named `-` is read from standard input.

| Exit code | Meaning |
|-|-|
| 0 | Everything is settled. |
| 1 | There's a conflict, a blank, something unclear or a warning, or the stay has no total. |
| 2 | The sheet or the command line was refused, and the message says why. |
| 3 | The output couldn't be written. |

## What's proved, and what's only tested
The program works in two steps. First it reads the sheet into terms and *offers*. An offer is what
one cell or footnote says to one room on some nights, which is a price, a closure, a blank or
something unclear. Then it settles each night from those.

**Settling is proved, but nearly all of reading is only tested.** The proofs start from what was
read, so a sheet that's misread can get a wrong rate, and still end with 0.

These are proved of a night's rate, before any terms:
- One offer overrides another just when it's the more specific, by the rules below and in NOTES.md
  for footnotes and seasons. Two never override each other. It's only tested that a number in a cell
  beats one that's carried there, and that a list's entry counts as a footnote for one room.
- A price that's more specific than every other offer for a night is that night's rate.
- A night's *sources* are the offers that reach it and aren't overridden. There's one exception: if
  a footnote's price is a source, a footnote that only closes a closed cell again doesn't override
  that cell.
- A night is in `no season` just when no offer reaches it. An offer changes only the nights that it
  reaches.
- A night is priced just when it has sources and they all give one price, which is its rate. So a
  blank that isn't overridden is never priced.
- A night is a conflict if two of its sources give different prices. It's `not offered` just when
  it has sources and they all say so.
- A night that a cell says isn't offered is priced only if a narrower season reaches it, or a price
  from that cell's own footnote. Finding which footnotes are a cell's own is only tested.
- A footnote that's found to be missing or unreadable leaves every night that it reaches unclear.
  (That it carries no price is checked on every run.)

These are proved with the terms too:
- A term never changes a night's rate to another number, and never changes its sources. An unpriced
  night stays as it is, and has no terms.
- A priced night cites each supplement that reaches it, and becomes a conflict just when the rule
  for supplements says so. Otherwise it has the minimum that the rule for minimums picks. That
  supplements are cited in the order typed is only tested.
- `rates` lists each room's nights once, in order, from the first that an offer reaches to the last.
  Each night has the rate, the sources and the terms that `stay` would give it, and a new row begins
  only where those change.
- A stay has each of its nights once, in order. It has a total just when they're all priced and it
  meets each one's minimum. The total is the sum of their rates and supplements. (A total or a cost
  that's too large to hold is refused.)
- The minimum that's picked for a short stay's warning is the longest, and the first typed if they
  tie.
- Unless it ends with 2 or 3, a run that reads a sheet ends with 0 just when the sheet has no
  warnings and all is settled. For `rates`, settled means that no night in any room is a conflict,
  blank or unclear, so nights may still be `not offered` or in `no season`. For `stay`, it means
  that every night has a price and its minimum is met.
- A run that gives a warning never ends with 0.

It's also proved that joining sets of nights, taking one from another, finding what they share and
picking days of the week give exactly the right nights.

Two things about reading are proved. Both are about a *list*, which is a footnote that gives each
room its own price:
- An entry that's read is its own room's name, followed by just its price or its closure.
- A list gives a room no price or closure but that of the room's own entry. It gives nothing to a
  room that its footnote's marks don't reach.

All else about lists is only tested: which ones are read, parting them into entries, matching a name
in any case and spacing, which nights an entry reaches, and which rooms are left out.

The rest is only tested. That includes reading the page, its dates, its numbers and its currency,
and telling its title from its headings. It also includes how far each mark reaches, which line a
source cites, which lines get a warning, which sheets and stays are refused, finding a stay's room
by its name, and printing. [The last section](#for-a-programmer) describes the tests.

## Known limits
The program misreads the sheets below. Unless it says otherwise, each gets no warning and ends with
0, and most can sell a night wrongly. These limits hold whatever the finer rules say.

These are bugs that haven't been fixed:
- **Dates that it can't read on a heading's first line become the season's name.** So `24-26` over
  `Dec` prices all of December, and `01/05 - 31/05` or `1 Mai - 31 Mai` over September loses May.
- **Days of the week also cut down the dates that follow them.** `Fri-Sat in Jun` over
  `1 Jul - 31 Aug` has only the Fridays and Saturdays of July and August. The footnote
  `* Sat in Jul and 14 Jul: 200` misses 14 July unless that's a Saturday.
- **A number beside a heading's bracket becomes a day.** `Season 2 (Jul)` is just 2 July, and
  `Jul-Aug (1)` ends on 1 August if footnote (1) is missing.
- **The first of two tables can be taken for the title,** if they're lined up with spaces and only
  the second has a corner such as `Room`. The first one's prices are lost.
- **A heading's top line can be taken for the title,** in a table that's lined up with spaces, if it
  has a label such as `Nights` or is underlined. So `Fri-Sat` over `Jul-Aug` prices every night.
- **Part of a month can become the whole month.** `December 2027` over `24-26 Dec` prices all of
  December, and so does `Last week of Dec`. `Late Jun - Aug` begins on 1 June.
- **Any line above the table that begins with `Currency` names the currency.** So
  `Currency exchange at reception` labels the rates with `exchange at reception`.
- **A dated price in capitals can be missed.** `* NOTE: 200 ON 5 JUL` and
  `* NOTE: 5 JUL: 200 PER NIGHT` are only remarks, so that night is sold at its cell's price. Above
  the table, `5 JUL: 200 PER NIGHT` and `N/A ON 5 JUL` are only titles.
- **A line of stars below the table, `* * *`, is read as a footnote.** If the real footnote is
  missing, the stars hide that, and the marked nights are sold. Beside a real one with a price they
  make those nights unclear, and with no mark they get a warning. Those two runs end with 1.

These follow from the rules, but may not be what the hotel meant:
- **A season can land in the wrong year.** Under `Rates 2027`, `Jan, Feb & Mar 2028` has January and
  February in 2027. Under `Rates valid until 31 Mar 2028`, `Nov-Dec` is in 2028.
- **`valid from` moves the whole sheet, whatever it's about.**
  `Cancellation policy valid from 1 Jan 2026` puts the seasons in 2026.
- **Dates in the corner cell count for nothing,** even `Valid from 1 Nov 2027` or `Rates 2027`.
- **A footnote can reach two years.** On a room with the one season `Jan-Dec`,
  `* 30 Dec - 2 Jan: 300` prices the first two nights of the sheet's year as well as the next's.
- **`1 Jul` over `31 Aug` is just those two nights,** unless they're labeled `From` and `To`.
- **Without bars, a top line that only one heading has is lost if a name comes before its dates.**
  So `High: 1 Jul - 31 Aug` over `20-31 Dec` is only a title.
- **A mark on one line of a heading reaches all its lines.** With `1-10 Apr` over `1-10 Sep*`,
  `* Sat: 150` prices April's Saturdays too.
- **A narrower footnote reopens nights that another closes.** With `† 1-14 Nov: closed` on a season
  and `* Sat: 150` on one room, that room is sold on both Saturdays.
- **Some closures are sold through.** `Note: 5-9 Jul closed`, `Note: Closed: 5-9 Jul`,
  `Note: hotel closed 5-9 Jul`, `* n/a` and `* POA` are only remarks. So is a list straight after
  `Note:`, even if it closes a room. `Twin (closed 5-9 Jul)` is only a room's name.
- **`--terms` misses some minimums.** It doesn't read `* Minimum stay three nights`, or a season
  named `Min 7 nights`. One with no dates misses nights that a footnote prices outside the seasons.
- **Every price is taken to be for one night,** even under `Room (per week)` in the corner.
- **A line of other charges can become a room.** Under a table that's lined up with spaces,
  `City tax   2.50` is a room at 2.50, even after an empty line.
- **`in euros` isn't a currency,** so one price in USD under it makes all the rates USD.

The program also knows few words, so it misses a closure or a condition that's in others.
[The limits of the word lists](#the-limits-of-the-word-lists) says which it knows.

## The finer rules
### What a sheet looks like
It's UTF-8 text with one table. Columns are divided by `|` or tabs, or are lined up under their
headings with gaps of two spaces or more. Each heading has dates, and may have a name. Only its
dates give its nights, so `Weekend Jul-Aug` is refused, and `Weekend Fri-Sat in Jul-Aug` is read.
The tabs that a spreadsheet puts after a title, or on an empty line, are ignored. With tabs or
bars, a line above the headings that's just a label and one more cell, such as `Note:` and
`Hotel closed in November`, is read as one cell of the title. If such a line may be either a title
or a heading, the sheet is refused.

- **Dates** name their month: `1 Jul - 31 Aug`, `Jul 14-16`, `24, 25 & 31 Dec`, `Jul-Aug`,
  `2027-07-14`, `Fri, Sat in Jul-Aug`. The year comes from the title, or from a line above the table
  such as `Year: 2027` or `Valid from 1 Nov 2027`. With a year, `valid from` and its dates count
  anywhere in such a line.
- **A season whose year is in doubt** gets the sheet refused. A range with no year can't include
  both the `Valid` day and the day before it, unless that day is 1 January. If the year comes only
  from a title with the word `winter`, seasons with no year can't begin both before July and after
  June. A season whose name has just one year, as `Early 2028` does, needs a night in that year.
- **Prices** are like `120`, `€120`, `1,200.50` or `1.200,50 EUR`. `closed`, `n/a`, `on request` or
  a dash means that the room isn't offered. `stop sale` means `closed`, wherever it stands.
- **The currency** may be given above the table, on a line that begins with the word `Currency`.
  It's the code or sign that comes first, after any colon or dash, or stands by itself in round
  brackets, as in `Currency: EUR per night` or `Currency: US Dollars (USD)`. `Euro` or `Euros` is
  EUR if it comes first. A code wins over a sign that agrees with it, so `$ (CAD)` is CAD.
- **A ditto** (`"`, `''`, `do.`) repeats the cell above.
- **A brace** is a `}` on each row that it covers, with the price on any one of them. Beside the
  rooms' names, it covers every season. Part two braces by a rule, an empty line or hooks (`⎫ ⎬ ⎭`).
  In a hooked brace, a row with no entry gets all the brace's prices, so differing ones conflict.
- **An arrow** (`-->`, `<--`, `→`) carries a price the way that it points, into each cell that it's
  drawn in. If it's only in the price's own cell, it carries the price into the next one.
- **A footnote** (`*`, `**`, `†`, `(a)`, `[1]`, `²`) is marked on a cell, a room, a season or the
  table's corner, and `(a,b)` marks two. It's written below as `* 14-16 Jul: 175`,
  `* 175 on Fri, Sat` or `* 1-9 Jan: closed`. Further clauses follow a `;` or go on indented lines.
  A remark such as `* Breakfast included` is passed on. If it has a number, a date, a currency or
  talk of prices, begin it with `Note:`, or its nights are unclear. A clause that's just dates and a
  price or a supplement, straight after `Note:` or later in that footnote, makes those nights
  unclear, and a dated closure there closes them. In capitals, such a price can be missed. A symbol
  or a price that reaches no room, as on a line between two rooms, gets a warning, and so does a
  footnote that names no nights.

A footnote beats the cell that it marks, and a number in a cell beats one that's carried there.
Dittos, braces and arrows are equally specific. Of two footnotes, or two seasons, one wins only if
its rooms, and its nights in the room that's being priced, lie inside the other's.

A footnote's price opens a cell that isn't offered only if its mark is on that cell, or is carried
there. If it's marked only elsewhere, as on the room or the season, those nights are a conflict. It
does price a blank cell. NOTES.md has the finer points.

### A price for each room
A footnote's clause may be a *list*, with or without `--terms`:

    * 12-16 Apr: Single 190, Double sea view €240, Suite closed

That's dates, a colon, and entries that are parted by a comma and a space. An entry is a room's
whole name, in any case and spacing, and then a price or `closed`.
- **Each entry counts as a footnote for its one room.** So it beats a price for all rooms on the
  same dates. On any of the list's nights that are outside that room's own marked seasons, the room
  is unclear, whatever is marked on other rooms.
- **A marked room that's left out is unclear on those dates,** with the source `no price for this
  room`, except on a night when another clause of the same footnote prices or closes it.
- **A listed room needs the footnote's mark,** as it does for any price. Without one it keeps its
  rates, and its entry gets a warning.
- **If any entry can't be read, or names no room,** the clause can't be read, and all its marked
  nights are unclear. A list with no dates isn't read either, and nor is one in a note.

### Supplements and minimum stays
These are *terms*, and they leave their nights unclear unless either command is given `--terms`. A
term is a footnote's clause, in any case:
- **A supplement** for each night is `+25` or `supplement 25`, perhaps with `per night`. Its amount
  and currency are typed as a price's are.
- **A minimum** is `minimum`, `min` or `min.`, perhaps `stay`, a whole number from 1 up, and `night`
  or `nights`.

It may have dates, as a price does: `13-16 Aug: +25` or `+25 on Fri, Sat`. With none, it reaches
every night of its marked seasons, unless a clause with dates comes before it on the same line. Then
it can't be read, and its marked nights are unclear, as under `13-16 Aug: min 3 nights; +25`. On a
line of its own it's for all of them, even if it's indented under those dates.

All else is read as it is without the option, including `+10%`, `-10`, `+25 per person`, plain words
beside a term, a clause in a note, and one that no mark points to.

A night's rate is settled first, and an unpriced night has no terms. One supplement is charged on
top of a cell's price. The night is a conflict if two reach it, or if one does and any source of the
price is a footnote, or is a season that the supplement isn't marked on. Of two minimums the
narrower wins, then the longer, and then the first typed.

The tables get three more columns, and CSV gets `supplement,cost,min_stay` at its end:

    Night           Rate EUR  Supplement    Cost  Min stay  Source
    Thu 2027-08-12    150.00              150.00            150 on line 5 (Double / High)
    Fri 2027-08-13    150.00       25.00  175.00            150 on line 5 (Double / High); and +25 on line 9 (footnote *)
    Total                                 325.00            2 nights in Double

The whole stay has to be at least as long as the minimum of each of its nights. If it's shorter, it
has no total, the exit code is 1, and a warning gives the longest minimum:

    unfold: line 10: the minimum stay is 3 nights, and this stay has 2

### Other lines on the sheet
Every line below the table that has a letter or a digit, in any alphabet, and isn't part of a
footnote, gets one warning on standard error, in line order, and the exit code is 1:

    unfold: line 5: no mark points to this, so it sets no rate: Hotel closed in November

That includes a harmless line, and one that begins with `Note:`. Empty lines, and lines of nothing
but dashes or other signs, get none, unless they begin with a footnote's symbol, as `* * *` does.
The rule has limits:
- **A warning alone unprices nothing.** November keeps its rates above, so read the warnings before
  you sell. Only a line that's just dates with a price or a closure, such as `Closed 10-20 Nov`,
  also makes its nights unclear.
- **Above the table, only some conditions get that warning:** a line that says `closed`, `stop sale`
  or `per person`, is just dates with a price or a closure, or has a list. A list there is dates, a
  colon, and at least one entry that can be read, so `Easter: Single 190` isn't one. The corner cell
  gets the warning if it says one of those three. Any other line is only repeated with the title,
  which CSV leaves out, and so are some dated prices in capitals. Other words in the corner aren't
  printed.
- **A line that's typed like a row is read as one.** If it has bars, or it or a later row has
  anything under a season, it gets no warning. Under a table that's lined up with spaces, leave an
  empty line, and put no wide gaps in the lines after it.

### The limits of the word lists
The program knows only short lists of English words. Those below match in any case, but for currency
codes. Other words for the same thing aren't noticed, and the run can end with 0, so read the title
and the remarks.
- **Conditions above the table or in the corner** are the whole words `closed`, `stop sale` (or
  `stop-sale`) and `per person`. `Shut in July`, `Stop sales`, `Geschlossen` and `Rates pp` get no
  warning, and `Never closed` gets one.
- **A label is a heading's** if it's made of words such as `Season`, `Dates`, `From`, `To`, `Period`
  and `Nights`, or begins as a corner does, with `Room` or the like, and has no colon. Otherwise
  it's a title's if it ends with a colon, states one of those conditions, or begins with `Note`,
  `Valid`, `Validity`, `Year`, `Currency`, `Basis` or `Hotel`. So `Period` and `1-30 Nov`, straight
  above the headings, are more dates of a season. So are dates there with no label, and dates over
  every season in a line that stands where the corner would. To rule that out, leave an empty line
  under the title, and put `Room` in the corner.
- **A heading leaves out dates,** and gets the sheet refused, if one of its lines has dates anywhere
  after the whole words `closed`, `stop sale`, `not`, `excluding` or `apart from`. Those dates are a
  month, a day of the week, or numbers like `24/12`. So `Not refundable Jul-Aug` is refused, but
  `Winter (shut Nov)` sells November, and so does `Closed` on a line above `Nov`. A column whose
  cells all say that the room isn't offered is exempt.
- **Two currencies** get a sheet refused, wherever they stand in the title. A currency is one of
  about forty codes, as a whole word in capitals, or a common sign such as `€`, `£`, `$`, `R$` or
  `₹`. So `eur` doesn't count, nor `euros` unless it's first on a `Currency` line, and
  `HOTEL DON RON` does. A bare `$` or `¥` agrees with any one currency that uses it. A price that
  can't be read doesn't count, and nor does a remark.
- **A `Currency` line** is read only for those codes and signs, and for `Euro` and `Euros`. If none
  comes first, and no code or sign is by itself in round brackets, all its words label the rates,
  and any code or sign on a price gets the sheet refused. So `Currency: Pounds` isn't in GBP, and
  `Currency: in EUR` and `Currency: Swiss francs (EUR accepted)` aren't in EUR.
- **A cell isn't offered** if all that it says is `closed`, `stop sale`, `n/a`, `na`, `x`,
  `on request`, `request`, `rq`, `poa`, `sold out` or dashes. Other words make it unclear, and then
  any footnote that reaches it can price it.
- **A footnote is a remark** unless it has a number, a date, a currency, or a word that begins like
  one of about forty, such as `closed`, `stop sale`, `only`, `extra` or `rate`. So `* Per person`
  and `* Geschlossen` are printed beside the cell's price. So is anything straight after `Note:`
  that isn't just dates with a price, a closure or a supplement, such as `Note: 5 Jul: 10% off` or
  `Note: 5 Jul: closed for works`.
- **A sheet's twelve months** are moved only by `Valid` at the start of a line, or `valid from`.
  `Effective 1 Nov 2027` gives just its year, and `Rates valid from 1 Nov` gives nothing. Only
  `winter` puts a title's year in doubt, and not `Ski season` or `Hiver`.
- **A year in a season's name** is a number from 2000 to 2099. It never moves the season, and one
  night in that year is enough. `Early '28` has none, and `Winter 2027/28` has two, so neither is
  checked.

## For a programmer
`stet test --scripts` runs the tests, and `stet prove` proves the claims. NOTES.md has the rules
that must always hold. To follow the code, begin at `Sheet.read` in src/sheet.stet, which takes each
step of reading in turn. Then src/offers.stet and src/night_terms.stet settle a night.

The tests are grouped in files by subject, whether they call a function or run the command.
They share the helpers in readings.tests, typing.tests and main.tests. Besides examples, there are
five kinds of generated test:
- **Sheets in all three layouts are compared with a separate model,** for each night's rate and the
  lines that it cites, and for the warnings, both commands' tables and CSV, and the exit code. They
  have overlapping seasons, dittos, arrows, braces in cells and beside names, marks in every kind of
  place, and footnotes by date and by weekday, some of them missing, unreadable or in a note. They
  have lists, supplements and minimums, and are read with and without `--terms`. Adding a term to
  one mustn't change a rate or price a night. They always have four named rooms and three seasons,
  within nine nights, so a footnote that crosses New Year has only examples. So do the route in a
  source, such as `by 2 dittos`, and the other ways to word a term or an entry.
- **Sheets are damaged at random.** Each rate has to be a number on the line that it cites, and
  retyping a number on that line has to change it.
- **Two ways to type one thing are compared.** A title's line in two cells has to read as it does in
  one, and adding such lines mustn't give a season more nights. A list's entry has to reach the
  nights that a footnote for its room does, and a list above the table has to get its warning from
  below.
- **Lines below the table** have to be in a footnote, or get one warning each.
- **Single parts of a sheet are typed in many ways:** a heading's lines and labels, the dates that
  it leaves out, the year in its name, terms beside dated clauses, numbered marks, unknown words in
  a footnote, rows with no name, currencies, a title's years, `valid from`, seasons with no year,
  `stop sale`, conditions above the table, padded titles, hooked braces, and lists of rooms whose
  names are alike. Each has to be followed exactly, or else be reported. A `Currency` line has to
  give the one currency that it names, and never let a second through. These tests don't type the
  bugs under the known limits.
