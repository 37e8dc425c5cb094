# Notes

## Open questions
SPEC.md doesn't settle these. Each has the answer that the program gives today.

- **What makes one mark more specific than another?** A footnote beats the cell that it's marked
  on. A number in a cell beats one that's carried there. Dittos, braces and arrows are equals.
  Between two footnotes, or two seasons, one wins only if its reach lies wholly inside the other's.
- **Does a footnote mark travel with its price?** Yes: a ditto under `120*` repeats the `*` too.
- **Are supplements and discounts worked out?** No, since the answer isn't printed on the sheet.
  The nights of a footnote such as `+30` or `10% off` are reported and left unpriced.
- **Is the last date of `1 Jul - 31 Aug` a night at that rate?** Yes, it's the night that begins on
  31 August.

## Rules that must always hold
1. Every rate is a number that's printed on the sheet, and I'm told where.
2. A blank is never taken as free, or as the same as its neighbor.
3. If two equally specific marks give a night different prices, I'm told, and it isn't priced.
4. A mark changes only the rooms and nights that it reaches, and there the most specific one wins.
5. What the program can't read is reported, and never guessed.
6. A stay lists each night once, and has a total only if every night has a price.
