import ./figures { Money }
import ./readings { header }

const sample: [u8] = embed "../examples/miramar.txt"

type Slip = insert(Piece) | overwrite(Piece) | remove | cut_off
type Piece = Int where 0 <= it < pieces.size

const pieces = [
  " ", "\n", "\t", "|", "\"", "}", "⎫", "-", ">", "<--", "*", "(a)", "0", "9", ".", ",", ":", "é",
]

test "however a sheet is damaged, each rate comes from a number on the line that's cited" (
  slips: List<(u16, Slip)>,
  has_bars: Bool,
  has_one_price: Bool,
) {
  barred =
    header + "A | 10* | --> | } 30 | €40\nB† | \" | 20 | } | closed\n* 5-9 Jan: 15\n† Sat: 25"
  var whole = if has_bars { barred } else { sample.utf8_lossy() }

  // With the same price on most lines, a wrong line would often have the right number.
  if has_one_price {
    prices = if has_bars {
      "10 30 40 15 25"
    } else {
      "110 160 130 210 200 180 240 320 450 190 260 250"
    }

    for price in prices.words() {
      whole = whole.replace(price, if has_bars { "20" } else { "120" })
    }
  }

  var chars = whole.char_list()
  for (position, slip) in slips.first_items(4) {
    if chars.is_empty() { break }
    at = Int(position) * 37 % chars.size  // Generated numbers lean toward the small.
    match slip {
      :insert(piece) => chars = chars[..at] + pieces[piece].char_list() + chars[at..]
      :overwrite(piece) => chars = chars[..at] + pieces[piece].char_list() + chars[at + 1..]
      :remove => _ = chars.remove(at)
      :cut_off => chars.truncate(at)
    }
  }

  var page = ""
  for c in chars { page.push_char(c) }
  lines = page.lines()
  unfolded = Sheet.read(page) catch fault {
    expect 1 <= fault.line <= max(lines.size, 1)
    return
  }

  // The same number may be on another line too. On the right one, retyping it changes the source.
  var retypings = Map<Int, List<Sheet>>()
  for index, room in unfolded.rooms {
    for period in room.periods() {
      :priced(amount) = period.verdict.rate else continue
      for source in period.verdict.sources {
        expect numbers_in(lines[source.line - 1]).has(amount.units)
        edit retyped = retypings.get_or_insert_by(source.line, () => retype(lines, source.line))
        expect retyped.any(other => other.has_repriced(index, period.span.first, source))
      }
    }
  }
}

// Reads the sheet again for each number on a line, with that number's last digit changed.
fn retype(lines: [Str], line: Int) -> List<Sheet> {
  text = lines[line - 1]
  var sheets = List<Sheet>()
  for at, byte in text.bytes {
    digit = byte.to_digit(10) else continue
    if text.get(at + 1) is some(next) and next.is_digit() { continue }
    var changed = lines.map(each => Text(each))
    changed[line - 1] = "{text[..at]}{(digit + 1) % 10}{text[at + 1..]}"
    sheets.push(Sheet.read(changed.join("\n")) catch _ { continue })
  }

  sheets
}

// Says whether a source still settles this night, but with another price.
fn Sheet.has_repriced(self, room: Int, night: Int, before: Source) -> Bool {
  offers.decide(@rooms[room].offers, night).sources.any(
    source => source.line == before.line
      and source.place == before.place
      and source.amount() is some(amount)
      and before.amount() != amount
  )
}

// Returns the cents that each run of digits could stand for, with a point or a comma read either
// way.
fn numbers_in(line: Str) -> List<Int> {
  runs = unicode.split_where(line, c => not c.is_digit() and c != '.' and c != ',')
  runs.flat_map(run => {
    digits = run.trim_chars(ascii_set(".,"))
    [digits.replace(",", ""), digits.replace(",", ".")].filter_map(text => Money.read(text)?.units)
  })
}
