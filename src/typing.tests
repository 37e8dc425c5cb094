// Types a table's rows for the tests. It shares no code with the program, so the model may use it.

pub type Style = bars | tabs | spaces

// `column_width` is only for spaces. It has to leave a gap after the longest cell.
pub fn Style.row(self, cells: [Text], column_width: Int = 36) -> Text {
  match self {
    :bars => cells.join(" | ")
    :tabs => cells.join("\t")
    :spaces => cells.map(cell => cell.pad_end(column_width)).join("")
  }
}

// A style, and what stands at each side of its rows.
pub table Typing   | style: Style | left: Str | right: Str {
  tabs             | :tabs        | ""        | ""
  tabs_with_margin | :tabs        | "\t"      | ""
  bars             | :bars        | ""        | ""
  box              | :bars        | "| "      | " |"
  spaces           | :spaces      | ""        | ""
}

// Types some rows that are parted by "/", and whose cells are parted by "|". Each gets empty cells
// until it's as wide as the table.
pub fn Typing.rows(self, width: Int, rows: Str) -> Text {
  rows.split('/')
    .map(row => {
      filled = row.split('|').map(cell => Text(cell))
      cells = filled + List.filled(max(width - filled.size, 0), Text(""))
      "{@left}{@style.row(cells)}{@right}\n"
    })
    .join("")
}

// Its seasons are too short for "weekends" in the corner to get it refused.
pub fn small_table(style: Style, corner: Str = "Room") -> Text {
  "{style.row([corner, "1-3 Jul", "14-16 Nov"])}\n{style.row(["Single", "80", "90"])}"
}
