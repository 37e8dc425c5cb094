import server/scenarios { CommandResult, run_command }
import ./main { with_tool }
import ./readings { shown, verdict_on }
import ./sheet { Sheet }

type Phrase = Int where 0 <= it < phrases.size

const phrases = ["closed", "stop sale", "stop-sale", "not", "excluding", "apart from"]

// The second season's heading has some words and then the dates that they leave out.
fn excluding_page(words: Str, cells: (Str, Str)) -> Text {
  heading = each(
    "Room | Jan | Winter ({words} Nov)\n | | Dec",
    "Room | Jan | All year, {words} in Jul-Aug",
    "Room | Jan | Low {words}: 2027-11-05",
    "Room | Jan | Low, {words} for works on 5 Dec\n | | Dec",
    "Room | Jan | Low ({words} 24/12)\n | | Dec",
    "Room | Jan | Low\n | | Oct-Dec ({words} Sat)",
    "Season | Low | High\nDays {words} in | Jan | Nov",
  )
  "Rates 2027\n{heading}\nA | closed | {cells.0}\nB | 1 | {cells.1}"
}

test "a heading never prices the dates that it leaves out" (phrase: Phrase, capitals: [Bool; 10]) {
  var typed = ""
  for at, letter in phrases[phrase].bytes {
    typed.push_char(Char(if capitals[at] { letter.upper_ascii() } else { letter }))
  }

  page = excluding_page(typed, each(("2", "3"), ("closed", "3"), ("closed", ""), ("-->", "-->")))
  expect Sheet.read(page) fails Fault { message, .. }
    and message.ends_with("list the dates that are in the season")
}

test "a name that ends with \"apart from\" leaves out the dates below it" {
  heading = each("Room | All year apart from\n | Jul-Aug", "Room | All year\nApart from | Jul-Aug")
  expect Sheet.read("Rates 2027\n{heading}\nA | 1") fails Fault { .. }
}

test "a column that offers no room may say so before its dates" {
  (first, second) = each(("closed", "n/a"), ("Stop sale", "\""), ("} -", "}"))
  page = "Rates 2027\nRoom | Jan | {each("Closed", "Not open in")} Nov\nA | 1 | {first}\nB | 2 | {second}"
  expect shown(verdict_on(page, "B", "2027-11-05")) == "not_offered"
}

test "a heading is read if no dates follow such a word on its line, or it's part of a longer word" {
  heading = each(
    "Room | Not refundable\n | Nov",
    "Room | Pool closed\n | Nov",
    "Room | Enclosed garden Nov",
    "Room | Notte Nov",
    "Room | Apart Nov",
    "Prices excluding tax | Nov",
  )
  expect shown(verdict_on("Rates 2027\n{heading}\nA | 1", "A", "2027-11-05")) == "1"
}

test "a heading that closes some nights doesn't sell them" with scenarios {
  page = """
    Year: 2027
    Room | Summer  | Winter (closed Nov)
         | Apr-Oct | Dec-Mar
    Twin | 200     | 100
    """
  with_tool(() => {
    expect run_command("rates -", input: page) == main.refusal(
      `line 2: can't read "Winter (closed Nov)": list the dates that are in the season`
    )
  })
}

test "a closed column's heading may say so" with scenarios {
  page = """
    Year: 2027
    Room | Apr-Oct | Closed Nov
    Twin | 100     | closed
    """
  stdout = """
    Year: 2027

    Room  First night  Last night         Rate  Source
    Twin  2027-04-01   2027-10-31       100.00  100 on line 3 (Twin / Apr-Oct)
    Twin  2027-11-01   2027-11-30  not offered  closed on line 3 (Twin / Closed)

    """
  with_tool(() => {
    expect run_command("rates -", input: page) == CommandResult { stdout }
  })
}
