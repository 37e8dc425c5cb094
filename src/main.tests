// These tests run the real main on a simulated machine. Other files do too, by `with_tool`.
import csv
import server/scenarios { CommandResult, run_command, start_command }
import ./figures { Money }
import ./model { Citation, Draft, RoomIndex, Value }
import ./typing { Style }

const plain = """
  Hotel Alba, 2027
  Room   | Low Jan-Mar | High Jul-Aug
  Single | €80         | 120.50
  Twin   | closed      | 160
  """

pub const november_stay = "stay - --room Single --arrive 2027-11-15 --depart 2027-11-16"
pub const csv_headings = "room,first_night,last_night,status,rate,currency,source,remarks\n"

const sample: [u8] = embed "../examples/miramar.txt"

pub fn with_tool(scene: fn()) {
  scenarios.run(main, autostart: false, files: [("plain", plain)], scene)
}

pub fn refusal(message: Str) -> CommandResult {
  CommandResult { exit_code: 2, stderr: "unfold: {message}\n" }
}

pub fn warning(line: Int, text: Str) -> Text {
  "unfold: line {line}: no mark points to this, so it sets no rate: {text}\n"
}

test "rates lists every night, with its source" with scenarios {
  expected = """
    Hotel Alba, 2027

    Room    First night  Last night     Rate EUR  Source
    Single  2027-01-01   2027-03-31        80.00  €80 on line 3 (Single / Low)
    Single  2027-04-01   2027-06-30    no season
    Single  2027-07-01   2027-08-31       120.50  120.50 on line 3 (Single / High)
    Twin    2027-01-01   2027-03-31  not offered  closed on line 4 (Twin / Low)
    Twin    2027-04-01   2027-06-30    no season
    Twin    2027-07-01   2027-08-31       160.00  160 on line 4 (Twin / High)

    """
  with_tool(() => {
    expect run_command("rates plain") == CommandResult { stdout: expected }
    expect run_command("rates -", input: plain) == CommandResult { stdout: expected }
  })
}

test "a blank, a misprint or a line that wasn't applied ends with 1" with scenarios {
  with_tool(() => {
    blank = run_command("rates -", input: plain.replace("160", ""))
    expect blank.exit_code == 1 and blank.stdout.contains("BLANK  no price on line 4 (Twin / High)")
    misprint = run_command("rates -", input: plain.replace("160", "16O"))
    expect misprint.exit_code == 1
      and misprint.stdout.contains(`UNCLEAR  can't read "16O" on line 4`)
    unread = run_command("rates -", input: plain + "\nNo dogs.\nShut 1-9 Jan")
    expect unread.exit_code == 1
    expect unread.stderr == warning(5, "No dogs.") + warning(6, "Shut 1-9 Jan")
  })
}

test "a sheet that can't be read is refused with its line" with scenarios {
  with_tool(() => {
    expect run_command("rates x") == refusal(`"x": no such file or folder`)
    expect run_command("rates -", input: ['a', '\n', 0xff])
      == refusal("line 2: this isn't UTF-8 text")
    expect run_command("rates -", input: plain.replace("Twin", "SINGLE"))
      == refusal(`line 4: "SINGLE" is also on line 3`)
    expect run_command("rates -", input: plain.replace("Twin", ""))
      == refusal("line 4: this row names no room")
    expect run_command("rates -", input: plain.replace("160", "£160"))
      == refusal("line 4: this is in GBP, but the sheet is in EUR")
    expect run_command("--help").stdout.contains("usage")
  })
}

test "a stay is charged for each night up to the morning that it ends" with scenarios {
  expected = """
    Hotel Alba, 2027

    Night           Rate EUR  Source
    Mon 2027-08-30    120.50  120.50 on line 3 (Single / High)
    Tue 2027-08-31    120.50  120.50 on line 3 (Single / High)
    Total             241.00  2 nights in Single

    """
  with_tool(() => {
    expect run_command("stay plain --room single --arrive 2027-08-30 --depart 2027-09-01")
      == CommandResult { stdout: expected }
  })
}

test "a stay with an unpriced night has no total" with scenarios {
  expected = """
    Hotel Alba, 2027

    Night            Rate EUR  Source
    Wed 2027-06-30  no season
    Thu 2027-07-01     160.00  160 on line 4 (Twin / High)
    Total                none  2 nights in Twin, with 1 left unpriced

    """
  with_tool(() => {
    expect run_command("stay plain --room Twin --arrive 2027-06-30 --depart 2027-07-02")
      == CommandResult { exit_code: 1, stdout: expected }
  })
}

test "a stay needs a room, a night and a total that fits" with scenarios {
  with_tool(() => {
    expect run_command("stay plain --room Suite --arrive 2027-07-01 --depart 2027-07-02")
      == refusal(`there's no room "Suite", only Single, Twin`)
    no_nights = run_command("stay plain --room Twin --arrive 2027-07-01 --depart 2027-07-01")
    expect no_nights.exit_code == 2 and no_nights.stderr.contains("has to be after --arrive")
    huge = plain.replace("160", "90000000000000000")
    expect run_command("stay - --room Twin --arrive 2027-07-01 --depart 2027-07-03", input: huge)
      == refusal("the total is too large to work out")
  })
}

test "CSV leaves an unpriced night's rate empty, and lets no formula through" with scenarios {
  page = "Room | Jul 2027 | Aug 2027\n=Twin* | €80 |\n* Sea view"
  headings = "room,first_night,last_night,status,rate,currency,source,remarks"
  with_tool(() => {
    listed = run_command("rates - --csv", input: page)
    expect listed.exit_code == 1 and listed.stdout.starts_with(headings)
    remark = "Jul 2027, Aug 2027: Sea view (footnote * on line 3)"
    expect csv.rows(listed.stdout, ',')[1..] == [
      [
        "'=Twin",
        "2027-07-01",
        "2027-07-31",
        "priced",
        "80.00",
        "EUR",
        "€80 on line 2 (=Twin / Jul 2027)",
        remark,
      ],
      [
        "'=Twin",
        "2027-08-01",
        "2027-08-31",
        "blank",
        "",
        "EUR",
        "no price on line 2 (=Twin / Aug 2027)",
        remark,
      ],
    ]

    expect run_command(
      "stay plain --csv --room Twin --arrive 2027-07-01 --depart 2027-07-02"
    ).stdout
      == "{headings}\nTwin,2027-07-01,2027-07-01,priced,160.00,EUR,160 on line 4 (Twin / High),\n"
  })
}

test "the README's sheet has two faults, and its stay is priced" with scenarios {
  with_tool(() => {
    listed = run_command("rates -", input: sample)
    faults = listed.stdout.lines().filter(
      line => line.contains("CONFLICT") or line.contains("BLANK") or line.contains("UNCLEAR")
    )
    expect listed.exit_code == 1 and listed.stderr == ""
    expect faults.map(line => line.words().list().join(" ")) == [
      "Family 2027-07-15 2027-07-15 CONFLICT 190 on line 15 (footnote *); against 250 on line 16 (footnote †)",
      "Family 2027-12-20 2028-01-06 BLANK no price on line 11 (Family / New Year)",
    ]

    expect listed.stdout.ends_with("New Year: Breakfast included (footnote (a) on line 17)\n")
    priced =
      run_command("stay - --room Twin --arrive 2027-12-30 --depart 2028-01-02", input: sample)
    expect priced.exit_code == 0 and priced.stdout.ends_with("580.00  3 nights in Twin\n")
  })
}

test "a reader that goes away ends the tool with 141" with scenarios {
  with_tool(() => {
    process = start_command("rates plain")
    process.close_output()
    expect process.wait_for_exit(1m) == 141
  })
}

// A line of the output, in either format. A stay's lines are each for one night.
data Printed { room: Text, first: Int, last: Int, outcome: model.Outcome }

fn day_in_january(date: Str) -> Int {
  date.strip_prefix("2027-01-")?.to_int() else panic("not in January: {date}")
}

// Reads "2 on line 3 (R0 / 1-3 Jan 2027, by ditto)". A season's name may have a comma of its own.
fn read_citation(text: Str) -> Citation {
  (said, some(rest)) = text.cut_text(" on line ") else panic("no line in {text}")
  (line, some(place)) = rest.cut_text(" (") else panic("no place in {text}")
  value: Value = match said {
    "closed" => :closed
    "no price" => :blank
    _ if said.starts_with("+") => :supplement(said[1..].to_int() else panic("no amount in {text}"))
    _ if said.starts_with("minimum ") =>
      :minimum(said[8..].to_int() else panic("no length in {text}"))
    else => if said.to_int() is some(price) { :price(price) } else { :unclear }
  }

  origin = place.trim_suffix(")").cut_text(", by ").0
  Citation { value, line: line.to_int() else panic("no line in {text}"), origin }
}

fn read_outcome(rate: Rate, sources: Str) -> model.Outcome {
  link = if rate is :priced(_) { "; also " } else { "; against " }
  parts = sources.split_text("; and ")
  cited =
    parts[0].split_text(link).filter(text => not text.is_empty()).map(text => read_citation(text))
  if rate is :priced(_) {
    return model.Outcome(rate, cited, parts[1..].map(text => read_citation(text)))
  }

  expect parts.size == 1
  terms_start = cited.find_where(citation => citation.value.is_term()) else cited.size
  model.Outcome(rate, cited[..terms_start], cited[terms_start..])
}

// Returns what a night costs, in whole units.
fn cost_of(outcome: model.Outcome) -> Int? {
  :priced(amount) = outcome.rate else return none
  amount.units / 100 + (outcome.supplement() else 0)
}

// Returns what belongs under Supplement, Cost and Min stay, if the draft has those columns.
fn term_cells(draft: Draft, outcome: model.Outcome) -> List<Text> {
  if not draft.reads_terms { return [] }
  cost = cost_of(outcome) else return ["", "", ""]
  [
    if outcome.supplement() is some(amount) { "{amount}.00" } else { "" },
    "{cost}.00",
    if outcome.minimum() is some((length, _)) { "{length}" } else { "" },
  ]
}

// Reads a table's row from its rate on, where the empty cells have been left out.
fn read_figures(draft: Draft, cells: [Text]) -> model.Outcome {
  has_source = cells.size > 1
  outcome = read_outcome(read_rate(cells[0]), if has_source { cells[cells.size - 1] } else { "" })
  if has_source {
    expect cells[1..cells.size - 1]
      == term_cells(draft, outcome).filter(cell => not cell.is_empty())
  }

  outcome
}

fn read_rate(text: Str) -> Rate {
  match text {
    "CONFLICT" => :unpriced(:conflict)
    "UNCLEAR" => :unpriced(:unclear)
    "BLANK" => :unpriced(:blank)
    "not offered" => :unpriced(:not_offered)
    "no season" => :unpriced(:no_season)
    else => :priced(Money.read(text) else panic("not a rate: {text}"))
  }
}

fn read_csv(draft: Draft, output: Str) -> List<Printed> {
  csv.rows(output, ',')[1..].map(row => {
    rate: Rate = if row[3] == "priced" {
      read_rate(row[4])
    } else {
      expect row[4] == ""
      :unpriced(offers.Problem.from_name(row[3]) else panic("not a status: {row[3]}"))
    }

    outcome = read_outcome(rate, row[6])
    expect row[8..] == term_cells(draft, outcome)
    Printed { room: row[0], first: day_in_january(row[1]), last: day_in_january(row[2]), outcome }
  })
}

// Returns the cells of each row under the table's headings, apart from the empty ones.
fn table_rows(output: Str) -> List<List<Text>> {
  table = output.split_text("\n\n").first_where(part => part.contains("Source"))
    else panic("there's no table")
  table.lines()[1..].map(line => {
    line.split_text("  ").filter(cell => not cell.is_blank()).map(cell => Text(cell.trim()))
  })
}

fn warned_lines(stderr: Str) -> List<Int> {
  stderr.lines().map(
    line => line.trim_prefix("unfold: line ").cut(':').0.to_int()
      else panic("not a warning: {line}")
  )
}

// Returns a line for each night.
fn by_night(lines: [Printed]) -> List<Printed> {
  var all = List<Printed>()
  for line in lines {
    for day in line.first..=line.last { all.push(Printed { ..line, first: day, last: day }) }
  }

  all
}

fn expected_nights(draft: Draft, room: Int) -> List<Printed> {
  var all = List<Printed>()
  for index, outcome in draft.outcomes()[room] {
    all.push(Printed { room: "R{room}", first: index + 1, last: index + 1, outcome })
  }

  all
}

fn option_for(draft: Draft) -> Str {
  if draft.reads_terms { " --terms" } else { "" }
}

test "what rates prints, and its exit code, agree with the model" (
  dense: Draft,
  kept: (u8, u8),
  style: Style,
  clauses: [model.Clause; 4],
) with scenarios {
  draft = each(dense, dense.with_terms(clauses)).thinned(kept)
  expected = [0, 1, 2, 3].flat_map(room => {
    all = expected_nights(draft, room)
    listed = all.filter(night => not night.outcome.citations.is_empty())
    all.filter(night => listed[0].first <= night.first <= listed[listed.size - 1].first)
  })

  has_fault = expected.any(night => night.outcome.rate is :unpriced(:conflict | :unclear | :blank))
  exit_code = if has_fault or not draft.warned_lines(style).is_empty() { 1 } else { 0 }
  with_tool(() => {
    as_table = run_command("rates -{option_for(draft)}", input: draft.page(style))
    as_csv = run_command("rates - --csv{option_for(draft)}", input: draft.page(style))
    expect by_night(read_csv(draft, as_csv.stdout)) == expected
    expect read_csv(draft, as_csv.stdout) == table_rows(as_table.stdout).map(row => Printed {
      room: row[0],
      first: day_in_january(row[1]),
      last: day_in_january(row[2]),
      outcome: read_figures(draft, row[3..]),
    })

    for ran in [as_table, as_csv] {
      expect ran.exit_code == exit_code and warned_lines(ran.stderr) == draft.warned_lines(style)
    }
  })
}

test "what stay prints, and its exit code, agree with the model" (
  dense: Draft,
  kept: (u8, u8),
  style: Style,
  room: RoomIndex,
  dates: model.Run,
  clauses: [model.Clause; 4],
) with scenarios {
  draft = each(dense, dense.with_terms(clauses)).thinned(kept)
  (first, last) = (min(dates.ends.0, dates.ends.1), max(dates.ends.0, dates.ends.1))
  expected = copy expected_nights(draft, room)[first - 1..last]
  costs = expected.filter_map(night => cost_of(night.outcome))
  unmet = expected
    .filter_map(night => night.outcome.minimum())
    .filter(((length, _)) => length > expected.size)
    .sorted_by(((length, line)) => (-length, line))
    .first_items(1)

  has_total = costs.size == expected.size and unmet.is_empty()
  warned = draft.warned_lines(style) + unmet.map(((_, line)) => line)
  exit_code = if has_total and draft.warned_lines(style).is_empty() { 0 } else { 1 }
  command =
    "stay - --room R{room} --arrive 2027-01-0{first} --depart 2027-01-{(last + 1).zero_pad(2)}"
      + option_for(draft)
  with_tool(() => {
    as_table = run_command(command, input: draft.page(style))
    as_csv = run_command("{command} --csv", input: draft.page(style))
    expect read_csv(draft, as_csv.stdout) == expected

    var rows = table_rows(as_table.stdout)
    total = rows.pop() else panic("there's no total")
    expect total[1] == if has_total { "{costs.sum()}.00" } else { "none" }
    expect expected == rows.map(row => {
      day = day_in_january(row[0][4..])
      Printed { room: "R{room}", first: day, last: day, outcome: read_figures(draft, row[1..]) }
    })

    for ran in [as_table, as_csv] {
      expect ran.exit_code == exit_code and warned_lines(ran.stderr) == warned
      for (length, _) in unmet {
        expect ran.stderr.ends_with("is {length} nights, and this stay has {expected.size}\n")
      }
    }
  })
}
