// Reads back what both commands print for a generated sheet, and compares it with the model.
import csv
import server/scenarios { run_command }
import ./figures { Money }
import ./main { with_tool }
import ./model { Citation, Draft, RoomIndex, Value }
import ./offers { Rate }
import ./typing { Style }

// A line of the output, in either format. A stay's lines are each for one night.
data Printed { room: Text, first: Int, last: Int, outcome: model.Outcome }

fn day_in_january(date: Str) -> Int {
  date.strip_prefix("2027-01-")?.to_int() else panic("not in January: {date}")
}

// Reads "2 on line 3 (R0 / 1-3 Jan 2027, by ditto)". A season's name may have a comma of its own.
fn read_citation(text: Str) -> Citation {
  (said, some(rest)) = text.cut_text(" on line ") else panic("no line in {text}")
  (line, some(place)) = rest.cut_text(" (") else panic("no place in {text}")
  value: Value = match said {
    "closed" => :closed
    "no price" => :blank
    _ if said.starts_with("+") => :supplement(said[1..].to_int() else panic("no amount in {text}"))
    _ if said.starts_with("minimum ") =>
      :minimum(said[8..].to_int() else panic("no length in {text}"))
    else => if said.to_int() is some(price) { :price(price) } else { :unclear }
  }

  origin = place.trim_suffix(")").cut_text(", by ").0
  Citation { value, line: line.to_int() else panic("no line in {text}"), origin }
}

fn read_outcome(rate: Rate, sources: Str) -> model.Outcome {
  link = if rate is :priced(_) { "; also " } else { "; against " }
  parts = sources.split_text("; and ")
  cited =
    parts[0].split_text(link).filter(text => not text.is_empty()).map(text => read_citation(text))
  if rate is :priced(_) {
    return model.Outcome(rate, cited, parts[1..].map(text => read_citation(text)))
  }

  expect parts.size == 1
  terms_start = cited.find_where(citation => citation.value.is_term()) else cited.size
  model.Outcome(rate, cited[..terms_start], cited[terms_start..])
}

// Returns what a night costs, in whole units.
fn cost_of(outcome: model.Outcome) -> Int? {
  :priced(amount) = outcome.rate else return none
  amount.units / 100 + (outcome.supplement() else 0)
}

// Returns what belongs under Supplement, Cost and Min stay, if the draft has those columns.
fn term_cells(draft: Draft, outcome: model.Outcome) -> List<Text> {
  if not draft.reads_terms { return [] }
  cost = cost_of(outcome) else return ["", "", ""]
  [
    if outcome.supplement() is some(amount) { "{amount}.00" } else { "" },
    "{cost}.00",
    if outcome.minimum() is some((length, _)) { "{length}" } else { "" },
  ]
}

// Reads a table's row from its rate on, where the empty cells have been left out.
fn read_figures(draft: Draft, cells: [Text]) -> model.Outcome {
  has_source = cells.size > 1
  outcome = read_outcome(read_rate(cells[0]), if has_source { cells[cells.size - 1] } else { "" })
  if has_source {
    expect cells[1..cells.size - 1]
      == term_cells(draft, outcome).filter(cell => not cell.is_empty())
  }

  outcome
}

fn read_rate(text: Str) -> Rate {
  match text {
    "CONFLICT" => :unpriced(:conflict)
    "UNCLEAR" => :unpriced(:unclear)
    "BLANK" => :unpriced(:blank)
    "not offered" => :unpriced(:not_offered)
    "no season" => :unpriced(:no_season)
    else => :priced(Money.read(text) else panic("not a rate: {text}"))
  }
}

fn read_csv(draft: Draft, output: Str) -> List<Printed> {
  csv.rows(output, ',')[1..].map(row => {
    rate: Rate = if row[3] == "priced" {
      read_rate(row[4])
    } else {
      expect row[4] == ""
      :unpriced(offers.Problem.from_name(row[3]) else panic("not a status: {row[3]}"))
    }

    outcome = read_outcome(rate, row[6])
    expect row[8..] == term_cells(draft, outcome)
    Printed { room: row[0], first: day_in_january(row[1]), last: day_in_january(row[2]), outcome }
  })
}

// Returns the cells of each row under the table's headings, apart from the empty ones.
fn table_rows(output: Str) -> List<List<Text>> {
  table = output.split_text("\n\n").first_where(part => part.contains("Source"))
    else panic("there's no table")
  table.lines()[1..].map(line => {
    line.split_text("  ").filter(cell => not cell.is_blank()).map(cell => Text(cell.trim()))
  })
}

fn warned_lines(stderr: Str) -> List<Int> {
  stderr.lines().map(
    line => line.trim_prefix("unfold: line ").cut(':').0.to_int()
      else panic("not a warning: {line}")
  )
}

// Returns a line for each night.
fn by_night(lines: [Printed]) -> List<Printed> {
  var all = List<Printed>()
  for line in lines {
    for day in line.first..=line.last { all.push(Printed { ..line, first: day, last: day }) }
  }

  all
}

fn expected_nights(draft: Draft, room: Int) -> List<Printed> {
  var all = List<Printed>()
  for index, outcome in draft.outcomes()[room] {
    all.push(Printed { room: "R{room}", first: index + 1, last: index + 1, outcome })
  }

  all
}

fn option_for(draft: Draft) -> Str {
  if draft.reads_terms { " --terms" } else { "" }
}

test "what rates prints, and its exit code, agree with the model" (
  dense: Draft,
  kept: (u8, u8),
  style: Style,
  clauses: [model.Clause; 4],
) with scenarios {
  draft = each(dense, dense.with_terms(clauses)).thinned(kept)
  expected = [0, 1, 2, 3].flat_map(room => {
    all = expected_nights(draft, room)
    listed = all.filter(night => not night.outcome.citations.is_empty())
    all.filter(night => listed[0].first <= night.first <= listed[listed.size - 1].first)
  })

  has_fault = expected.any(night => night.outcome.rate is :unpriced(:conflict | :unclear | :blank))
  exit_code = if has_fault or not draft.warned_lines(style).is_empty() { 1 } else { 0 }
  with_tool(() => {
    as_table = run_command("rates -{option_for(draft)}", input: draft.page(style))
    as_csv = run_command("rates - --csv{option_for(draft)}", input: draft.page(style))
    expect by_night(read_csv(draft, as_csv.stdout)) == expected
    expect read_csv(draft, as_csv.stdout) == table_rows(as_table.stdout).map(row => Printed {
      room: row[0],
      first: day_in_january(row[1]),
      last: day_in_january(row[2]),
      outcome: read_figures(draft, row[3..]),
    })

    for ran in [as_table, as_csv] {
      expect ran.exit_code == exit_code and warned_lines(ran.stderr) == draft.warned_lines(style)
    }
  })
}

test "what stay prints, and its exit code, agree with the model" (
  dense: Draft,
  kept: (u8, u8),
  style: Style,
  room: RoomIndex,
  dates: model.Run,
  clauses: [model.Clause; 4],
) with scenarios {
  draft = each(dense, dense.with_terms(clauses)).thinned(kept)
  (first, last) = (min(dates.ends.0, dates.ends.1), max(dates.ends.0, dates.ends.1))
  expected = copy expected_nights(draft, room)[first - 1..last]
  costs = expected.filter_map(night => cost_of(night.outcome))
  unmet = expected
    .filter_map(night => night.outcome.minimum())
    .filter(((length, _)) => length > expected.size)
    .sorted_by(((length, line)) => (-length, line))
    .first_items(1)

  has_total = costs.size == expected.size and unmet.is_empty()
  warned = draft.warned_lines(style) + unmet.map(((_, line)) => line)
  exit_code = if has_total and draft.warned_lines(style).is_empty() { 0 } else { 1 }
  command =
    "stay - --room R{room} --arrive 2027-01-0{first} --depart 2027-01-{(last + 1).zero_pad(2)}"
      + option_for(draft)
  with_tool(() => {
    as_table = run_command(command, input: draft.page(style))
    as_csv = run_command("{command} --csv", input: draft.page(style))
    expect read_csv(draft, as_csv.stdout) == expected

    var rows = table_rows(as_table.stdout)
    total = rows.pop() else panic("there's no total")
    expect total[1] == if has_total { "{costs.sum()}.00" } else { "none" }
    expect expected == rows.map(row => {
      day = day_in_january(row[0][4..])
      Printed { room: "R{room}", first: day, last: day, outcome: read_figures(draft, row[1..]) }
    })

    for ran in [as_table, as_csv] {
      expect ran.exit_code == exit_code and warned_lines(ran.stderr) == warned
      for (length, _) in unmet {
        expect ran.stderr.ends_with("is {length} nights, and this stay has {expected.size}\n")
      }
    }
  })
}
