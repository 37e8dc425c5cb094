// These tests run the real main on a simulated machine. Other files do too, by `with_tool`.
import csv
import server/scenarios { CommandResult, run_command, start_command }

const plain = """
  Hotel Alba, 2027
  Room   | Low Jan-Mar | High Jul-Aug
  Single | €80         | 120.50
  Twin   | closed      | 160
  """

pub const november_stay = "stay - --room Single --arrive 2027-11-15 --depart 2027-11-16"
pub const csv_headings = "room,first_night,last_night,status,rate,currency,source,remarks\n"

const sample: [u8] = embed "../examples/miramar.txt"

pub fn with_tool(scene: fn()) {
  scenarios.run(main, autostart: false, files: [("plain", plain)], scene)
}

pub fn refusal(message: Str) -> CommandResult {
  CommandResult { exit_code: 2, stderr: "unfold: {message}\n" }
}

pub fn warning(line: Int, text: Str) -> Text {
  "unfold: line {line}: no mark points to this, so it sets no rate: {text}\n"
}

test "rates lists every night, with its source" with scenarios {
  expected = """
    Hotel Alba, 2027

    Room    First night  Last night     Rate EUR  Source
    Single  2027-01-01   2027-03-31        80.00  €80 on line 3 (Single / Low)
    Single  2027-04-01   2027-06-30    no season
    Single  2027-07-01   2027-08-31       120.50  120.50 on line 3 (Single / High)
    Twin    2027-01-01   2027-03-31  not offered  closed on line 4 (Twin / Low)
    Twin    2027-04-01   2027-06-30    no season
    Twin    2027-07-01   2027-08-31       160.00  160 on line 4 (Twin / High)

    """
  with_tool(() => {
    expect run_command("rates plain") == CommandResult { stdout: expected }
    expect run_command("rates -", input: plain) == CommandResult { stdout: expected }
  })
}

test "a blank, a misprint or a line that wasn't applied ends with 1" with scenarios {
  with_tool(() => {
    blank = run_command("rates -", input: plain.replace("160", ""))
    expect blank.exit_code == 1 and blank.stdout.contains("BLANK  no price on line 4 (Twin / High)")
    misprint = run_command("rates -", input: plain.replace("160", "16O"))
    expect misprint.exit_code == 1
      and misprint.stdout.contains(`UNCLEAR  can't read "16O" on line 4`)
    unread = run_command("rates -", input: plain + "\nNo dogs.\nShut 1-9 Jan")
    expect unread.exit_code == 1
    expect unread.stderr == warning(5, "No dogs.") + warning(6, "Shut 1-9 Jan")
  })
}

test "a sheet that can't be read is refused with its line" with scenarios {
  with_tool(() => {
    expect run_command("rates x") == refusal(`"x": no such file or folder`)
    expect run_command("rates -", input: ['a', '\n', 0xff])
      == refusal("line 2: this isn't UTF-8 text")
    expect run_command("rates -", input: plain.replace("Twin", "SINGLE"))
      == refusal(`line 4: "SINGLE" is also on line 3`)
    expect run_command("rates -", input: plain.replace("Twin", ""))
      == refusal("line 4: this row names no room")
    expect run_command("rates -", input: plain.replace("160", "£160"))
      == refusal("line 4: this is in GBP, but the sheet is in EUR")
    expect run_command("--help").stdout.contains("usage")
  })
}

test "a stay is charged for each night up to the morning that it ends" with scenarios {
  expected = """
    Hotel Alba, 2027

    Night           Rate EUR  Source
    Mon 2027-08-30    120.50  120.50 on line 3 (Single / High)
    Tue 2027-08-31    120.50  120.50 on line 3 (Single / High)
    Total             241.00  2 nights in Single

    """
  with_tool(() => {
    expect run_command("stay plain --room single --arrive 2027-08-30 --depart 2027-09-01")
      == CommandResult { stdout: expected }
  })
}

test "a stay with an unpriced night has no total" with scenarios {
  expected = """
    Hotel Alba, 2027

    Night            Rate EUR  Source
    Wed 2027-06-30  no season
    Thu 2027-07-01     160.00  160 on line 4 (Twin / High)
    Total                none  2 nights in Twin, with 1 left unpriced

    """
  with_tool(() => {
    expect run_command("stay plain --room Twin --arrive 2027-06-30 --depart 2027-07-02")
      == CommandResult { exit_code: 1, stdout: expected }
  })
}

test "a stay needs a room, a night and a total that fits" with scenarios {
  with_tool(() => {
    expect run_command("stay plain --room Suite --arrive 2027-07-01 --depart 2027-07-02")
      == refusal(`there's no room "Suite", only Single, Twin`)
    no_nights = run_command("stay plain --room Twin --arrive 2027-07-01 --depart 2027-07-01")
    expect no_nights.exit_code == 2 and no_nights.stderr.contains("has to be after --arrive")
    huge = plain.replace("160", "90000000000000000")
    expect run_command("stay - --room Twin --arrive 2027-07-01 --depart 2027-07-03", input: huge)
      == refusal("the total is too large to work out")
  })
}

test "CSV leaves an unpriced night's rate empty, and lets no formula through" with scenarios {
  page = "Room | Jul 2027 | Aug 2027\n=Twin* | €80 |\n* Sea view"
  headings = "room,first_night,last_night,status,rate,currency,source,remarks"
  with_tool(() => {
    listed = run_command("rates - --csv", input: page)
    expect listed.exit_code == 1 and listed.stdout.starts_with(headings)
    remark = "Jul 2027, Aug 2027: Sea view (footnote * on line 3)"
    expect csv.rows(listed.stdout, ',')[1..] == [
      [
        "'=Twin",
        "2027-07-01",
        "2027-07-31",
        "priced",
        "80.00",
        "EUR",
        "€80 on line 2 (=Twin / Jul 2027)",
        remark,
      ],
      [
        "'=Twin",
        "2027-08-01",
        "2027-08-31",
        "blank",
        "",
        "EUR",
        "no price on line 2 (=Twin / Aug 2027)",
        remark,
      ],
    ]

    expect run_command(
      "stay plain --csv --room Twin --arrive 2027-07-01 --depart 2027-07-02"
    ).stdout
      == "{headings}\nTwin,2027-07-01,2027-07-01,priced,160.00,EUR,160 on line 4 (Twin / High),\n"
  })
}

test "the README's sheet has two faults, and its stay is priced" with scenarios {
  with_tool(() => {
    listed = run_command("rates -", input: sample)
    faults = listed.stdout.lines().filter(
      line => line.contains("CONFLICT") or line.contains("BLANK") or line.contains("UNCLEAR")
    )
    expect listed.exit_code == 1 and listed.stderr == ""
    expect faults.map(line => line.words().list().join(" ")) == [
      "Family 2027-07-15 2027-07-15 CONFLICT 190 on line 15 (footnote *); against 250 on line 16 (footnote †)",
      "Family 2027-12-20 2028-01-06 BLANK no price on line 11 (Family / New Year)",
    ]

    expect listed.stdout.ends_with("New Year: Breakfast included (footnote (a) on line 17)\n")
    priced =
      run_command("stay - --room Twin --arrive 2027-12-30 --depart 2028-01-02", input: sample)
    expect priced.exit_code == 0 and priced.stdout.ends_with("580.00  3 nights in Twin\n")
  })
}

test "a reader that goes away ends the tool with 141" with scenarios {
  with_tool(() => {
    process = start_command("rates plain")
    process.close_output()
    expect process.wait_for_exit(1m) == 141
  })
}
