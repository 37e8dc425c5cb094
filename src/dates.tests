fn shown(placed_nights: Nights?) -> Text {
  found = placed_nights else return "none"
  found.spans.map(span => "{nights.date_of(span.first)}/{nights.date_of(span.last)}").join(" ")
}

fn placed(text: Str, start: Str = "2027-01-01") -> Text {
  when = When.read(text) else return "unreadable"
  shown(when.nights(time.Date.parse(start)))
}

test "a range is read however it's typed" {
  text = each(
    "14-16 Jul",
    "14 Jul - 16 Jul",
    "from 14th to 16th July",
    "Jul 14–16",
    "Jul. 14 - Jul. 16, 2027",
    "14JUL-16JUL 2027",
    "2027-07-14 - 2027-07-16",
    "14, 15 & 16 Jul",
    "14-15 and 16 Jul",
  )
  expect placed(text) == "2027-07-14/2027-07-16"
}

test "whole months, and lists of ranges" {
  expect placed("Jul-Aug") == "2027-07-01/2027-08-31"
  expect placed("Jul 24-31") == "2027-07-24/2027-07-31"
  expect placed("Feb 2028") == "2028-02-01/2028-02-29"
  expect placed("1-30 Nov, 7 Jan - 31 Mar") == "2027-01-07/2027-03-31 2027-11-01/2027-11-30"
}

test "a range can run past New Year" {
  text = each("20 Dec - 6 Jan", "20 Dec 2027 - 6 Jan", "20 Dec - 6 Jan 2028")
  expect placed(text) == "2027-12-20/2028-01-06"
}

test "a date with no year falls in the sheet's twelve months" {
  expect placed("1 Nov", start: "2027-11-01") == "2027-11-01/2027-11-01"
  expect placed("31 Oct", start: "2027-11-01") == "2028-10-31/2028-10-31"
  expect placed("1 Nov", start: "") == "none"
}

test "days of the week pick nights out of a range" {
  text = each(
    "Fri, Sat in 1-10 Jul",
    "Fridays and Saturdays from 1 to 10 Jul",
    "Fri-Sat in 1-10 Jul",
    "Fri & Sat nights in 1-10 Jul",
  )
  expect placed(text) == "2027-07-02/2027-07-03 2027-07-09/2027-07-10"
  expect placed("Sun-Tues in 1-10 Jul") == "2027-07-04/2027-07-06"
}

test "a date that doesn't exist, or a range that runs backwards, has no nights" {
  expect placed(each("29 Feb", "31 Apr - 2 May", "0 Jul", "20-10 Jul", "2 Jan 2028 - 1 Feb 2027"))
    == "none"
}

test "what could be read in two ways isn't read" {
  text = each(
    "",
    "01/04 - 02/05",
    "1.4.2027",
    "1 Jul 27",
    "weekends",
    "3 nights Jul",
    "Sat 14 Aug",
    "14",
    "15 - Aug",
  )
  expect placed(text) == "unreadable"
  expect placed(
    each(
      "1 Jul -",
      "from 1 Jul",
      "Fri from 1 Jul",
      "1-2-3 Jul",
      "Jul 14, 16, Aug 3",
      "Jul except 14 Jul",
    )
  ) == "unreadable"
}

test "no text panics" (text: Text) { _ = placed(text) }
