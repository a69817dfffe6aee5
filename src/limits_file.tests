import ./sheet { complaint }
import ./timetable { Times, table_of }

const header = "time,earlier,later,town,from,to\n"

// Days count from 1970-01-01. No town has 4 January, and Énde also lacks 2 January.
fn approved() -> Approved {
  times: Times = [260, 1090]
  tables = [
    table_of("Pare-Pare", [times, times, times, none, times]),
    table_of("Énde", [times, none, times, none, times]),
  ]

  Approved { kinds: ["subuh", "maghrib"], tables }
}

// The row comes after a good one, so it's on line 3.
fn complaint_about(row: Str) -> Text {
  complaint(() => read("{header}*,0,0,*,*,*\n{row}\n", approved()))
}

test "each row is a limit, in the file's order, even if it's repeated" {
  rows = "Maghrib,1,2,e\u{301}NDE,1970-01-02,1970-01-03\n*,0,0,*,*,*\n*,0,0,*,*,*\n"
  expect read(header + rows, approved()) == [
    Limit { kind: 1, most: Tolerance { earlier: 1, later: 2 }, town: "Énde", first: 1, last: 2 },
    Limit { most: Tolerance {} },
    Limit { most: Tolerance {} },
  ]
}

test "limits may be laid out like any other sheet" {
  text = "\u{feff}Time;Earlier;Later;Town;From;To\r\n;;;;;\r\n subuh ;0;1;\"*\"; * ;1970-01-01\r\n"
  expect read(text, approved()) == [Limit { kind: 0, most: Tolerance { later: 1 }, last: 0 }]
}

test "a wrong header, or a file with no rows, is refused" {
  wrong = each("time,earlier,later", "time,later,earlier,town,from,to", header.trim() + ",note")
  expect complaint(() => read(wrong, approved()))
    == "1: the header must be time, earlier, later, town, from, to"
  expect complaint(() => read("", approved())) == "1: the file is empty"
  expect complaint(() => read(header + each("", ",,,,,\n"), approved()))
    == "1: there are no rows below the header"
}

test "a kind or a town that the tables don't have is refused" {
  expect complaint_about("isya,0,0,*,*,*")
    == `3: "isya" isn't one of the tables' times: subuh, maghrib`
  expect complaint_about("*,0,0,Én\u{200b}de,*,*")
    == `3: "Én<U+200B>de" isn't one of the tables' towns`

  town = each("Solo", "Ende", "Parepare", "Pare*")
  expect complaint_about("*,0,0,{town},*,*") == "3: \"{town}\" isn't one of the tables' towns"
}

test "a blank or missing cell never means *" {
  var cells: List<Text> = ["*", "0", "0", "*", "*", "*"]
  blank = each(0..6)
  cells[blank] = each("", " ", `""`)
  expect complaint_about(cells.join(",")) == "3: the \"{columns[blank]}\" cell is blank"
  expect complaint_about("*,0,0,*,*") == "3: expected 6 cells, but found 5"
}

test "malformed minutes are refused" {
  bad = each("*", "-1", "+1", "1.5", "18446744073709551615")
  expect complaint_about(each("*,{bad},0,*,*,*", "*,0,{bad},*,*,*"))
    == "3: \"{bad}\" isn't a number of minutes such as 0 or 2"
}

test "malformed dates, or dates the wrong way round, are refused" {
  bad = each("1970-1-2", "1970-02-30", "02/01/1970", "1970-01-*")
  expect complaint_about(each("*,0,0,*,{bad},*", "*,0,0,*,*,{bad}"))
    == "3: \"{bad}\" isn't * or a date such as 2027-01-31"
  expect complaint_about("*,0,0,*,1970-01-03,1970-01-02")
    == "3: from 1970-01-03 is after to 1970-01-02"
}

test "a row that covers no approved time is refused" {
  place = each(
    "*,*,1969-12-31",
    "*,1970-01-06,*",
    "*,1970-01-04,1970-01-04",
    "Énde,1970-01-02,1970-01-02",
  )
  expect complaint_about("subuh,0,0,{place}") == "3: this row covers no approved time"
}

test "a row may reach beyond the tables, cover just one day, or be very loose" {
  place = each("*,0000-01-01,9999-12-31", "*,1970-01-05,*", "*,1970-01-02,1970-01-02")
  expect complaint_about("subuh,99999,99999,{place}") == "accepted"
}
