// Reads the file of limits. A row that would silently do nothing is refused.
import time
import unicode
import ./limits { Limit }
import ./names { quoted }
import ./sheet { Cells, Row, cells_of, key_of, rows_in }
import ./timetable { Approved, Day, day_in }
import ./tolerance { Tolerance }

pub const columns: List<Text> = ["time", "earlier", "later", "town", "from", "to"]

// Returns a limit for each row, in the file's order.
pub fn read(text: Str, approved: Approved) -> List<Limit> {
  claim if succeeds { are_read_from(result, text, approved) }

  var file = sheet.open(text)
  if file.header.cells.map(cell => unicode.name_key(cell)) != columns {
    fail file.header.mistake("the header must be {columns.join(", ")}")
  }

  towns = Map.of(approved.tables, table => (unicode.name_key(table.town), table.town))
  var stated = List<Limit>()
  spec var done = List<Cells>()
  spec header = file.header
  while file.next() is some(row) {
    invariant file.header == header and done.size == stated.size
    invariant rows_in(text) == [cells_of(header.cells)] + done + file.remaining()
    invariant every at, limit in stated {
      states(done[at], limit, approved.kinds) and is_in_use(limit, approved)
    }

    limit = read_row(row, approved.kinds, towns)
    if not covers_a_time(limit, approved) { fail row.mistake("this row covers no approved time") }
    stated.push(limit)
    spec done = done + [cells_of(row.cells)]
  }

  if stated.is_empty() {
    fail file.header.mistake("there are no rows below the header")
  }

  stated
}

fn read_row(row: Row, kinds: [Text], towns: Map<Text, Text>) -> Limit {
  proved require row.cells.size == 6 and is_by_key(towns)
  claim if succeeds { states(cells_of(row.cells), result, kinds) }

  if row.cells.find_where(cell => cell.is_empty()) is some(blank) {
    fail row.mistake("the \"{columns[blank]}\" cell is blank")
  }

  kind = if row.cells[0] == "*" { none } else { row.read_kind(0, kinds) }
  most = Tolerance { earlier: row.read_minutes(1), later: row.read_minutes(2) }
  town = read_town(row, towns)
  (first, last) = (read_day(row, 4), read_day(row, 5))
  if (first, last) is (some(start), some(end)) and start > end {
    fail row.mistake("from {row.cells[4]} is after to {row.cells[5]}")
  }

  Limit { kind, most, town, first, last }
}

fn read_town(row: Row, towns: Map<Text, Text>) -> Text? {
  proved require is_by_key(towns)
  claim if succeeds { states_town(row.cells[3], result) }

  cell = row.cells[3]
  if cell == "*" { return none }
  towns.get(unicode.name_key(cell))
    else fail row.mistake("{quoted(cell)} isn't one of the tables' towns")
}

fn read_day(row: Row, column: Size) -> Day? {
  claim if succeeds { states_day(row.cells[column], result) }

  cell = row.cells[column]
  if cell == "*" { return none }
  date =
    time.Date.parse(cell) else fail row.mistake("\"{cell}\" isn't * or a date such as 2027-01-31")
  date.day_number()
}

// Every approved day has every kind of time, so the limit's kind makes no difference.
fn covers_a_time(limit: Limit, approved: Approved) -> Bool {
  claim result == is_in_use(limit, approved)

  approved.tables.any(table => {
    limit.has_town(table.town) and table.days.any((day, _) => limit.has_day(day))
  })
}

// There's a limit for each row below the header, in order, and each covers an approved day.
pub spec fn are_read_from(stated: [Limit], text: Str, approved: Approved) -> Bool {
  rows = rows_in(text)
  stated.size > 0
    and rows.size == 1 + stated.size
    and rows[0].map(cell => key_of(cell)) == ["time", "earlier", "later", "town", "from", "to"]
    and every at, limit in stated {
      states(rows[1 + at], limit, approved.kinds) and is_in_use(limit, approved)
    }
}

spec fn states(row: Cells, limit: Limit, kinds: [Text]) -> Bool {
  row.size == 6
    and states_kind(row[0], limit.kind, kinds)
    and value_of_digits(row[1], 10) == limit.most.earlier
    and value_of_digits(row[2], 10) == limit.most.later
    and states_town(row[3], limit.town)
    and states_day(row[4], limit.first)
    and states_day(row[5], limit.last)
}

spec fn states_kind(cell: [u8], kind: Size?, kinds: [Text]) -> Bool {
  at = kind else return cell == "*"
  cell != "*" and at < kinds.size and key_of(cell) == kinds[at]
}

spec fn states_town(cell: [u8], town: Text?) -> Bool {
  name = town else return cell == "*"
  cell != "*" and key_of(cell) == key_of(name)
}

spec fn states_day(cell: [u8], day: Day?) -> Bool {
  if day is some(number) { day_in(cell) == Int(number) } else { cell == "*" }
}

spec fn is_in_use(limit: Limit, approved: Approved) -> Bool {
  any table in approved.tables {
    any day, _ in table.days { limit.covers(table.town, day, limit.kind else 0) }
  }
}

spec fn is_by_key(towns: Map<Text, Text>) -> Bool {
  every key, name in towns { key == key_of(name) }
}
