// Reads the approved tables. Each row has a town, a date and that day's times, earliest first.
part tables_rules

import time
import unicode
import ./names { has_letter_or_digit, quoted, town_key }
import ./sheet { Cells, Row, cells_of, key_of, rows_in }
import ./timetable { Approved, Day, Minute, Times, Timetable, day_in, minute_in, parse_minute }

// The rows of all the files so far. Tables are found by their `town_key`.
pub type Collector {
  pub readonly kinds: List<Text>,
  tables: Map<Text, Timetable>,
  pub readonly rows: ProofOnly<List<Cells>>,
}
  claim every key, table in @tables { key == town_key(table.town) and is_from(table, @rows) }
  claim every row in @rows {
    any _, table in @tables { has_row(table, row) }
  }

pub fn Collector.new() -> Collector {
  claim result.kinds == [] and result.rows == []

  Collector { kinds: [], tables: Map(), rows: proof_only([]) }
}

pub fn Collector.add_file(edit self, text: Str) {
  claim if succeeds {
    has_header(text, @kinds) and @rows == old @rows + rows_below_header(text)
  }

  claim old @kinds == [] or @kinds == old @kinds

  var file = sheet.open(text)
  kinds = read_kinds(file.header)
  if not @kinds.is_empty() and kinds != @kinds {
    fail file.header.mistake("the times must be those of the first file: {@kinds.join(", ")}")
  }

  @kinds = kinds

  var is_empty = true
  spec (header, names) = (file.header, @kinds)
  spec var done = List<Cells>()
  while file.next() is some(row) {
    invariant file.header == header and @kinds == names and @rows == old @rows + done
    invariant rows_in(text) == [cells_of(header.cells)] + done + file.remaining()

    spec done = done + [cells_of(row.cells)]
    @add_row(row)
    is_empty = false
  }

  if is_empty {
    fail file.header.mistake("there are no rows below the header")
  }
}

// Sorts the towns by name and their days by date, so that the order of the input doesn't matter.
pub fn Collector.finish(self) -> Approved {
  claim result.kinds == @kinds and are_the_tables(result.tables, @rows)
  claim are_in_order(result.tables)

  var tables = @tables.map((_, table) => by_date(table))
  prove tables.all(table => is_from(table, @rows))
  prove @rows.all(row => tables.any(table => has_row(table, row)))
  prove tables.all_distinct(table => town_key(table.town))
  tables.sort_by(table => table.town[..])
  Approved { kinds: @kinds, tables }
}

fn by_date(table: Timetable) -> Timetable {
  claim result.town == table.town and result.days.size == table.days.size
  claim every day, times in table.days { result.days.get(day) == times }
  claim every day, times in result.days { table.days.get(day) == times }
  claim result.days.keys().is_sorted()

  entries = table.days.entry_list().sorted_by(entry => entry.key)
  Timetable { town: table.town, days: Map.of(entries, entry => (entry.key, entry.value)) }
}

fn Collector.add_row(edit self, row: Row) {
  claim @kinds == old @kinds
  claim if succeeds { @rows == old @rows + [cells_of(row.cells)] }

  town = row.cells[0]
  if town.is_empty() { fail row.mistake("the town is blank") }
  if not has_letter_or_digit(town) {
    fail row.mistake("the town {quoted(town)} has no letter or digit")
  }

  date = time.Date.parse(row.cells[1])
    else fail row.mistake("\"{row.cells[1]}\" isn't a date such as 2027-01-31")
  times = read_times(row, @kinds)

  edit table =
    @tables.get_or_insert_by(town_key(town), () => Timetable { town, days: Map<Day, Times>() })

  if table.town != town {
    fail row.mistake("{quoted(town)} was spelled {quoted(table.town)} earlier")
  }

  if table.days.has(date.day_number()) { fail row.mistake("{town} already has a row for {date}") }
  table.days[date.day_number()] = times
  @rows = proof_only(@rows + [cells_of(row.cells)])
}

fn read_kinds(header: Row) -> List<Text> {
  claim if succeeds { names_kinds(cells_of(header.cells), result) }

  names = header.cells.map(cell => unicode.name_key(cell))
  if names is not ["town", "date", _, ..] {
    fail header.mistake("the header must be town, date and then the name of each time")
  }

  var seen = Set<Text>()
  for name in names {
    if name.is_empty() { fail header.mistake("a column has no name") }
    if not seen.add(name) { fail header.mistake("two columns are named {name}") }
  }

  copy names[2..]
}

fn read_times(row: Row, kinds: [Text]) -> Times {
  claim if succeeds { has_times(cells_of(row.cells), result) }

  var times = List<Minute>()
  for kind, cell in row.cells[2..] {
    minute = parse_minute(cell)
      else fail row.mistake("{kinds[kind]} is \"{cell}\", which isn't a time such as 04:31")
    if times.last() is some(previous) and minute < previous {
      fail row.mistake("{kinds[kind]} is earlier than {kinds[kind - 1]}")
    }

    times.push(minute)
  }

  times
}
