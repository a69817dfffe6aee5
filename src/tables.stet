// Reads the approved tables. Each row has a town, a date and that day's times, earliest first.
import time
import unicode
import ./sheet { Row }
import ./timetable { Approved, Day, Minute, Times, Timetable, parse_minute }

// The rows of all the files so far. Tables are found by the `name_key` of their town.
pub type Collector { kinds: List<Text>, tables: Map<Text, Timetable> }

pub fn Collector.new() -> Collector { Collector { kinds: [], tables: Map() } }

pub fn Collector.add_file(edit self, text: Str) {
  var file = sheet.open(text)
  kinds = read_kinds(file.header)
  if not @kinds.is_empty() and kinds != @kinds {
    fail file.header.mistake("the times must be those of the first file: {@kinds.join(", ")}")
  }

  @kinds = kinds

  var is_empty = true
  while file.next() is some(row) {
    @add_row(row)
    is_empty = false
  }

  if is_empty {
    fail file.header.mistake("there are no rows below the header")
  }
}

// Sorts the towns by name and their days by date, so that the order of the input doesn't matter.
pub fn Collector.finish(self) -> Approved {
  var tables = List<Timetable>()
  for _, table in @tables {
    entries = table.days.entry_list().sorted_by(entry => entry.key)
    tables.push(Timetable {
      town: table.town,
      days: Map.of(entries, entry => (entry.key, entry.value)),
    })
  }

  tables.sort_by(table => table.town[..])
  Approved { kinds: @kinds, tables }
}

fn Collector.add_row(edit self, row: Row) {
  town = row.cells[0]
  if town.is_empty() { fail row.mistake("the town is blank") }
  date = time.Date.parse(row.cells[1])
    else fail row.mistake("\"{row.cells[1]}\" isn't a date such as 2027-01-31")
  times = read_times(row, @kinds)

  edit table = @tables.get_or_insert_by(unicode.name_key(town), () => Timetable {
    town,
    days: Map<Day, Times>(),
  })

  if table.town != town {
    fail row.mistake("\"{town}\" was spelled \"{table.town}\" earlier")
  }

  if table.days.has(date.day_number()) { fail row.mistake("{town} already has a row for {date}") }
  table.days[date.day_number()] = times
}

fn read_kinds(header: Row) -> List<Text> {
  names = header.cells.map(cell => unicode.name_key(cell))
  if names is not ["town", "date", _, ..] {
    fail header.mistake("the header must be town, date and then the name of each time")
  }

  var seen = Set<Text>()
  for name in names {
    if name.is_empty() { fail header.mistake("a column has no name") }
    if not seen.add(name) { fail header.mistake("two columns are named {name}") }
  }

  copy names[2..]
}

fn read_times(row: Row, kinds: [Text]) -> Times {
  var times = List<Minute>()
  for kind, cell in row.cells[2..] {
    minute = parse_minute(cell)
      else fail row.mistake("{kinds[kind]} is \"{cell}\", which isn't a time such as 04:31")
    if times.last() is some(previous) and minute < previous {
      fail row.mistake("{kinds[kind]} is earlier than {kinds[kind - 1]}")
    }

    times.push(minute)
  }

  times
}
