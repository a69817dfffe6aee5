// Makes a table from day 0. A none is a missing day.
pub fn table_of(town: Str, days: [Times?]) -> Timetable {
  var table = Timetable { town, days: Map() }
  for day, times in days {
    if times is some(present) { table.days[day] = present }
  }

  table
}
