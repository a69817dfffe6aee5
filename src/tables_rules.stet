// What it means for tables to be read rightly. Only the claims use these.
part of tables

// The approved tables are just what the files say.
pub spec fn is_read_from(approved: Approved, texts: [Text]) -> Bool {
  are_in_order(approved.tables)
    and approved.tables.all_distinct(table => town_key(table.town))
    and every text in texts { has_header(text, approved.kinds) }
    and every text in texts {
      every row in rows_below_header(text) { approved.tables.any(table => has_row(table, row)) }
    }
    and every table in approved.tables {
      table.days.size > 0 and every day, times in table.days {
        any text in texts {
          rows_below_header(text).any(row => says(row, table.town, day, times))
        }
      }
    }
}

pub spec fn Collector.has_read(self, texts: [Text]) -> Bool {
  every text in texts { has_header(text, @kinds) }
    and every text in texts {
      every row in rows_below_header(text) { @rows.has(row) }
    }
    and every row in @rows {
      any text in texts { rows_below_header(text).has(row) }
    }
}

spec fn rows_below_header(text: Str) -> List<Cells> {
  rows = rows_in(text)
  if rows.size == 0 { [] } else { rows[1..] }
}

// The file's columns are town, date and then these kinds, in this order.
spec fn has_header(text: Str, kinds: [Text]) -> Bool {
  rows_in(text).size > 0 and names_kinds(rows_in(text)[0], kinds)
}

spec fn names_kinds(header: Cells, kinds: [Text]) -> Bool {
  kinds.size > 0
    and header.size == 2 + kinds.size
    and key_of(header[0]) == "town"
    and key_of(header[1]) == "date"
    and every kind, name in kinds { key_of(header[2 + kind]) == name }
}

// Each row is in its own town's one table, and the tables have nothing else.
spec fn are_the_tables(tables: [Timetable], rows: [Cells]) -> Bool {
  rows.all(row => tables.any(table => has_row(table, row)))
    and tables.all(table => is_from(table, rows))
    and tables.all_distinct(table => town_key(table.town))
}

// The towns are sorted by name, and each one's days by date.
spec fn are_in_order(tables: [Timetable]) -> Bool {
  tables.all(table => table.days.keys().is_sorted())
    and every at in 1..tables.size { tables[at - 1].town <= tables[at].town }
}

spec fn has_row(table: Timetable, row: Cells) -> Bool {
  any day, times in table.days { says(row, table.town, day, times) }
}

spec fn is_from(table: Timetable, rows: [Cells]) -> Bool {
  table.days.size > 0
    and every day, times in table.days { rows.any(row => says(row, table.town, day, times)) }
}

spec fn says(row: Cells, town: Str, day: Int, times: [Minute]) -> Bool {
  has_times(row, times) and row[0] == town and day_in(row[1]) == day
}

spec fn has_times(row: Cells, times: [Minute]) -> Bool {
  row.size == 2 + times.size
    and every kind, minute in times { minute_in(row[2 + kind]) == Int(minute) }
}
