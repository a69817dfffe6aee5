// Finds the period that the approved tables cover, and how many of its days each town lacks.
import ./dataset { Span }
import ./timetable { Day, Timetable }

// There's no period if no table has a day. `missing_days` has a count for each table.
pub data Coverage { period: Span?, missing_days: List<Int> }

pub fn find_coverage(tables: [Timetable]) -> Coverage {
  claim result.is_true_of(tables)

  days = tables.flat_map(table => table.days.keys())
  (some(first), some(last)) = (days.min(), days.max())
    else return Coverage { period: none, missing_days: tables.map(_ => 0) }

  prove every table in tables {
    days_lacked(table, first, last) == last - first + 1 - table.days.size
  } by {
    lacked_by_count(table.days.keys(), first, last)
  }

  missing_days = tables.map(table => last - first + 1 - table.days.size)
  Coverage { period: (first, last), missing_days }
}

pub spec fn Coverage.is_true_of(self, tables: [Timetable]) -> Bool {
  (first, last) = @period
    else return tables.all(table => table.days.size == 0) and @missing_days == tables.map(_ => 0)

  tables.any(table => table.days.has(first))
    and tables.any(table => table.days.has(last))
    and tables.all(table => every day, _ in table.days { first <= day <= last })
    and @missing_days == tables.map(table => days_lacked(table, first, last))
}

spec fn days_lacked(table: Timetable, first: Day, last: Day) -> Int {
  range_list(first, last + 1).count(day => not table.days.keys().has(day))
}

// Each of these days takes one from the number that are lacking.
proof fn lacked_by_count(days: [Day], first: Day, last: Day) {
  require first <= last, days.all_distinct(day => day), days.all(day => first <= day <= last)
  claim range_list(first, last + 1).count(day => not days.has(day)) == last - first + 1 - days.size

  if days.size == 0 { return }
  rest = days[1..]
  lacked_by_count(rest, first, last)
  count_differs_at(
    range_list(first, last + 1),
    days[0] - first,
    day => not days.has(day),
    day => not rest.has(day),
  )
}
