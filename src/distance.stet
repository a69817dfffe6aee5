// Measures how closely two towns' times move together, by how much it takes to store one as offsets
// from the other. Sizes are counted in stored numbers. Every pair of towns is measured, so this is
// a quick estimate of what the fit will need, and is never below it.
import parallel
import ./limits { DailyTolerances, Limit, tighten }
import ./timetable { Day, Timetable }
import ./tolerance { Tolerance, window }

// `tables[r]` is the size of town r's table as a reference, and `towns[r][t]` is the size of town
// t's offsets and exceptions from it.
pub data Sizes { tables: List<Int>, towns: List<List<Int>> }

// An offset or an exception is a day and some minutes.
const entry_size = 2

// A town's table, with the days' times end to end.
data Flat { days: List<Day>, cells: List<Cell> }
data Cell { approved: i16, earliest: i16, latest: i16 }

// The offsets that could be in force, with no more entries than have been counted so far.
data Choices { low: Int, high: Int }

// No offset is in these or next to them, so the first day always needs an entry.
const no_choices = Choices { low: Int.min_value(), high: Int.min_value() }

// Each table's days are in order.
pub fn measure(tables: [Timetable], tolerances: [Tolerance], limits: [Limit]) -> Sizes {
  flats = parallel.map(tables, table => flatten(table, tighten(table, tolerances, limits)))
  Sizes {
    tables: tables.map(table => table.days.size * (1 + tolerances.size)),
    towns: parallel.map(flats, reference => {
      flats.map(town => entry_size * count_entries(town, reference, tolerances.size))
    }),
  }
}

fn flatten(table: Timetable, daily: DailyTolerances) -> Flat {
  var cells = List<Cell>()
  for day, times in table.days {
    tolerances = daily[day]
    for kind, approved in times {
      allowed = window(times, tolerances, none, kind)
      cells.push(Cell {
        approved: i16(approved),
        earliest: i16(allowed.earliest),
        latest: i16(allowed.latest),
      })
    }
  }

  Flat { days: table.days.keys(), cells }
}

fn count_entries(town: Flat, reference: Flat, kind_count: Size) -> Int {
  var entries = 0, reference_at = 0, choices = List.filled(kind_count, no_choices)
  for at, day in town.days {
    while reference_at < reference.days.size and reference.days[reference_at] < day {
      reference_at += 1
    }

    if reference.days.get(reference_at) != day {
      entries += kind_count  // Each of the day's times is an exception.
      continue
    }

    cells = town.cells[at * kind_count..][..kind_count]
    bases = reference.cells[reference_at * kind_count..][..kind_count]
    for kind, cell in cells {
      base = Int(bases[kind].approved)
      needs_entry = choices[kind].narrow(Int(cell.earliest) - base, Int(cell.latest) - base)
      entries += Int(needs_entry)
    }
  }

  entries
}

// Keeps the choices that suit a day, or returns true if none does. That day then takes an entry,
// which may turn out to be an exception or a new range, so the old and the new offsets both stay
// open. If there's a gap between them, only the new ones are kept.
fn Choices.narrow(edit self, low: Int, high: Int) -> Bool {
  shared = Choices { low: max(@low, low), high: min(@high, high) }
  if shared.low <= shared.high {
    self = shared
    return false
  }

  are_adjacent = shared.low == shared.high + 1
  self = if are_adjacent {
    Choices { low: min(@low, low), high: max(@high, high) }
  } else {
    Choices { low, high }
  }

  true
}
