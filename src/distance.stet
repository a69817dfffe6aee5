// Measures how closely two towns' times move together, by how much it takes to store one as offsets
// from the other. Sizes are counted in stored numbers. Every pair of towns is measured, so this is
// a quick estimate of what the fit will need, and is never below it.
import parallel
import ./follow { Follow }
import ./limits { DailyTolerances, Limit, tighten }
import ./timetable { Day, Timetable }
import ./tolerance { Tolerance, window }

// `tables[r]` is the size of town r's table as a reference, and `towns[r][t]` is the size of town
// t's offsets and exceptions from it.
pub data Sizes { tables: List<Int>, towns: List<List<Int>> }

// An offset or an exception is a day and some minutes.
const entry_size = 2

// A town's table, with the days' times end to end.
//
// A follower needs at most the entries that its leader does, and a new range whenever the gap
// between them changes by more or less than the reference's. So its cell repeats the leader's, and
// `gaps` has each day's gap. It's empty if no time follows another.
data Flat { days: List<Day>, cells: List<Cell>, gaps: List<i16> }
data Cell { approved: i16, earliest: i16, latest: i16 }

// The offsets that could be in force, with no more entries than have been counted so far.
data Choices { low: Int, high: Int }

// No offset is in these or next to them, so the first day always needs an entry.
const no_choices = Choices { low: Int.min_value(), high: Int.min_value() }

// Each table's days are in order.
pub fn measure(
  tables: [Timetable],
  tolerances: [Tolerance],
  limits: [Limit],
  follow: Follow?,
) -> Sizes {
  flats = parallel.map(tables, table => flatten(table, tighten(table, tolerances, limits), follow))
  Sizes {
    tables: tables.map(table => table.days.size * (1 + tolerances.size)),
    towns: parallel.map(flats, reference => {
      flats.map(town => entry_size * count_entries(town, reference, tolerances.size))
    }),
  }
}

fn flatten(table: Timetable, daily: DailyTolerances, follow: Follow?) -> Flat {
  var cells = List<Cell>(), gaps = List<i16>()
  for day, times in table.days {
    tolerances = daily[day]
    if follow is some(pair) { gaps.push(i16(times[pair.leader] - times[pair.follower])) }
    for column in 0..times.size {
      kind = if follow is some(pair) and column == pair.follower { pair.leader } else { column }
      allowed = window(times, tolerances, follow, kind)
      cells.push(Cell {
        approved: i16(times[kind]),
        earliest: i16(allowed.earliest),
        latest: i16(allowed.latest),
      })
    }
  }

  Flat { days: table.days.keys(), cells, gaps }
}

fn count_entries(town: Flat, reference: Flat, kind_count: Size) -> Int {
  var entries = 0, reference_at = 0, choices = List.filled(kind_count, no_choices)
  var last_difference: Int? = none
  for at, day in town.days {
    while reference_at < reference.days.size and reference.days[reference_at] < day {
      reference_at += 1
    }

    if reference.days.get(reference_at) != day {
      entries += kind_count  // Each of the day's times is an exception.
      continue
    }

    cells = town.cells[at * kind_count..][..kind_count]
    bases = reference.cells[reference_at * kind_count..][..kind_count]
    for kind, cell in cells {
      base = Int(bases[kind].approved)
      needs_entry = choices[kind].narrow(Int(cell.earliest) - base, Int(cell.latest) - base)
      entries += Int(needs_entry)
    }

    if town.gaps.get(at) is some(gap) {
      difference = Int(gap) - reference.gaps[reference_at]
      entries += Int(last_difference is some(last) and last != difference)
      last_difference = difference
    }
  }

  entries
}

// Keeps the choices that suit a day, or returns true if none does. That day then takes an entry,
// which may turn out to be an exception or a new range, so the old and the new offsets both stay
// open. If there's a gap between them, only the new ones are kept.
fn Choices.narrow(edit self, low: Int, high: Int) -> Bool {
  shared = Choices { low: max(@low, low), high: min(@high, high) }
  if shared.low <= shared.high {
    self = shared
    return false
  }

  are_adjacent = shared.low == shared.high + 1
  self = if are_adjacent {
    Choices { low: min(@low, low), high: max(@high, high) }
  } else {
    Choices { low, high }
  }

  true
}
