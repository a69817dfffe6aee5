// Finds what the dataset changed, by looking up every time as the app will.
import ./dataset { Town }
import ./timetable { Day, Minute, Timetable }

pub data Change { day: Day, kind: Size, approved: Minute, shown: Minute }

// This is negative if the time moved earlier.
pub fn Change.shift(self) -> Int { @shown - @approved }

// Returns the most minutes by which any of these moved earlier, and then later. A shift is negative
// if it's earlier, and a direction in which nothing moved gets 0.
pub fn largest_shifts(shifts: [Int]) -> (Int, Int) {
  (lowest, highest) = (shifts.min() else 0, shifts.max() else 0)
  (max(-lowest, 0), max(highest, 0))
}

// Returns the changes by date, and then in the order of the day.
pub fn find_changes(table: Timetable, town: Town, reference: Timetable) -> List<Change> {
  claim are_the_changes(result, table, town, reference)

  var changes = List<Change>()
  for day, times in table.days {
    invariant every change in changes { not _rest.has(change.day) }

    for kind, approved in times {
      // So this place hasn't been listed yet.
      invariant every change in changes { change.day != day or change.kind < kind }

      shown = town.time_on(reference, day, kind) else panic("every approved time is shown")
      if shown != approved { changes.push(Change { day, kind, approved, shown }) }
    }
  }

  changes
}

// Each time that changed is listed once, with its true values, and no other time is.
pub spec fn are_the_changes(
  changes: [Change],
  table: Timetable,
  town: Town,
  reference: Timetable,
) -> Bool {
  changes.all(change => is_real(change, table, town, reference))
    and misses_none(changes, table, town, reference)
    and changes.all_distinct(change => (change.day, change.kind))
}

spec fn is_real(change: Change, table: Timetable, town: Town, reference: Timetable) -> Bool {
  table.days.get(change.day) is some(times)
    and times.get(change.kind) == change.approved
    and town.time_on(reference, change.day, change.kind) == Int(change.shown)
    and change.shown != change.approved
}

spec fn misses_none(changes: [Change], table: Timetable, town: Town, reference: Timetable) -> Bool {
  every day, times in table.days {
    every kind in 0..times.size {
      town.time_on(reference, day, kind) == Int(times[kind])
        or changes.any(change => change.day == day and change.kind == kind)
    }
  }
}
