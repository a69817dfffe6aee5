// Finds what the dataset changed, by looking up every time as the app will.
import ./dataset { Town }
import ./timetable { Day, Minute, Timetable }

pub data Change { day: Day, kind: Size, approved: Minute, shown: Minute }

// This is negative if the time moved earlier.
pub fn Change.shift(self) -> Int { @shown - @approved }

// Returns the changes by date, and then in the order of the day.
pub fn find_changes(table: Timetable, town: Town, reference: Timetable) -> List<Change> {
  claim every change in result { is_real(change, table, town, reference) }
  claim every day, times in table.days {
    every kind in 0..times.size {
      town.time_on(reference, day, kind) == Int(times[kind])
        or result.any(change => change.day == day and change.kind == kind)
    }
  }

  var changes = List<Change>()
  for day, times in table.days {
    for kind, approved in times {
      shown = town.time_on(reference, day, kind) else panic("every approved time is shown")
      if shown != approved { changes.push(Change { day, kind, approved, shown }) }
    }
  }

  changes
}

spec fn is_real(change: Change, table: Timetable, town: Town, reference: Timetable) -> Bool {
  table.days.get(change.day) is some(times)
    and times.get(change.kind) == change.approved
    and town.time_on(reference, change.day, change.kind) == Int(change.shown)
    and change.shown != change.approved
}
