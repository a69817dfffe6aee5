// The publisher's rules, in terms of the times that a town's people are shown.
import ./dataset { Dataset, Town }
import ./follow { Follow }
import ./limits { Limit }
import ./timetable { Approved, Day, Timetable, last_minute }
import ./tolerance { Tolerance }

// The dataset has just the approved towns, each keeps the rules below, and no reference is made up.
pub spec fn keeps_every_rule(
  approved: Approved,
  tolerances: [Tolerance],
  limits: [Limit],
  follow: Follow?,
  dataset: Dataset,
) -> Bool {
  dataset.kinds == approved.kinds
    and dataset.towns.size == approved.tables.size
    and dataset.references.all(reference => approved.tables.has(reference))
    and every at, town in dataset.towns {
      table = approved.tables[at]
      town.name == table.town
        and dataset.references.get(town.reference) is some(reference)
        and keeps_tolerances(table, tolerances, town, reference)
        and keeps_limits(table, limits, town, reference)
        and keeps_gap(table, follow, town, reference)
        and keeps_order(table, town, reference)
        and fills_no_day(table, town, reference)
        and has_exact_exceptions(table, town)
    }
}

// Every approved time is shown, on the same date and within its tolerance each way.
pub spec fn keeps_tolerances(
  approved: Timetable,
  tolerances: [Tolerance],
  town: Town,
  reference: Timetable,
) -> Bool {
  every day, times in approved.days {
    every kind in 0..times.size {
      kind < tolerances.size
        and town.time_on(reference, day, kind) is some(shown)
        and -tolerances[kind].earlier <= shown - times[kind] <= tolerances[kind].later
        and 0 <= shown <= last_minute
    }
  }
}

// No time moves further, either way, than any limit that covers it allows.
pub spec fn keeps_limits(
  approved: Timetable,
  limits: [Limit],
  town: Town,
  reference: Timetable,
) -> Bool {
  every day, times in approved.days {
    every kind in 0..times.size {
      town.time_on(reference, day, kind) is some(shown) and every limit in limits {
        if limit.covers(approved.town, day, kind) {
          -limit.most.earlier <= shown - times[kind] <= limit.most.later
        }
      }
    }
  }
}

// A follower and its leader are shown exactly as far apart as they were approved.
pub spec fn keeps_gap(
  approved: Timetable,
  follow: Follow?,
  town: Town,
  reference: Timetable,
) -> Bool {
  Follow { follower, leader } = follow else return true
  every day, times in approved.days {
    follower < times.size
      and leader < times.size
      and town.time_on(reference, day, follower) is some(first)
      and town.time_on(reference, day, leader) is some(second)
      and second - first == times[leader] - times[follower]
  }
}

// No two times swap, and no two that were different become the same.
pub spec fn keeps_order(approved: Timetable, town: Town, reference: Timetable) -> Bool {
  every day, times in approved.days {
    every kind in 1..times.size {
      town.time_on(reference, day, kind - 1) is some(first)
        and town.time_on(reference, day, kind) is some(second)
        and (first < second or (first == second and times[kind - 1] == times[kind]))
    }
  }
}

// Nothing is shown for a day that the town's own table lacks.
pub spec fn fills_no_day(approved: Timetable, town: Town, reference: Timetable) -> Bool {
  every day: Day, kind: Size {
    approved.days.has(day) or town.time_on(reference, day, kind) is none
  }
}

// A time that's stored outright is the approved time, on one of the town's own days.
pub spec fn has_exact_exceptions(approved: Timetable, town: Town) -> Bool {
  every kind, adjustment in town.adjustments {
    every day, minute in adjustment.exceptions {
      approved.days.get(day) is some(times) and times.get(kind) == minute
    }
  }
}

// A kind of time with no tolerance is shown exactly as it was approved.
pub proof fn zero_tolerance_is_exact(
  approved: Timetable,
  tolerances: [Tolerance],
  town: Town,
  reference: Timetable,
  kind: Size,
) {
  require keeps_tolerances(approved, tolerances, town, reference)
  require tolerances.get(kind) == Tolerance { earlier: 0, later: 0 }
  claim every day, times in approved.days {
    if kind < times.size { town.time_on(reference, day, kind) == Int(times[kind]) }
  }
}
