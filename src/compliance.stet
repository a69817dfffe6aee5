// Counts the times that limits cover, and how those moved. It works from the account's changes, and
// not from the tolerances that the fit was given, so it would show a limit that was broken.
import ./changes { Change }
import ./limits { Limit }
import ./timetable { Day, Timetable }

pub data Tally { covered: Int, changed: Int, most_earlier: Int, most_later: Int }

// A time counts once if any of the limits covers it. There's a list of changes for each table.
pub fn tally(limits: [Limit], tables: [Timetable], changes: [List<Change>]) -> Tally {
  require changes.size == tables.size
  claim result.is_true_of(limits, tables, changes)

  var covered = 0, shifts = List<Int>()
  for at, table in tables {
    own = limits.filter(limit => limit.has_town(table.town))
    if own.is_empty() { continue }

    for day, times in table.days {
      for kind in 0..times.size { covered += Int(is_limited(own, day, kind)) }
    }

    for change in changes[at] {
      if is_limited(own, change.day, change.kind) { shifts.push(change.shift()) }
    }
  }

  Tally {
    covered,
    changed: shifts.size,
    most_earlier: max(-(shifts.min() else 0), 0),
    most_later: max(shifts.max() else 0, 0),
  }
}

fn is_limited(limits: [Limit], day: Day, kind: Size) -> Bool {
  limits.any(limit => limit.has_kind(kind) and limit.has_day(day))
}

pub spec fn Tally.is_true_of(
  self,
  limits: [Limit],
  tables: [Timetable],
  changes: [List<Change>],
) -> Bool {
  shifts = covered_shifts(limits, tables, changes, tables.size)
  @covered == tables.sum(table => covered_times(limits, table))
    and @changed == shifts.size
    and @most_earlier >= 0
    and @most_later >= 0
    and shifts.all(shift => -@most_earlier <= shift <= @most_later)
    and (@most_earlier == 0 or shifts.has(-@most_earlier))
    and (@most_later == 0 or shifts.has(@most_later))
}

spec fn covered_times(limits: [Limit], table: Timetable) -> Int {
  table.days.entry_list().sum(entry => {
    range_list(0, entry.value.size).count(kind => any_covers(limits, table.town, entry.key, kind))
  })
}

// Returns the shift of each covered change in the first `count` towns.
spec fn covered_shifts(
  limits: [Limit],
  tables: [Timetable],
  changes: [List<Change>],
  count: Int,
) -> List<Int> {
  (some(table), some(listed)) = (tables.get(count - 1), changes.get(count - 1)) else return []
  covered = listed.filter(change => any_covers(limits, table.town, change.day, change.kind))
  covered_shifts(limits, tables, changes, count - 1)
    + covered.map(change => change.shown - change.approved)
}

spec fn any_covers(limits: [Limit], town: Str, day: Int, kind: Int) -> Bool {
  limits.any(limit => limit.covers(town, day, kind))
}
