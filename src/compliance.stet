// Counts the times that limits cover, and how those moved. It works from the account's changes, and
// not from the tolerances that the fit was given, so it would show a limit that was broken.
import ./changes { Change, largest_shifts }
import ./limits { Limit }
import ./timetable { Day, Timetable }

pub data Tally { covered: Int, changed: Int, most_earlier: Int, most_later: Int }

// A time counts once if any of the limits covers it. There's a list of changes for each table.
pub fn tally(limits: [Limit], tables: [Timetable], changes: [List<Change>]) -> Tally {
  require changes.size == tables.size
  claim result.is_true_of(limits, tables, changes)

  var covered = 0, shifts = List<Int>()
  for at, table in tables {
    invariant covered == tables[..at].sum(done => covered_times(limits, done))
    invariant shifts == covered_shifts(limits, tables, changes, at)

    (count, moved) = tally_town(limits, table, changes[at])
    covered += count
    shifts.append(moved)
  }

  (most_earlier, most_later) = largest_shifts(shifts)
  Tally { covered, changed: shifts.size, most_earlier, most_later }
}

// Returns how many of the town's times are covered, and the shift of each of those that changed.
fn tally_town(limits: [Limit], table: Timetable, changes: [Change]) -> (Int, List<Int>) {
  claim result.0 == covered_times(limits, table)
  claim result.1 == town_shifts(limits, table.town, changes)

  own = limits.filter(limit => limit.has_town(table.town))
  prove every day: Day, kind: Int {
    is_limited(own, day, kind) == any_covers(limits, table.town, day, kind)
  }

  if own.is_empty() { return (0, []) }

  var covered = 0
  for day, times in table.days { covered += count_limited(own, day, times.size) }

  moved = changes.filter(change => is_limited(own, change.day, change.kind))
  (covered, moved.map(change => change.shift()))
}

fn count_limited(limits: [Limit], day: Day, kind_count: Size) -> Int {
  claim result == range_list(0, kind_count).count(kind => is_limited(limits, day, kind))

  var count = 0
  for kind in 0..kind_count { count += Int(is_limited(limits, day, kind)) }

  count
}

fn is_limited(limits: [Limit], day: Day, kind: Int) -> Bool {
  limits.any(limit => limit.has_kind(kind) and limit.has_day(day))
}

pub spec fn Tally.is_true_of(
  self,
  limits: [Limit],
  tables: [Timetable],
  changes: [List<Change>],
) -> Bool {
  shifts = covered_shifts(limits, tables, changes, tables.size)
  @covered == tables.sum(table => covered_times(limits, table))
    and @changed == shifts.size
    and @most_earlier >= 0
    and @most_later >= 0
    and shifts.all(shift => -@most_earlier <= shift <= @most_later)
    and (@most_earlier == 0 or shifts.has(-@most_earlier))
    and (@most_later == 0 or shifts.has(@most_later))
}

spec fn covered_times(limits: [Limit], table: Timetable) -> Int {
  table.days.entry_list().sum(entry => {
    range_list(0, entry.value.size).count(kind => any_covers(limits, table.town, entry.key, kind))
  })
}

// Returns the shift of each covered change in the first `count` towns.
spec fn covered_shifts(
  limits: [Limit],
  tables: [Timetable],
  changes: [List<Change>],
  count: Int,
) -> List<Int> {
  (some(table), some(listed)) = (tables.get(count - 1), changes.get(count - 1)) else return []
  covered_shifts(limits, tables, changes, count - 1) + town_shifts(limits, table.town, listed)
}

spec fn town_shifts(limits: [Limit], town: Str, changes: [Change]) -> List<Int> {
  covered = changes.filter(change => any_covers(limits, town, change.day, change.kind))
  covered.map(change => change.shown - change.approved)
}

spec fn any_covers(limits: [Limit], town: Str, day: Int, kind: Int) -> Bool {
  limits.any(limit => limit.covers(town, day, kind))
}
