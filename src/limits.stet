// The publisher's limits, which tighten the tolerances for some kinds of time, towns and dates.
import ./timetable { Day, Timetable }
import ./tolerance { Tolerance, tighter }

// A none stands for a `*`: every kind, every town, no first day or no last day. The town is spelled
// as in the tables.
pub data Limit {
  kind: Size? = none,
  most: Tolerance,
  town: Text? = none,
  first: Day? = none,
  last: Day? = none,
}

pub fn Limit.has_town(self, name: Str) -> Bool { @town is not some(only) or only == name }
pub fn Limit.has_kind(self, kind: Int) -> Bool { @kind is not some(only) or only == kind }
pub fn Limit.has_day(self, day: Day) -> Bool { (@first else day) <= day <= (@last else day) }

// This shares no code with the three tests above, so that it can check them.
pub spec fn Limit.covers(self, town: Str, day: Int, kind: Int) -> Bool {
  if @kind is some(other) and other != kind { return false }
  if @town is some(other) and other != town { return false }
  if @first is some(first) and day < first { return false }
  if @last is some(last) and day > last { return false }
  true
}

// How far each kind of time may move in one town, on each of its days.
pub type DailyTolerances = Map<Day, List<Tolerance>>

pub fn tighten(table: Timetable, tolerances: [Tolerance], limits: [Limit]) -> DailyTolerances {
  claim every day, _ in table.days {
    result.get(day) is some(allowed) and are_the_least(allowed, tolerances, limits, table.town, day)
  }

  own = limits.filter(limit => limit.has_town(table.town))
  var daily = Map<Day, List<Tolerance>>()
  for day, _ in table.days { daily[day] = tighten_day(tolerances, own, day) }
  daily
}

fn tighten_day(tolerances: [Tolerance], limits: [Limit], day: Day) -> List<Tolerance> {
  claim result.size == tolerances.size
  claim every kind, least in result {
    is_least(least, tolerances[kind], limits, limit => limit.has_day(day) and limit.has_kind(kind))
  }

  var allowed = copy tolerances
  for at, limit in limits {
    // Each kind has the least of its tolerance and of the limits so far.
    invariant every kind, least in allowed {
      is_least(
        least,
        tolerances[kind],
        limits[..at],
        done => done.has_day(day) and done.has_kind(kind),
      )
    }

    if not limit.has_day(day) { continue }
    for kind, edit each in allowed {
      if limit.has_kind(kind) { each = tighter(each, limit.most) }
    }
  }

  allowed
}

// Each way, a time may move by the least of its tolerance and of the limits that cover it.
pub spec fn are_the_least(
  allowed: [Tolerance],
  tolerances: [Tolerance],
  limits: [Limit],
  town: Str,
  day: Int,
) -> Bool {
  allowed.size == tolerances.size and every kind, least in allowed {
    is_least(least, tolerances[kind], limits, limit => limit.covers(town, day, kind))
  }
}

spec fn is_least(
  least: Tolerance,
  tolerance: Tolerance,
  limits: [Limit],
  applies: fn(Limit) -> Bool,
) -> Bool {
  Tolerance { earlier, later } = least
  earlier <= tolerance.earlier
    and later <= tolerance.later
    and every limit in limits {
      if applies(limit) { earlier <= limit.most.earlier and later <= limit.most.later }
    }
    and (earlier == tolerance.earlier
      or any limit in limits { applies(limit) and earlier == limit.most.earlier })
    and (later == tolerance.later
      or any limit in limits { applies(limit) and later == limit.most.later })
}
