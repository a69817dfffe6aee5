// Turns the approved tables into the dataset. The grouping and the fit only propose references and
// offsets. Whatever they propose, a time that would fall outside its window becomes an exception.
// So does one that would move without the other of its pair.
import parallel
import ./dataset { Adjustment, Dataset, Offset, Town, offset_time, spans_of }
import ./distance
import ./fit { Target, fit_offsets }
import ./follow { Follow, is_among, partner_of }
import ./grouping { ReferenceLimit }
import ./limits { DailyTolerances, Limit, tighten }
import ./rules {
  fills_no_day, has_exact_exceptions, keeps_every_rule, keeps_gap, keeps_limits, keeps_order,
  keeps_tolerances,
}
import ./timetable { Approved, Day, Minute, Times, Timetable }
import ./tolerance { Tolerance, window }

pub fn remodel(
  approved: Approved,
  tolerances: [Tolerance],
  limits: [Limit],
  follow: Follow?,
  max_references: ReferenceLimit,
) -> Dataset {
  require approved.tables.all(table => table.has_kinds(tolerances.size))
  require is_among(follow, tolerances.size)
  claim keeps_every_rule(approved, tolerances, limits, follow, result)
  claim result.references.size <= max_references
  claim every at, town in result.towns {
    if approved.tables[at].days.keys().is_sorted() { town.has_offsets_by_date() }
  }

  sizes = distance.measure(approved.tables, tolerances, limits, follow)
  chosen = grouping.group(sizes, max_references)
  references = chosen.references.map(town => approved.tables[town])
  towns = parallel.filled_by(approved.tables.size, town => {
    remodel_town(approved.tables[town], tolerances, limits, follow, references, chosen.groups[town])
  })

  Dataset { kinds: approved.kinds, references, towns }
}

fn remodel_town(
  table: Timetable,
  tolerances: [Tolerance],
  limits: [Limit],
  follow: Follow?,
  references: [Timetable],
  reference: Size,
) -> Town {
  require reference < references.size and table.has_kinds(tolerances.size)
  require is_among(follow, tolerances.size)
  claim result.name == table.town and result.reference == reference
  claim keeps_tolerances(table, tolerances, result, references[reference])
  claim keeps_limits(table, limits, result, references[reference])
  claim keeps_gap(table, follow, result, references[reference])
  claim keeps_order(table, result, references[reference])
  claim fills_no_day(table, result, references[reference])
  claim has_exact_exceptions(table, result)
  claim if table.days.keys().is_sorted() { result.has_offsets_by_date() }

  daily = tighten(table, tolerances, limits)
  offsets = propose_offsets(table, daily, follow, references[reference], tolerances.size)
  var adjustments = List<Adjustment>()
  for kind in 0..tolerances.size {
    invariant adjustments.size == kind
    invariant every done in 0..kind {
      stays_in_windows(table, daily, follow, references[reference], done, adjustments[done])
        and moves_as_agreed(
          table,
          daily,
          follow,
          references[reference],
          done,
          offsets,
          adjustments[done],
        )
    }

    adjustments.push(with_exceptions(table, daily, follow, references[reference], kind, offsets))
  }

  Town { name: table.town, reference, spans: spans_of(table.days.keys()), adjustments }
}

// Returns each kind's offsets. A follower's are fitted last, to the times that its leader's give.
fn propose_offsets(
  table: Timetable,
  daily: DailyTolerances,
  follow: Follow?,
  reference: Timetable,
  kind_count: Size,
) -> List<List<Offset>> {
  claim result.size == kind_count
  claim if table.days.keys().is_sorted() { result.all(offsets => dataset.are_by_date(offsets)) }

  var offsets = List.filled_by(kind_count, kind => {
    if kind == follow?.follower { return List<Offset>() }
    fit_offsets(targets(table, daily, follow, reference, kind))
  })

  if follow is some(pair) {
    wanted = follower_targets(table, daily, pair, reference, offsets[pair.leader])
    offsets[pair.follower] = fit_offsets(wanted)
  }

  offsets
}

// Returns a target for each day that both tables have.
fn targets(
  table: Timetable,
  daily: DailyTolerances,
  follow: Follow?,
  reference: Timetable,
  kind: Size,
) -> List<Target> {
  claim if table.days.keys().is_sorted() { fit.are_in_order(result) }

  table.days.keys().filter(day => reference.days.has(day)).map(day => {
    times = table.days[day]
    base = reference.days[day][kind]
    allowed = window(times, daily[day], follow, kind)
    Target {
      day,
      low: allowed.earliest - base,
      exact: times[kind] - base,
      high: allowed.latest - base,
    }
  })
}

// Just one offset suits each day. An exception is the approved time, so it will do only on a day
// when the leader doesn't move.
fn follower_targets(
  table: Timetable,
  daily: DailyTolerances,
  follow: Follow,
  reference: Timetable,
  leader_offsets: [Offset],
) -> List<Target> {
  claim if table.days.keys().is_sorted() { fit.are_in_order(result) }

  targets(table, daily, follow, reference, follow.follower).map(own => {
    day = own.day
    shift = allowed_shift(
      table.days[day],
      daily[day],
      follow,
      reference,
      leader_offsets,
      day,
      follow.leader,
    ) else 0
    exact = own.exact + shift
    Target { day, low: exact, exact, high: exact, is_required: shift != 0 }
  })
}

// Returns the minutes by which the offsets move a time, or none if they miss its window.
fn allowed_shift(
  times: Times,
  tolerances: [Tolerance],
  follow: Follow?,
  reference: Timetable,
  offsets: [Offset],
  day: Day,
  kind: Size,
) -> Int? {
  proposed = try offset_time(reference, offsets, day, kind)
  if window(times, tolerances, follow, kind).has(proposed) { proposed - times[kind] } else { none }
}

// Returns none as well if the time would move without its partner. This takes every kind's offsets.
fn agreed_shift(
  times: Times,
  tolerances: [Tolerance],
  follow: Follow?,
  reference: Timetable,
  offsets: [List<Offset>],
  day: Day,
  kind: Size,
) -> Int? {
  shift = try allowed_shift(times, tolerances, follow, reference, offsets[kind], day, kind)
  other = partner_of(follow, kind) else return shift
  other_shift = allowed_shift(times, tolerances, follow, reference, offsets[other], day, other)
  if shift == 0 or shift == other_shift { shift } else { none }
}

fn with_exceptions(
  table: Timetable,
  daily: DailyTolerances,
  follow: Follow?,
  reference: Timetable,
  kind: Size,
  offsets: [List<Offset>],
) -> Adjustment {
  proved require every day, times in table.days {
    daily.get(day) is some(tolerances)
      and kind < tolerances.size
      and times.size == tolerances.size
      and is_among(follow, times.size)
  }

  proved require every _, times in table.days { times.size == offsets.size }
  claim result.offsets == offsets[kind]
  claim stays_in_windows(table, daily, follow, reference, kind, result)
  claim moves_as_agreed(table, daily, follow, reference, kind, offsets, result)
  claim every day, minute in result.exceptions {
    table.days.get(day) is some(times) and times.get(kind) == minute
  }

  var exceptions = Map<Day, Minute>()
  for day, times in table.days {
    shift = agreed_shift(times, daily[day], follow, reference, offsets, day, kind)
    if shift is none { exceptions[day] = times[kind] }
  }

  Adjustment { offsets: offsets[kind], exceptions }
}

spec fn stays_in_windows(
  table: Timetable,
  daily: DailyTolerances,
  follow: Follow?,
  reference: Timetable,
  kind: Size,
  adjustment: Adjustment,
) -> Bool {
  every day, times in table.days {
    kind < times.size
      and daily.get(day) is some(tolerances)
      and times.size == tolerances.size
      and is_among(follow, times.size)
      and adjustment.time_on(reference, day, kind) is some(shown)
      and window(times, tolerances, follow, kind).has(shown)
  }
}

spec fn moves_as_agreed(
  table: Timetable,
  daily: DailyTolerances,
  follow: Follow?,
  reference: Timetable,
  kind: Size,
  offsets: [List<Offset>],
  adjustment: Adjustment,
) -> Bool {
  every day, times in table.days {
    kind < times.size
      and daily.get(day) is some(tolerances)
      and times.size == tolerances.size
      and times.size == offsets.size
      and is_among(follow, times.size)
      and adjustment.time_on(reference, day, kind) is some(shown)
      and shown - times[kind]
        == (agreed_shift(times, tolerances, follow, reference, offsets, day, kind) else 0)
  }
}
