// Turns the approved tables into the dataset. The grouping and the fit only propose references and
// offsets. Whatever they propose, a time that would fall outside its window becomes an exception.
// So does one that would move without the other of its pair.
import parallel
import ./dataset { Adjustment, Dataset, Offset, Town, offset_time, spans_of }
import ./distance
import ./fit { Target, fit_offsets }
import ./follow { Follow, partner_of }
import ./grouping { ReferenceLimit }
import ./limits { DailyTolerances, Limit, tighten }
import ./rules {
  fills_no_day, has_exact_exceptions, keeps_every_rule, keeps_limits, keeps_order, keeps_tolerances,
}
import ./timetable { Approved, Day, Minute, Times, Timetable }
import ./tolerance { Tolerance, window }

pub fn remodel(
  approved: Approved,
  tolerances: [Tolerance],
  limits: [Limit],
  follow: Follow?,
  max_references: ReferenceLimit,
) -> Dataset {
  require approved.tables.all(table => table.has_kinds(tolerances.size))
  claim keeps_every_rule(approved, tolerances, limits, result)
  claim result.references.size <= max_references
  claim every at, town in result.towns {
    if approved.tables[at].days.keys().is_sorted() { town.has_offsets_by_date() }
  }

  sizes = distance.measure(approved.tables, tolerances, limits, follow)
  chosen = grouping.group(sizes, max_references)
  references = chosen.references.map(town => approved.tables[town])
  towns = parallel.filled_by(approved.tables.size, town => {
    remodel_town(approved.tables[town], tolerances, limits, follow, references, chosen.groups[town])
  })

  Dataset { kinds: approved.kinds, references, towns }
}

fn remodel_town(
  table: Timetable,
  tolerances: [Tolerance],
  limits: [Limit],
  follow: Follow?,
  references: [Timetable],
  reference: Size,
) -> Town {
  require reference < references.size and table.has_kinds(tolerances.size)
  claim result.name == table.town and result.reference == reference
  claim keeps_tolerances(table, tolerances, result, references[reference])
  claim keeps_limits(table, limits, result, references[reference])
  claim keeps_order(table, result, references[reference])
  claim fills_no_day(table, result, references[reference])
  claim has_exact_exceptions(table, result)
  claim if table.days.keys().is_sorted() { result.has_offsets_by_date() }

  daily = tighten(table, tolerances, limits)
  offsets = propose_offsets(table, daily, follow, references[reference], tolerances.size)
  var adjustments = List<Adjustment>()
  for kind in 0..tolerances.size {
    invariant adjustments.size == kind
    invariant every done in 0..kind {
      stays_in_windows(table, daily, follow, references[reference], done, adjustments[done])
    }

    adjustments.push(with_exceptions(table, daily, follow, references[reference], kind, offsets))
  }

  Town { name: table.town, reference, spans: spans_of(table.days.keys()), adjustments }
}

// Returns each kind's offsets. A follower's are fitted last, to the times that its leader's give.
fn propose_offsets(
  table: Timetable,
  daily: DailyTolerances,
  follow: Follow?,
  reference: Timetable,
  kind_count: Size,
) -> List<List<Offset>> {
  claim result.size == kind_count
  claim if table.days.keys().is_sorted() { result.all(offsets => dataset.are_by_date(offsets)) }

  var offsets = List.filled_by(kind_count, kind => {
    if kind == follow?.follower { return List<Offset>() }
    fit_offsets(targets(table, daily, follow, reference, kind))
  })

  if follow is some(pair) {
    wanted = follower_targets(table, daily, pair, reference, offsets[pair.leader])
    offsets[pair.follower] = fit_offsets(wanted)
  }

  offsets
}

// Returns a target for each day that both tables have.
fn targets(
  table: Timetable,
  daily: DailyTolerances,
  follow: Follow?,
  reference: Timetable,
  kind: Size,
) -> List<Target> {
  claim if table.days.keys().is_sorted() { fit.are_in_order(result) }

  table.days.filter_map((day, times) => {
    base = (try reference.days.get(day))[kind]
    allowed = window(times, daily[day], follow, kind)
    Target {
      day,
      low: allowed.earliest - base,
      exact: times[kind] - base,
      high: allowed.latest - base,
    }
  })
}

// Just one offset suits each day. An exception is the approved time, so it will do only on a day
// when the leader doesn't move.
fn follower_targets(
  table: Timetable,
  daily: DailyTolerances,
  follow: Follow,
  reference: Timetable,
  leader_offsets: [Offset],
) -> List<Target> {
  claim if table.days.keys().is_sorted() { fit.are_in_order(result) }

  Follow { follower, leader } = follow
  table.days.filter_map((day, times) => {
    base = (try reference.days.get(day))[follower]
    shift = allowed_shift(times, daily[day], follow, reference, leader_offsets, day, leader) else 0
    exact = times[follower] + shift - base
    Target { day, low: exact, exact, high: exact, is_required: shift != 0 }
  })
}

// Returns the minutes by which the offsets move a time, or none if they miss its window.
fn allowed_shift(
  times: Times,
  tolerances: [Tolerance],
  follow: Follow?,
  reference: Timetable,
  offsets: [Offset],
  day: Day,
  kind: Size,
) -> Int? {
  proposed = try offset_time(reference, offsets, day, kind)
  if window(times, tolerances, follow, kind).has(proposed) { proposed - times[kind] } else { none }
}

// Takes the offsets of every kind.
fn with_exceptions(
  table: Timetable,
  daily: DailyTolerances,
  follow: Follow?,
  reference: Timetable,
  kind: Size,
  offsets: [List<Offset>],
) -> Adjustment {
  proved require every day, times in table.days {
    daily.get(day) is some(tolerances) and kind < tolerances.size and times.size == tolerances.size
  }

  claim result.offsets == offsets[kind]
  claim stays_in_windows(table, daily, follow, reference, kind, result)
  claim every day, minute in result.exceptions {
    table.days.get(day) is some(times) and times.get(kind) == minute
  }

  var exceptions = Map<Day, Minute>()
  for day, times in table.days {
    shift = allowed_shift(times, daily[day], follow, reference, offsets[kind], day, kind)
    moves_alone = shift != 0
      and partner_of(follow, kind) is some(other)
      and shift != allowed_shift(times, daily[day], follow, reference, offsets[other], day, other)
    if shift is none or moves_alone { exceptions[day] = times[kind] }
  }

  Adjustment { offsets: offsets[kind], exceptions }
}

spec fn stays_in_windows(
  table: Timetable,
  daily: DailyTolerances,
  follow: Follow?,
  reference: Timetable,
  kind: Size,
  adjustment: Adjustment,
) -> Bool {
  every day, times in table.days {
    kind < times.size
      and daily.get(day) is some(tolerances)
      and times.size == tolerances.size
      and adjustment.time_on(reference, day, kind) is some(shown)
      and window(times, tolerances, follow, kind).has(shown)
  }
}
