// Turns the approved tables into the dataset. The grouping and the fit only propose references and
// offsets. Whatever they propose, a time that would fall outside its window becomes an exception.
import parallel
import ./dataset { Adjustment, Dataset, Offset, Town, offset_time, spans_of }
import ./distance
import ./fit { Target, fit_offsets }
import ./grouping { ReferenceLimit }
import ./limits { DailyTolerances, Limit, tighten }
import ./rules {
  fills_no_day, has_exact_exceptions, keeps_every_rule, keeps_limits, keeps_order, keeps_tolerances,
}
import ./timetable { Approved, Day, Minute, Timetable }
import ./tolerance { Tolerance, window }

pub fn remodel(
  approved: Approved,
  tolerances: [Tolerance],
  limits: [Limit],
  max_references: ReferenceLimit,
) -> Dataset {
  require approved.tables.all(table => table.has_kinds(tolerances.size))
  claim keeps_every_rule(approved, tolerances, limits, result)
  claim result.references.size <= max_references
  claim every at, town in result.towns {
    if approved.tables[at].days.keys().is_sorted() { town.has_offsets_by_date() }
  }

  chosen = grouping.group(distance.measure(approved.tables, tolerances, limits), max_references)
  references = chosen.references.map(town => approved.tables[town])
  towns = parallel.filled_by(approved.tables.size, town => {
    remodel_town(approved.tables[town], tolerances, limits, references, chosen.groups[town])
  })

  Dataset { kinds: approved.kinds, references, towns }
}

fn remodel_town(
  table: Timetable,
  tolerances: [Tolerance],
  limits: [Limit],
  references: [Timetable],
  reference: Size,
) -> Town {
  require reference < references.size and table.has_kinds(tolerances.size)
  claim result.name == table.town and result.reference == reference
  claim keeps_tolerances(table, tolerances, result, references[reference])
  claim keeps_limits(table, limits, result, references[reference])
  claim keeps_order(table, result, references[reference])
  claim fills_no_day(table, result, references[reference])
  claim has_exact_exceptions(table, result)
  claim if table.days.keys().is_sorted() { result.has_offsets_by_date() }

  daily = tighten(table, tolerances, limits)
  var adjustments = List<Adjustment>()
  for kind in 0..tolerances.size {
    invariant adjustments.size == kind
    invariant every done in 0..kind {
      stays_in_windows(table, daily, references[reference], done, adjustments[done])
    }

    offsets = fit_offsets(targets(table, daily, references[reference], kind))
    adjustments.push(with_exceptions(table, daily, references[reference], kind, offsets))
  }

  Town { name: table.town, reference, spans: spans_of(table.days.keys()), adjustments }
}

// Returns a target for each day that both tables have.
fn targets(
  table: Timetable,
  daily: DailyTolerances,
  reference: Timetable,
  kind: Size,
) -> List<Target> {
  claim if table.days.keys().is_sorted() { fit.are_in_order(result) }

  table.days.filter_map((day, times) => {
    base = (try reference.days.get(day))[kind]
    allowed = window(times, daily[day], none, kind)
    Target {
      day,
      low: allowed.earliest - base,
      exact: times[kind] - base,
      high: allowed.latest - base,
    }
  })
}

fn with_exceptions(
  table: Timetable,
  daily: DailyTolerances,
  reference: Timetable,
  kind: Size,
  take offsets: List<Offset>,
) -> Adjustment {
  proved require every day, times in table.days {
    daily.get(day) is some(tolerances) and kind < tolerances.size and times.size == tolerances.size
  }

  claim result.offsets == old offsets
  claim stays_in_windows(table, daily, reference, kind, result)
  claim every day, minute in result.exceptions {
    table.days.get(day) is some(times) and times.get(kind) == minute
  }

  var exceptions = Map<Day, Minute>()
  for day, times in table.days {
    proposed = offset_time(reference, offsets, day, kind)
    is_allowed = proposed is some(minute) and window(times, daily[day], none, kind).has(minute)
    if not is_allowed { exceptions[day] = times[kind] }
  }

  Adjustment { offsets, exceptions }
}

spec fn stays_in_windows(
  table: Timetable,
  daily: DailyTolerances,
  reference: Timetable,
  kind: Size,
  adjustment: Adjustment,
) -> Bool {
  every day, times in table.days {
    kind < times.size
      and daily.get(day) is some(tolerances)
      and times.size == tolerances.size
      and adjustment.time_on(reference, day, kind) is some(shown)
      and window(times, tolerances, none, kind).has(shown)
  }
}
