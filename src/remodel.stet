// Turns the approved tables into the dataset. The grouping and the fit only propose references and
// offsets. Whatever they propose, a time that would fall outside its window becomes an exception.
// So does one that would move without the other of its pair.
import parallel
import ./dataset { Adjustment, Dataset, Offset, Town, offset_time, spans_of }
import ./distance
import ./fit { Target, fit_offsets }
import ./follow { Follow, is_among, partner_of }
import ./grouping { MaxReferences }
import ./limits { DailyTolerances, Limit, tighten }
import ./rules {
  fills_no_day, has_exact_exceptions, keeps_every_rule, keeps_gap, keeps_limits, keeps_order,
  keeps_tolerances,
}
import ./timetable { Approved, Day, Minute, Timetable }
import ./tolerance { Tolerance, window }

pub fn remodel(
  approved: Approved,
  tolerances: [Tolerance],
  limits: [Limit],
  follow: Follow?,
  max_references: MaxReferences,
) -> Dataset {
  require approved.tables.all(table => table.has_kinds(tolerances.size))
  require is_among(follow, tolerances.size)
  claim keeps_every_rule(approved, tolerances, limits, follow, result)
  claim result.references.size <= max_references
  claim every at, town in result.towns {
    if approved.tables[at].days.keys().is_sorted() { town.has_offsets_by_date() }
  }

  sizes = distance.measure(approved.tables, tolerances, limits, follow)
  chosen = grouping.group(sizes, max_references)
  references = chosen.references.map(town => approved.tables[town])
  towns = parallel.filled_by(approved.tables.size, town => {
    remodel_town(approved.tables[town], tolerances, limits, follow, references, chosen.groups[town])
  })

  Dataset { kinds: approved.kinds, references, towns }
}

fn remodel_town(
  table: Timetable,
  tolerances: [Tolerance],
  limits: [Limit],
  follow: Follow?,
  references: [Timetable],
  reference: Size,
) -> Town {
  require reference < references.size and table.has_kinds(tolerances.size)
  require is_among(follow, tolerances.size)
  claim result.name == table.town and result.reference == reference
  claim keeps_tolerances(table, tolerances, result, references[reference])
  claim keeps_limits(table, limits, result, references[reference])
  claim keeps_gap(table, follow, result, references[reference])
  claim keeps_order(table, result, references[reference])
  claim fills_no_day(table, result, references[reference])
  claim has_exact_exceptions(table, result)
  claim if table.days.keys().is_sorted() { result.has_offsets_by_date() }

  fitting = Fitting {
    table,
    reference: references[reference],
    kind_count: tolerances.size,
    daily: tighten(table, tolerances, limits),
    follow,
  }

  offsets_by_kind = fitting.propose_offsets()
  var adjustments = List<Adjustment>()
  for kind in 0..tolerances.size {
    invariant adjustments.size == kind
    invariant every done in 0..kind {
      fitting.stays_in_windows(done, adjustments[done])
        and fitting.moves_as_agreed(offsets_by_kind, done, adjustments[done])
    }

    adjustments.push(fitting.with_exceptions(offsets_by_kind, kind))
  }

  Town { name: table.town, reference, spans: spans_of(table.days.keys()), adjustments }
}

// One town's table, beside the reference that it's being fitted to. `daily` has the publisher's
// tolerances as the limits tighten them on each of the town's days.
type Fitting {
  table: read Timetable,
  reference: read Timetable,
  kind_count: Size,
  daily: DailyTolerances,
  follow: Follow?,
}
  claim is_among(@follow, @kind_count)
  claim every day, times in @table.days {
    times.size == @kind_count and @daily.get(day) is some(today) and today.size == @kind_count
  }

// Returns each kind's offsets. A follower's are fitted last, to the times that its leader's give.
fn Fitting.propose_offsets(self) -> List<List<Offset>> {
  claim result.size == @kind_count
  claim if @table.days.keys().is_sorted() { result.all(offsets => dataset.are_by_date(offsets)) }

  var offsets_by_kind = List.filled_by(@kind_count, kind => {
    if kind == @follow?.follower { return List<Offset>() }
    fit_offsets(@targets(kind))
  })

  if @follow is some(pair) {
    wanted = @follower_targets(pair, offsets_by_kind[pair.leader])
    offsets_by_kind[pair.follower] = fit_offsets(wanted)
  }

  offsets_by_kind
}

// Returns a target for each day that both tables have.
fn Fitting.targets(self, kind: Size) -> List<Target> {
  claim if @table.days.keys().is_sorted() { fit.are_in_order(result) }

  var targets = List<Target>()
  for day, times in @table.days {
    invariant if @table.days.keys().is_sorted() {
      fit.are_in_order(targets) and every target in targets {
        every later, _ in _rest { target.day < later }
      }
    }

    bases = @reference.days.get(day) else continue
    allowed = window(times, @daily[day], @follow, kind)
    targets.push(Target {
      day,
      low: allowed.earliest - bases[kind],
      exact: times[kind] - bases[kind],
      high: allowed.latest - bases[kind],
    })
  }

  targets
}

// Just one offset suits each day. An exception is the approved time, so it will do only on a day
// when the leader doesn't move.
fn Fitting.follower_targets(self, pair: Follow, leader_offsets: [Offset]) -> List<Target> {
  claim if @table.days.keys().is_sorted() { fit.are_in_order(result) }

  @targets(pair.follower).map(own => {
    shift = @allowed_shift(leader_offsets, own.day, pair.leader) else 0
    exact = own.exact + shift
    Target { day: own.day, low: exact, exact, high: exact, is_required: shift != 0 }
  })
}

// Returns the minutes by which a kind's offsets move its time, or none if they miss its window.
fn Fitting.allowed_shift(self, offsets: [Offset], day: Day, kind: Size) -> Int? {
  proposed = try offset_time(@reference, offsets, day, kind)
  times = @table.days[day]
  allowed = window(times, @daily[day], @follow, kind)
  if allowed.has(proposed) { proposed - times[kind] } else { none }
}

// Returns none as well if the time would move without its partner.
fn Fitting.agreed_shift(self, offsets_by_kind: [List<Offset>], day: Day, kind: Size) -> Int? {
  shift = try @allowed_shift(offsets_by_kind[kind], day, kind)
  other = partner_of(@follow, kind) else return shift
  other_shift = @allowed_shift(offsets_by_kind[other], day, other)
  if shift == 0 or shift == other_shift { shift } else { none }
}

fn Fitting.with_exceptions(self, offsets_by_kind: [List<Offset>], kind: Size) -> Adjustment {
  proved require kind < @kind_count and offsets_by_kind.size == @kind_count
  claim result.offsets == offsets_by_kind[kind]
  claim @stays_in_windows(kind, result)
  claim @moves_as_agreed(offsets_by_kind, kind, result)
  claim every day, minute in result.exceptions {
    @table.days.get(day) is some(times) and times.get(kind) == minute
  }

  var exceptions = Map<Day, Minute>()
  for day, times in @table.days {
    if @agreed_shift(offsets_by_kind, day, kind) is none { exceptions[day] = times[kind] }
  }

  Adjustment { offsets: offsets_by_kind[kind], exceptions }
}

spec fn Fitting.stays_in_windows(self, kind: Size, adjustment: Adjustment) -> Bool {
  kind < @kind_count and every day, times in @table.days {
    adjustment.time_on(@reference, day, kind) is some(shown)
      and window(times, @daily[day], @follow, kind).has(shown)
  }
}

spec fn Fitting.moves_as_agreed(
  self,
  offsets_by_kind: [List<Offset>],
  kind: Size,
  adjustment: Adjustment,
) -> Bool {
  kind < @kind_count and offsets_by_kind.size == @kind_count and every day, times in @table.days {
    adjustment.time_on(@reference, day, kind) is some(shown)
      and shown - times[kind] == (@agreed_shift(offsets_by_kind, day, kind) else 0)
  }
}
