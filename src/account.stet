// The publisher's account of a dataset, as three CSV files that go town by town, and a fourth that
// goes limit by limit if there are any.
part account_rules

import parallel
import ./changes { Change, are_the_changes, find_changes, largest_shifts }
import ./compliance { Tally, tally }
import ./coverage { Coverage, find_coverage }
import ./dataset { Dataset, Town, offset_time }
import ./limits { Limit }
import ./limits_file
import ./report { Report, has_rows, table_with_bare_stars }
import ./sheet { Cells, cells_of }
import ./timetable { Approved, Day, Timetable, clock_text, date_text }

const changes_header: List<Text> = [
  "town", "date", "time", "approved", "shown", "minutes", "direction",
]

const exceptions_header: List<Text> = ["town", "date", "time", "shown", "reason"]

const towns_header: List<Text> = [
  "town", "reference", "days", "missing_days", "ranges", "exceptions", "changed", "most_earlier",
  "most_later",
]

const compliance_header: List<Text> =
  limits_file.columns + ["covered", "changed", "most_earlier", "most_later"]

// There's a list of changes, and a count of missing days, for each of the dataset's towns, and a
// tally for each limit. `limited` is the tally of all the limits together.
pub type Account {
  dataset: read Dataset,
  changes: List<List<Change>>,
  coverage: Coverage,
  limits: [Limit],
  tallies: List<Tally>,
  limited: Tally,
}
  claim @changes.size == @dataset.towns.size
  claim @coverage.missing_days.size == @dataset.towns.size

pub fn Account.new(approved: Approved, limits: [Limit], dataset: Dataset) -> Account {
  proved require has_same_towns(approved, dataset)
  claim result.is_about(approved, limits, dataset)

  changes = List.filled_by(dataset.towns.size, at => {
    town = dataset.towns[at]
    find_changes(approved.tables[at], town, dataset.references[town.reference])
  })

  tallies = parallel.map(limits, limit => tally([limit], approved.tables, changes))
  limited = tally(limits, approved.tables, changes)
  Account { dataset, changes, coverage: find_coverage(approved.tables), limits, tallies, limited }
}

pub fn Account.has_limits(self) -> Bool { not @limits.is_empty() }

pub fn Account.summary(self) -> Text {
  claim @is_summary(result)

  (first, last) = @coverage.period else panic("every file of tables has a row")
  towns = @dataset.towns
  time_count = towns.sum(town => day_count(town)) * @dataset.kinds.size
  limit_lines = if @has_limits() {
    "\nLimits: {@limits.size}\nLimited times changed: {@limited.changed} of {@limited.covered}"
  } else {
    ""
  }

  """
    Towns: {towns.size}
    Reference tables: {@dataset.references.size}
    Offset ranges: {towns.sum(town => range_count(town))}
    Exceptions: {towns.sum(town => exception_count(town))}
    Times changed: {@changes.sum(list => list.size)} of {time_count}{limit_lines}
    Period: {date_text(first)} to {date_text(last)}
    Missing days: {@coverage.missing_days.sum()}
    Towns with missing days: {@coverage.missing_days.count(days => days != 0)}
    """
}

// Has a row for each time that isn't shown as it was approved.
pub fn Account.changes_csv(self) -> Text {
  claim @is_changes_csv(result)

  var out = Report.new(changes_header)
  for at, town in @dataset.towns {
    invariant out.rows() == @change_rows(at)

    for done, change in @changes[at] {
      invariant out.rows()
        == @change_rows(at) + @changes[at][..done].map(each => @change_row(town, each))

      out.add([
        town.name,
        date_text(change.day),
        @dataset.kinds[change.kind],
        clock_text(change.approved),
        clock_text(change.shown),
        "{change.shift().abs()}",
        if change.shift() < 0 { "earlier" } else { "later" },
      ])
    }
  }

  out.finish()
}

// Has a row for each time that the dataset stores outright.
pub fn Account.exceptions_csv(self) -> Text {
  claim @is_exceptions_csv(result)

  var out = Report.new(exceptions_header)
  for at, town in @dataset.towns {
    invariant out.rows() == @exception_rows(at)

    reference = @dataset.references[town.reference]
    places = exception_places(town)
    for done, (day, kind) in places {
      invariant out.rows()
        == @exception_rows(at) + places[..done].map(place => @exception_row(town, place))

      minute = town.adjustments[kind].exceptions[day]
      out.add([
        town.name,
        date_text(day),
        @dataset.kinds[kind],
        clock_text(minute),
        exception_reason(town, reference, day, kind),
      ])
    }
  }

  out.finish()
}

// Has a row for each town, whether or not it changed.
pub fn Account.towns_csv(self) -> Text {
  claim @is_towns_csv(result)

  var out = Report.new(towns_header)
  for at, town in @dataset.towns {
    invariant out.rows() == @town_rows(at)

    shifts = @changes[at].map(change => change.shift())
    (most_earlier, most_later) = largest_shifts(shifts)
    out.add([
      town.name,
      @dataset.references[town.reference].town,
      "{day_count(town)}",
      "{@coverage.missing_days[at]}",
      "{range_count(town)}",
      "{exception_count(town)}",
      "{shifts.size}",
      "{most_earlier}",
      "{most_later}",
    ])
  }

  out.finish()
}

// Has a row for each limit, in the publisher's order.
pub fn Account.compliance_csv(self) -> Text {
  claim @is_compliance_csv(result)

  var rows: List<List<Text>> = [compliance_header]
  for at, limit in @limits {
    invariant rows.map(row => cells_of(row)) == @compliance_rows(at)

    Tally { covered, changed, most_earlier, most_later } = @tallies[at]
    rows.push([
      if limit.kind is some(kind) { @dataset.kinds[kind] } else { "*" },
      "{limit.most.earlier}",
      "{limit.most.later}",
      limit.town else "*",
      if limit.first is some(day) { date_text(day) } else { "*" },
      if limit.last is some(day) { date_text(day) } else { "*" },
      "{covered}",
      "{changed}",
      "{most_earlier}",
      "{most_later}",
    ])
  }

  table_with_bare_stars(rows)
}

// Returns the day and the kind of each exception, in order.
fn exception_places(town: Town) -> List<(Day, Size)> {
  claim result == ordered_places(town)

  var places = List<(Day, Size)>()
  for kind, adjustment in town.adjustments {
    invariant places == places_in(town, kind)

    places.append(adjustment.exceptions.keys().map(day => (day, kind)))
  }

  places.sorted()
}

fn exception_reason(town: Town, reference: Timetable, day: Day, kind: Size) -> Text {
  if not reference.days.has(day) { return "the reference lacks this day" }

  adjustment = town.adjustments[kind]
  by_offset = offset_time(reference, adjustment.offsets, day, kind)
    else panic("the offsets start on the first day that both tables have")
  shift = by_offset - adjustment.exceptions[day]
  "the offset is {shift.abs()} min too {if shift < 0 { "early" } else { "late" }}"
}

fn day_count(town: Town) -> Int { town.spans.sum(span => span.1 - span.0 + 1) }
fn range_count(town: Town) -> Int { town.adjustments.sum(each => each.offsets.size) }
fn exception_count(town: Town) -> Int { town.adjustments.sum(each => each.exceptions.size) }
