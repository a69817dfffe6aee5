// What the account's files and its summary have to say. Only the claims use these.
part of account

// Each town is paired with the changes from its own approved table, by its own reference, and
// with the days that its table lacks. Each limit is paired with the tally of the times that it
// covers.
pub spec fn Account.is_about(self, approved: Approved, limits: [Limit], dataset: Dataset) -> Bool {
  identical(@dataset, dataset)
    and has_same_towns(approved, dataset)
    and @coverage.is_true_of(approved.tables)
    and @changes.size == dataset.towns.size
    and every at, town in dataset.towns {
      dataset.references.get(town.reference) is some(reference)
        and are_the_changes(@changes[at], approved.tables[at], town, reference)
    }
    and @limits == limits
    and @tallies.size == limits.size
    and every at, limit in limits { @tallies[at].is_true_of([limit], approved.tables, @changes) }
    and @limited.is_true_of(limits, approved.tables, @changes)
}

spec fn has_same_towns(approved: Approved, dataset: Dataset) -> Bool {
  dataset.towns.size == approved.tables.size
    and every at, town in dataset.towns { town.name == approved.tables[at].town }
}

// The text ends with the number of limits and their times, if there are limits, and then the period
// and the counts of missing days. The lines above are only tested.
pub spec fn Account.is_summary(self, text: [u8]) -> Bool {
  (first, last) = @coverage.period else return false
  limit_lines: List<u8> = if @limits.size == 0 {
    ""
  } else {
    "\nLimits: "
      + signed_decimal(@limits.size)
      + "\nLimited times changed: "
      + signed_decimal(@limited.changed)
      + " of "
      + signed_decimal(@limited.covered)
  }

  ending: List<u8> = limit_lines
    + "\nPeriod: "
    + date_text(first)
    + " to "
    + date_text(last)
    + "\nMissing days: "
    + signed_decimal(@coverage.missing_days.sum())
    + "\nTowns with missing days: "
    + signed_decimal(@coverage.missing_days.count(days => days != 0))
  appears_at(text, ending, text.size - ending.size)
}

// Below its header, the file has a row for each change of each town, and no other row.
pub spec fn Account.is_changes_csv(self, text: [u8]) -> Bool {
  has_rows(text, @change_rows(@dataset.towns.size))
}

// Returns the header and the rows of the first `count` towns.
spec fn Account.change_rows(self, count: Int) -> List<Cells> {
  (some(town), some(changes)) =
    (@dataset.towns.get(count - 1), @changes.get(count - 1)) else return [cells_of(changes_header)]
  @change_rows(count - 1) + changes.map(change => @change_row(town, change))
}

spec fn Account.change_row(self, town: Town, change: Change) -> Cells {
  [
    town.name,
    date_text(change.day),
    @dataset.kinds.get(change.kind) else "",
    clock_text(change.approved),
    clock_text(change.shown),
    signed_decimal(max(change.approved - change.shown, change.shown - change.approved)),
    if change.shown < change.approved { "earlier" } else { "later" },
  ]
}

// Below its header, the file has a row for each exception, by town, date and kind, and no other
// row.
pub spec fn Account.is_exceptions_csv(self, text: [u8]) -> Bool {
  has_rows(text, @exception_rows(@dataset.towns.size))
}

spec fn Account.exception_rows(self, count: Int) -> List<Cells> {
  town = @dataset.towns.get(count - 1) else return [cells_of(exceptions_header)]
  @exception_rows(count - 1) + ordered_places(town).map(place => @exception_row(town, place))
}

spec fn ordered_places(town: Town) -> List<(Day, Size)> {
  places = places_in(town, town.adjustments.size)
  if places.size > Size.max_items() { return [] }  // No real list is this long.
  places.sorted()
}

// Returns the day and the kind of each exception in the first `count` kinds.
spec fn places_in(town: Town, count: Int) -> List<(Day, Size)> {
  adjustment = town.adjustments.get(count - 1) else return []
  places_in(town, count - 1) + adjustment.exceptions.keys().map(day => (day, count - 1))
}

spec fn Account.exception_row(self, town: Town, place: (Day, Size)) -> Cells {
  (day, kind) = place
  adjustment = town.adjustments.get(kind) else return []
  minute = adjustment.exceptions.get(day) else return []
  reference = @dataset.references.get(town.reference) else return []
  reason: List<u8> = match offset_time(reference, adjustment.offsets, day, kind) {
    none if reference.days.has(day) => return []  // No reason is true, so no row is right.
    none => "the reference lacks this day"
    some(missed) if missed < minute =>
      "the offset is " + signed_decimal(minute - missed) + " min too early"
    some(missed) => "the offset is " + signed_decimal(missed - minute) + " min too late"
  }

  [town.name, date_text(day), @dataset.kinds.get(kind) else "", clock_text(minute), reason]
}

// Below its header, the file has a row for each town, with its own reference and its own totals.
pub spec fn Account.is_towns_csv(self, text: [u8]) -> Bool {
  has_rows(text, @town_rows(@dataset.towns.size))
}

spec fn Account.town_rows(self, count: Int) -> List<Cells> {
  (some(town), some(changes)) =
    (@dataset.towns.get(count - 1), @changes.get(count - 1)) else return [cells_of(towns_header)]
  missing_days = @coverage.missing_days.get(count - 1) else return []
  @town_rows(count - 1) + [@town_row(town, changes, missing_days)]
}

spec fn Account.town_row(self, town: Town, changes: [Change], missing_days: Int) -> Cells {
  reference = @dataset.references.get(town.reference) else return []
  days = town.spans.sum(span => span.1 - span.0 + 1)
  shifts = changes.map(change => change.shown - change.approved)
  [
    town.name,
    reference.town,
    signed_decimal(days),
    signed_decimal(missing_days),
    signed_decimal(town.adjustments.sum(adjustment => adjustment.offsets.size)),
    signed_decimal(town.adjustments.sum(adjustment => adjustment.exceptions.size)),
    signed_decimal(changes.size),
    signed_decimal(max(-(shifts.min() else 0), 0)),
    signed_decimal(max(shifts.max() else 0, 0)),
  ]
}

// Below its header, the file has a row for each limit, in order, with its own tally.
pub spec fn Account.is_compliance_csv(self, text: [u8]) -> Bool {
  has_rows(text, @compliance_rows(@limits.size))
}

spec fn Account.compliance_rows(self, count: Int) -> List<Cells> {
  (some(limit), some(counts)) =
    (@limits.get(count - 1), @tallies.get(count - 1)) else return [cells_of(compliance_header)]
  @compliance_rows(count - 1) + [@compliance_row(limit, counts)]
}

spec fn Account.compliance_row(self, limit: Limit, counts: Tally) -> Cells {
  [
    if limit.kind is some(kind) { @dataset.kinds.get(kind) else "" } else { "*" },
    signed_decimal(limit.most.earlier),
    signed_decimal(limit.most.later),
    limit.town else "*",
    if limit.first is some(day) { date_text(day) } else { "*" },
    if limit.last is some(day) { date_text(day) } else { "*" },
    signed_decimal(counts.covered),
    signed_decimal(counts.changed),
    signed_decimal(counts.most_earlier),
    signed_decimal(counts.most_later),
  ]
}
