// What the account's files have to say. Only the claims use these.
part of account

// Each town is paired with the changes from its own approved table, by its own reference.
pub spec fn Account.is_about(self, approved: Approved, dataset: Dataset) -> Bool {
  identical(@dataset, dataset)
    and has_same_towns(approved, dataset)
    and @changes.size == dataset.towns.size
    and every at, town in dataset.towns {
      dataset.references.get(town.reference) is some(reference)
        and are_the_changes(@changes[at], approved.tables[at], town, reference)
    }
}

spec fn has_same_towns(approved: Approved, dataset: Dataset) -> Bool {
  dataset.towns.size == approved.tables.size
    and every at, town in dataset.towns { town.name == approved.tables[at].town }
}

// Below its header, the file has a row for each change of each town, and no other row.
pub spec fn Account.is_changes_csv(self, text: [u8]) -> Bool {
  has_rows(text, @change_rows(@dataset.towns.size))
}

// Returns the header and the rows of the first `count` towns.
spec fn Account.change_rows(self, count: Int) -> List<Cells> {
  (some(town), some(changes)) =
    (@dataset.towns.get(count - 1), @changes.get(count - 1)) else return [cells_of(changes_header)]
  @change_rows(count - 1) + changes.map(change => @change_row(town, change))
}

spec fn Account.change_row(self, town: Town, change: Change) -> Cells {
  [
    town.name,
    date_text(change.day),
    @dataset.kinds.get(change.kind) else "",
    clock_text(change.approved),
    clock_text(change.shown),
    signed_decimal(max(change.approved - change.shown, change.shown - change.approved)),
    if change.shown < change.approved { "earlier" } else { "later" },
  ]
}
