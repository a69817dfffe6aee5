// Chooses the reference towns, and a reference for every town. This is a local search for the
// smallest dataset, so it finds a good grouping but not always the best.
import ./distance { Sizes }

// `references` are positions of towns, in order. `groups[t]` is a position in `references`.
pub data Grouping { references: List<Size>, groups: List<Size> }

pub type MaxReferences = Int where it >= 1

// Some towns to use as references, and the size of the dataset if they are.
data Choice { references: List<Size>, size: Int }

pub fn group(sizes: Sizes, max_references: MaxReferences) -> Grouping {
  claim result.references.size <= max_references

  if sizes.tables.is_empty() { return Grouping { references: [], groups: [] } }

  references = search(sizes, max_references).references.sorted()
  groups: List<Size> = List.filled_by(sizes.tables.size, town => {
    // A reference town keeps its own table, even if another suits it as well.
    references.find(town)
      else references.find_min_by(reference => sizes.towns[reference][town])
      else panic("there's a reference")
  })

  Grouping { references, groups }
}

// Adds, drops and replaces one reference at a time, until none of those saves anything.
fn search(sizes: Sizes, max_references: MaxReferences) -> Choice {
  claim result.references.size <= max_references

  var best = with_best_addition(sizes, [])
  loop {
    size_before = best.size
    while best.references.size < max_references {
      if not best.improve(with_best_addition(sizes, best.references)) { break }
    }

    for reference in copy best.references {
      others = best.references.filter(other => other != reference)
      if not others.is_empty() { _ = best.improve(choice_of(sizes, others)) }
      if others.size < max_references { _ = best.improve(with_best_addition(sizes, others)) }
    }

    if best.size == size_before { return best }
  }
}

fn Choice.improve(edit self, take other: Choice) -> Bool {
  if other.size >= @size { return false }
  self = other
  true
}

fn choice_of(sizes: Sizes, references: [Size]) -> Choice {
  size = references.sum(reference => sizes.tables[reference]) + town_sizes(sizes, references).sum()
  Choice { references, size }
}

// If the best addition is already a reference, the choice only grows, so `improve` turns it down.
fn with_best_addition(sizes: Sizes, references: [Size]) -> Choice {
  claim result.references.size == references.size + 1

  current = town_sizes(sizes, references)
  totals = List.filled_by(sizes.tables.size, added => {
    var total = sizes.tables[added]
    for town, size in sizes.towns[added] { total += min(size, current[town]) }
    total
  })

  addition = totals.find_min_by(total => total) else panic("there's a town")
  choice_of(sizes, references + [addition])
}

// Returns the size of each town with the reference that suits it best.
fn town_sizes(sizes: Sizes, references: [Size]) -> List<Int> {
  var smallest = List.filled(sizes.tables.size, Int.max_value())
  for reference in references {
    for town, size in sizes.towns[reference] { smallest[town] = min(smallest[town], size) }
  }

  smallest
}
