// Towns along a line, whose offsets take more room the further they are from their reference.
fn towns_at(places: [Int], table_size: Int) -> Sizes {
  Sizes {
    tables: places.map(_ => table_size),
    towns: places.map(reference => places.map(town => 2 + (town - reference).abs())),
  }
}

test "each cluster gets its middle town as a reference" {
  expect group(towns_at([0, 1, 2, 100, 101, 102], 50), 9)
    == Grouping { references: [1, 4], groups: [0, 0, 0, 1, 1, 1] }
}

test "a reference is added only if it pays for its table, and there's room for it" {
  expect group(towns_at([0, 1, 2, 3, 40], 50), 9).references == [2]
  expect group(towns_at([0, 1, 2, 3, 400], 50), 9).references.size == 2
  expect group(towns_at([0, 1, 2, 3, 400], 50), 1).references == [2]
}

test "an early reference is dropped once later ones do its work" {
  expect group(towns_at([0, 0, 0, 40, 100, 100, 100], 50), 9).references == [0, 4]
}

type FewReferences = Int where 1 <= it <= 4

test "every town gets its best reference, and no one change would save room" (
  places: [u8; 7],
  table_size: u8,
  max_references: FewReferences,
) {
  sizes = towns_at(places.map(place => Int(place)), Int(table_size) + 1)
  Grouping { references, groups } = group(sizes, max_references)
  expect 1 <= references.size <= max_references
  for position, reference in references { expect groups[reference] == position }

  var size = references.sum(reference => sizes.tables[reference])
  for town, position in groups { size += sizes.towns[references[position]][town] }
  expect size == plain_size(sizes, references)

  // Position 7 is no town, so this also tries adding alone and dropping alone.
  for dropped in 0..=7 {
    for added in 0..=7 {
      var others = references.filter(reference => reference != dropped)
      if added < 7 { others.push(added) }
      if 1 <= others.size <= max_references { expect size <= plain_size(sizes, others) }
    }
  }
}

fn plain_size(sizes: Sizes, references: [Size]) -> Int {
  var size = references.sum(reference => sizes.tables[reference])
  for town in 0..sizes.tables.size {
    size += references.map(reference => sizes.towns[reference][town]).min() else panic("empty")
  }

  size
}
