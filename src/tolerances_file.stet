// Reads the file of tolerances.
import unicode
import ./sheet { Cells, cells_of, key_of, rows_in }
import ./tolerance { Tolerance }

// Returns a tolerance for each kind. A kind that the file leaves out may not move.
pub fn read(text: Str, kinds: [Text]) -> List<Tolerance> {
  claim if succeeds { are_read_from(result, text, kinds) }

  var file = sheet.open(text)
  if file.header.cells.map(cell => unicode.name_key(cell)) is not ["time", "earlier", "later"] {
    fail file.header.mistake("the header must be time, earlier, later")
  }

  var stated = Map<Text, Tolerance>()
  spec var done = List<Cells>()
  spec header = file.header
  while file.next() is some(row) {
    invariant file.header == header
    invariant rows_in(text) == [cells_of(header.cells)] + done + file.remaining()
    invariant every cells in done {
      any name, tolerance in stated { kinds.has(name) and states(cells, name, tolerance) }
    }

    invariant every name, tolerance in stated {
      any cells in done { states(cells, name, tolerance) }
    }

    name = kinds[row.read_kind(0, kinds)]
    if stated.has(name) { fail row.mistake("{name} is listed twice") }
    stated[name] = Tolerance { earlier: row.read_minutes(1), later: row.read_minutes(2) }
    prove states(cells_of(row.cells), name, stated[name])
    spec done = done + [cells_of(row.cells)]
  }

  kinds.map(name => stated.get(name) else Tolerance {})
}

// Each row below the header gives its own kind's tolerance, and a kind with no row may not move.
pub spec fn are_read_from(tolerances: [Tolerance], text: Str, kinds: [Text]) -> Bool {
  rows = rows_in(text)
  rows.size > 0
    and rows[0].map(cell => key_of(cell)) == ["time", "earlier", "later"]
    and tolerances.size == kinds.size
    and rows[1..].all(row => any at, name in kinds { states(row, name, tolerances[at]) })
    and every at, name in kinds {
      tolerances[at] == Tolerance { earlier: 0, later: 0 }
        or rows[1..].any(row => states(row, name, tolerances[at]))
    }
}

spec fn states(row: Cells, name: Str, tolerance: Tolerance) -> Bool {
  row.size == 3
    and key_of(row[0]) == name
    and value_of_digits(row[1], 10) == tolerance.earlier
    and value_of_digits(row[2], 10) == tolerance.later
}
