// Writes a CSV file, and keeps track of its rows for the proofs.
import csv
import ./sheet { Cells, cells_of }

pub type Report { out: csv.Writer, written: ProofOnly<List<List<Text>>> }
  claim @out.separator_byte() == ',' and @out.escapes_formulas() and @out.is_between_rows()
  claim csv.has_valid_row_sizes(@written)
  claim csv.is_written_table(@out.pending_text(), @written, ',', true)

pub spec fn Report.rows(self) -> List<Cells> { @written.map(row => cells_of(row)) }

pub fn Report.new(header: [Text]) -> Report {
  require header.size > 0
  claim result.rows() == [cells_of(header)]

  var report = Report { out: csv.Writer.for_people(',', line_ending: :lf), written: proof_only([]) }
  report.add(header)
  report
}

pub fn Report.add(edit self, row: [Text]) {
  require row.size > 0
  claim @rows() == (old self).rows() + [cells_of(row)]

  spec before = @out
  @out.write_row(row)
  proof csv.written_table_grows(
    @out.pending_text(),
    before.pending_text(),
    @written + [row],
    @written.size,
    @out,
  )
  @written = proof_only(@written + [row])
}

pub fn Report.finish(take self) -> Text {
  claim has_rows(result, (old self).rows())

  proof csv.written_table_reads_back(@out.pending_text(), @written, ',', true)
  @out.take_text()
}

// The writer quotes every cell of a row that has a `*`. This takes those quotes off again, unless
// another cell needs them to guard it.
pub fn Report.finish_with_bare_stars(take self) -> Text {
  claim has_rows(result, (old self).rows())

  guarded = @finish()
  rows = read_back(guarded)
  var bare = ""
  for at, line in guarded.lines() {
    if needs_guard(rows[at].filter(cell => cell != "*")) {
      bare.add("{line}\n")
    } else {
      csv.add_exact_row(edit bare, rows[at], ',', :lf)
    }
  }

  if read_back(bare) != rows { panic("only quotes were taken off") }
  bare
}

fn needs_guard(cells: [Text]) -> Bool {
  var guarded = csv.Writer.for_people(','), exact = csv.Writer.for_programs(',')
  guarded.write_row(cells)
  exact.write_row(cells)
  guarded.take_text() != exact.take_text()
}

fn read_back(text: Str) -> List<List<Text>> {
  require not text.starts_with("\u{feff}")  // The reader would skip it.
  claim csv.is_table(text, ',', Size.largest())
  claim result.map(row => cells_of(row)) == csv.table_of(text, ',')

  csv.rows(text, ',') catch _ { panic("a report is valid CSV") }
}

// The text is valid CSV with just these rows, once any ' that guards against a formula is removed.
pub spec fn has_rows(text: [u8], rows: [Cells]) -> Bool {
  found = csv.table_of(text, ',')
  csv.is_table(text, ',', Size.largest()) and found.size == rows.size and every at, row in rows {
    found[at].size == row.size and every column, cell in row {
      is_utf8(cell) and csv.reads_back_as(found[at][column], cell, true)
    }
  }
}
