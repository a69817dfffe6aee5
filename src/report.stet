// Writes a CSV file, and keeps track of its rows for the proofs.
import csv
import ./sheet { Cells, cells_of }

pub type Report { out: csv.Writer, written: ProofOnly<List<List<Text>>> }
  claim @out.separator_byte() == ',' and @out.escapes_formulas() and @out.is_between_rows()
  claim csv.has_valid_row_sizes(@written)
  claim csv.is_written_table(@out.pending_text(), @written, ',', true)

pub spec fn Report.rows(self) -> List<Cells> { @written.map(row => cells_of(row)) }

pub fn Report.new(header: [Text]) -> Report {
  require header.size > 0
  claim result.rows() == [cells_of(header)]

  var report = Report { out: guarded_writer(), written: proof_only([]) }
  report.add(header)
  report
}

pub fn Report.add(edit self, row: [Text]) {
  require row.size > 0
  claim @rows() == (old self).rows() + [cells_of(row)]

  spec before = @out
  @out.write_row(row)
  proof csv.written_table_grows(
    @out.pending_text(),
    before.pending_text(),
    @written + [row],
    @written.size,
    @out,
  )
  @written = proof_only(@written + [row])
}

pub fn Report.finish(take self) -> Text {
  claim has_rows(result, (old self).rows())

  proof csv.written_table_reads_back(@out.pending_text(), @written, ',', true)
  @out.take_text()
}

// Writes a table that has `*` cells, as compliance.csv does. Its rows have to look like the
// publisher's own rows of limits, but the guarded writer would quote every cell of a row with a
// `*`. No spreadsheet runs a `*`, so a row is guarded only if its other cells need that.
pub fn table_with_bare_stars(rows: [List<Text>]) -> Text {
  require rows.all(row => row.size > 0)
  claim has_rows(result, rows.map(row => cells_of(row)))

  var text = ""
  for at, row in rows {
    invariant csv.is_written_table(text, rows[..at], ',', true)

    var out = if needs_guard(row.filter(cell => cell != "*")) {
      guarded_writer()
    } else {
      bare_writer()
    }

    out.write_row(row)
    spec before = text
    text.add(out.take_text())
    proof csv.written_table_grows(text, before, rows, at, guarded_writer())
  }

  proof csv.written_table_reads_back(text, rows, ',', true)
  text
}

// The library keeps its rule for this private, so the only way to ask is to write the cells.
fn needs_guard(cells: [Text]) -> Bool {
  claim result or cells.all(cell => csv.reads_back_as(cell, cell, true))

  var guarded = guarded_writer(), bare = bare_writer()
  guarded.write_row(cells)
  bare.write_row(cells)
  guarded.take_text() != bare.take_text()
}

fn guarded_writer() -> csv.Writer { csv.Writer.for_people(',', line_ending: :lf) }
fn bare_writer() -> csv.Writer { csv.Writer.for_programs(',', line_ending: :lf) }

// The text is valid CSV with just these rows, once any ' that guards against a formula is removed.
pub spec fn has_rows(text: [u8], rows: [Cells]) -> Bool {
  found = csv.table_of(text, ',')
  csv.is_table(text, ',', Size.largest()) and found.size == rows.size and every at, row in rows {
    found[at].size == row.size and every column, cell in row {
      is_utf8(cell) and csv.reads_back_as(found[at][column], cell, true)
    }
  }
}
