// What the two kinds of input file share: both are CSV with a header, often from a spreadsheet.
import csv
import unicode

// A mistake in an input file.
pub data Mistake { line: Int, message: Text }

// A row's cells, without the spaces around them.
pub data Row { line: Int, cells: List<Text> }

pub fn Row.mistake(self, message: Str) -> Mistake { Mistake { line: @line, message } }

// Every row that this gives has as many cells as the header.
pub type Sheet { pub readonly header: Row, reader: csv.Reader }

pub fn open(text: Str) -> Sheet {
  // A spreadsheet that's set to Indonesian separates cells with semicolons.
  var reader = csv.reader(text, csv.guess_separator(text))
  header = next_row(edit reader) else fail Mistake { line: 1, message: "the file is empty" }
  Sheet { header, reader }
}

pub fn Sheet.next(edit self) -> Row? {
  row = try next_row(edit @reader)
  if row.cells.size != @header.cells.size {
    fail row.mistake("expected {@header.cells.size} cells, but found {row.cells.size}")
  }

  row
}

// Skips the rows of empty cells that spreadsheets leave behind.
fn next_row(edit reader: csv.Reader) -> Row? {
  loop {
    has_row = reader.next() catch e { fail Mistake { line: e.line, message: "{e.kind.message()}" } }
    if not has_row { return none }
    cells = reader.row.map(cell => copy unicode.trim(cell))
    if cells.any(cell => not cell.is_empty()) { return Row { line: reader.line, cells } }
  }
}
