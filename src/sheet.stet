// What the input files share: all are CSV with a header, often from a spreadsheet.
import csv
import unicode
import ./names { find_kind, quoted, unknown_kind }

// A mistake in an input file.
pub data Mistake { line: Int, message: Text }

// A row's cells, without the spaces around them.
pub data Row { line: Int, cells: List<Text> }

pub fn Row.mistake(self, message: Str) -> Mistake { Mistake { line: @line, message } }

// Returns the position of the kind of time that's named in a cell.
pub fn Row.read_kind(self, column: Size, kinds: [Text]) -> Size {
  cell = @cells[column]
  find_kind(cell, kinds) else fail @mistake(unknown_kind("\"{cell}\"", kinds))
}

pub fn Row.read_minutes(self, column: Size) -> Size {
  cell = @cells[column]
  if cell.parse_digits(10) is some(number) and Size.of(number) is some(minutes) { return minutes }
  fail @mistake("\"{cell}\" isn't a number of minutes such as 0 or 2")
}

// Every row that this gives has as many cells as the header. `lines` is for `check_one_line`.
pub type Sheet { pub readonly header: Row, reader: csv.Reader, lines: List<Str> }
  claim not @reader.is_exact()

pub fn open(text: Str) -> Sheet {
  claim if succeeds {
    rows_in(text) == [cells_of(result.header.cells)] + result.remaining()
  }

  var reader = csv.reader(text, separator_of(text))
  lines = text.trim_prefix("\u{feff}").lines()
  header = next_row(edit reader, lines) else fail Mistake { line: 1, message: "the file is empty" }
  Sheet { header, reader, lines }
}

const letters = ascii_set_where(c => c is 'a'..='z' | 'A'..='Z')
const separators = ascii_set(",;|\t")

// Returns the separator that's between the header's first two names. A spreadsheet that's set to
// Indonesian uses semicolons. A tab that's beside another separator is only padding.
fn separator_of(text: [u8]) -> csv.Separator {
  header = text[(text.find_in(letters) else return ',')..]
  rest = header[(header.find_in(separators) else return ',')..]
  gap = rest[..(rest.find_in(letters) else rest.size)]
  if gap.has(',') { ',' } else if gap.has(';') { ';' } else if gap.has('|') { '|' } else { '\t' }
}

pub fn Sheet.next(edit self) -> Row? {
  claim @header == old @header
  claim if succeeds { is_next(result, (old self).remaining(), @remaining()) }
  claim if succeeds and result is some(row) { row.cells.size == @header.cells.size }

  row = try next_row(edit @reader, @lines)
  if row.cells.size != @header.cells.size {
    fail row.mistake("expected {@header.cells.size} cells, but found {row.cells.size}")
  }

  row
}

// Skips the rows of empty cells that spreadsheets leave behind.
fn next_row(edit reader: csv.Reader, lines: [Str]) -> Row? {
  proved require not reader.is_exact()
  claim not reader.is_exact()
  claim if succeeds { is_next(result, rows_left(old reader), rows_left(reader)) }

  loop {
    invariant not reader.is_exact() and rows_left(reader) == rows_left(old reader)

    spec before = csv.table_of(reader.remaining(), reader.separator_byte())
    has_row = reader.next() catch e { fail Mistake { line: e.line, message: "{e.kind.message()}" } }
    if not has_row { return none }
    check_one_line(lines[reader.line - 1], reader.line)

    cells = reader.row.map(cell => copy unicode.trim(cell))
    spec after = csv.table_of(reader.remaining(), reader.separator_byte())
    prove before == [before[0]] + after
    prove cells_of(reader.row) == before[0]
    prove cells_of(cells) == before[0].map(cell => trimmed(cell))
    proof tidied_by_row(before[0], after)
    if cells.any(cell => not cell.is_empty()) { return Row { line: reader.line, cells } }
  }
}

// A row has to be one line, or two days could be read as one, and a town would lose a day without
// a word. This takes the line that a valid CSV row starts on, as it is in the file.
//
// The row's cells won't do. A break before or after a whole row is only padding, but one just
// inside its first or last quote is refused, and both give the same cells.
fn check_one_line(text: Str, line: Int) {
  // CSV lets a cell span lines, so two stray quotes would swallow the rows between them.
  if text.count("\"") % 2 == 1 {
    fail Mistake { line, message: "a quote isn't closed on this line" }
  }

  // Only LF and CR LF end a row, so any other break would join the text on its two sides.
  if unicode.trim(text).chars.first_where(c => is_other_break(c)) is some(found) {
    fail Mistake { line, message: "a cell has the line break {quoted("{found}")} in it" }
  }
}

fn is_other_break(c: Char) -> Bool {
  c is '\r' | '\u{b}' | '\u{c}' | '\u{85}' | '\u{2028}' | '\u{2029}'
}

// A row's cells, as a proof sees them.
pub type Cells = List<List<u8>>

pub spec fn cells_of(row: [Text]) -> Cells { row.map(cell => cell.bytes) }

// Returns a file's rows, header first, without the spaces around cells or the rows of empty cells.
pub spec fn rows_in(text: Str) -> List<Cells> {
  tidied(csv.table_of(csv.without_bom(text, true), separator_of(text)))
}

// Returns a name as it's compared, whatever its case.
pub spec fn key_of(cell: [u8]) -> List<u8> {
  if cell.size <= Size.max_items() and is_utf8(cell) { unicode.name_key(cell) } else { cell }
}

// Returns the rows that `next` has yet to give.
pub spec fn Sheet.remaining(self) -> List<Cells> { rows_left(@reader) }

spec fn rows_left(reader: csv.Reader) -> List<Cells> {
  tidied(csv.table_of(reader.remaining(), reader.separator_byte()))
}

spec fn is_next(row: Row?, before: [Cells], after: [Cells]) -> Bool {
  if row is some(next) { before == [cells_of(next.cells)] + after } else { before.size == 0 }
}

spec fn tidied(rows: [Cells]) -> List<Cells> {
  rows.map(row => row.map(cell => trimmed(cell))).filter(row => row.any(cell => cell.size > 0))
}

spec fn trimmed(cell: [u8]) -> List<u8> {
  if cell.size <= Size.max_items() and is_utf8(cell) { unicode.trim(cell) } else { cell }
}

proof fn tidied_by_row(first: Cells, rest: [Cells]) {
  spec row = first.map(cell => trimmed(cell))
  claim tidied([first] + rest)
    == if row.any(cell => cell.size > 0) { [row] + tidied(rest) } else { tidied(rest) }
}
