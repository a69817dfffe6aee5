fn all_rows(text: Str) -> List<Text> {
  var file = open(text)
  var rows: List<Text> = [file.header.cells.join("/")]
  while file.next() is some(row) { rows.push(row.cells.join("/")) }
  rows
}

// Quotes a cell if it has to, and otherwise puts `padding` around it.
fn written(cell: Str, separator: Str, padding: Str, quotes_all: Bool) -> Text {
  if quotes_all or cell.contains(separator) { "\"{cell}\"" } else { padding + cell + padding }
}

test "a sheet has the same rows however it's separated, padded, quoted or spaced out" {
  separator = each(",", ";", "\t", "|")
  padding = each("", " ", if separator == "\t" { "\u{a0}" } else { "\t" })
  quotes_all = each(false, true)
  (blank, blank_at) = (each("", "  ", separator.repeat(2)), each(0..=2))
  town = each("Solo", "Bandung, Kota", "a, b, c, d; e; f; g| h| i| j")

  var rows: List<List<Text>> = [["town", "date", "subuh (a, b; c)"]]
  for day in 1..=5 { rows.push([town, "2027-01-0{day}", "04:01"]) }

  var lines = rows.map(row => {
    row.map(cell => written(cell, separator, padding, quotes_all)).join(separator)
  })

  lines.insert(blank_at, blank)
  expect all_rows(lines.join("\n")) == rows.map(row => row.join("/"))
}
