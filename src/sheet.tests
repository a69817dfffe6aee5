// Returns the line and the message of the mistake that `reading` finds, or else "accepted".
pub fn complaint<T>(reading: fn() -> T fails Mistake) -> Text {
  _ = reading() catch e { return "{e.line}: {e.message}" }
  "accepted"
}

fn all_rows(text: Str) -> List<Text> {
  var file = open(text)
  var rows: List<Text> = [file.header.cells.join("/")]
  while file.next() is some(row) { rows.push(row.cells.join("/")) }
  rows
}

// Quotes a cell if it has to, and otherwise puts `padding` around it.
fn written(cell: Str, separator: Str, padding: Str, quotes_all: Bool) -> Text {
  if quotes_all or cell.contains(separator) { "\"{cell}\"" } else { padding + cell + padding }
}

test "a sheet has the same rows however it's separated, padded, quoted or spaced out" {
  separator = each(",", ";", "\t", "|")
  padding = each("", " ", if separator == "\t" { "\u{a0}" } else { "\t" })
  quotes_all = each(false, true)
  (blank, blank_at) = (each("", "  ", separator.repeat(2)), each(0..=2))
  town = each("Solo", "Bandung, Kota", "a, b, c, d; e; f; g| h| i| j")

  var rows: List<List<Text>> = [["town", "date", "subuh (a, b; c)"]]
  for day in 1..=5 { rows.push([town, "2027-01-0{day}", "04:01"]) }

  var lines = rows.map(row => {
    row.map(cell => written(cell, separator, padding, quotes_all)).join(separator)
  })

  lines.insert(blank_at, blank)
  expect all_rows(lines.join("\n")) == rows.map(row => row.join("/"))
}

// Everything that ends a line, according to Unicode.
const line_endings: List<Text> = [
  "\n",
  "\r\n",
  "\r",
  "\u{b}",
  "\u{c}",
  "\u{85}",
  "\u{2028}",
  "\u{2029}",
]

test "whatever ends a line, and wherever quotes are, each line is a row or the sheet is refused" {
  ending = each(line_endings)
  plain = "a,b\nc,d\ne,f"
  for at in 0..=plain.size {
    // The ending is added here, or takes the place of a line feed.
    marked = "{plain[..at]}${plain[at..].trim_prefix("\n")}"
    var texts: List<Text> = [marked]
    for second in 0..=marked.size {
      for first in 0..=second {
        texts.push("{marked[..first]}\"{marked[first..second]}\"{marked[second..]}")
      }
    }

    for text in texts {
      rows = all_rows(text.replace("$", ending)) catch Mistake(_) { continue }
      expect rows.size == text.replace("$", "\n").lines().count(line => line is not "" | `""`)
    }
  }
}

test "a page break or the like that's before or after a row is only padding" {
  padding = each(line_endings.filter(ending => ending != "\r"))
  expect all_rows("a,b{padding}\n{padding}\n{padding}c,d\n") == ["a/b", "c/d"]
}

test "the same break is refused just inside a row's first or last quote" {
  ending = each(line_endings.filter(ending => not ending.has('\n')))
  row = each("\"{ending}c\",d", "c,\"d{ending}\"")
  expect complaint(() => all_rows("a,b\n{row}\n"))
    == "2: a cell has the line break {quoted(ending)} in it"
}
