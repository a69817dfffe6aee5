import ./sheet { Mistake, complaint }

const header = "town,date,subuh,isya\n"

fn read_files(files: [Text]) -> Approved {
  var collector = Collector.new()
  for file in files { collector.add_file(file) }
  collector.finish()
}

test "rows from several files are sorted by town and date" {
  approved = read_files([
    header + "Solo,2027-01-03,04:02,19:11\nBogor,2027-01-01,04:18,19:28\n",
    header + "Solo,2027-01-01,04:01,19:10\n",
  ])
  expect approved.kinds == ["subuh", "isya"]
  expect approved.tables.map(table => table.town) == ["Bogor", "Solo"]
  expect approved.tables[1].days.keys() == [20_819, 20_821]
  expect approved.tables[1].days.values() == [[241, 1150], [242, 1151]]
}

test "a spreadsheet's export reads like a plain file" {
  exported = "\u{feff}Town;Date;Subuh;Isya\r\n Solo ;2027-01-01; 4:01;19:10\r\n;;;\r\n"
  expect read_files([exported]) == read_files([header + "Solo,2027-01-01,04:01,19:10"])
}

test "cells may be separated by tabs or bars" {
  plain = header + "Solo,2027-01-01,04:01,19:10"
  expect read_files([plain.replace(",", each("\t", "|"))]) == read_files([plain])
}

test "a blank line or a tab after each comma doesn't hide the separator" {
  rows = [1, 2, 3, 4].map(day => "Bandung, Kota|2027-01-0{day}|04:01|19:10\n")
  text = each(
    "town|date|subuh|isya\n" + rows[0] + " \n" + rows[1..].join(""),
    " \ntown|date|subuh|isya\n" + rows.join(""),
    "town,\tdate,\tsubuh\nSolo,\t2027-01-01,\t04:01\n",
  )

  expect complaint(() => read_files([text])) == "accepted"
}

test "towns are sorted by their bytes" {
  rows = ["bogor", "Solo", "Ébano", "Bandung"].map(town => "{town},2027-01-01,04:01,19:10\n")
  expect read_files([header + rows.join("")]).tables.map(table => table.town)
    == ["Bandung", "Solo", "bogor", "Ébano"]
}

test "spaces around a name aren't another spelling of it" {
  expect complaint(() => read_files([
    header + "Solo,2027-01-01,04:01,19:10\n\u{a0}Solo ,2027-01-02,04:01,19:10",
  ])) == "accepted"
}

test "the names of times may differ only in a space or a hyphen" {
  expect read_files(["town,date,a b,a-b,ab\nSolo,2027-01-01,04:01,05:01,06:01"]).kinds
    == ["a b", "a-b", "ab"]
}

test "two times may be the same minute" {
  expect complaint(() => read_files([header + "Solo,2027-01-01,04:01,04:01"])) == "accepted"
}

test "a bad header is refused" {
  wrong = "1: the header must be town, date and then the name of each time"
  expect complaint(() => read_files([""])) == "1: the file is empty"
  expect complaint(() => read_files([header])) == "1: there are no rows below the header"
  expect complaint(() => read_files(["town,date\n"])) == wrong
  expect complaint(() => read_files(["date,town,subuh\n"])) == wrong
  expect complaint(() => read_files(["town,date,subuh,\n"])) == "1: a column has no name"
  expect complaint(() => read_files(["town,date,subuh,Subuh\n"]))
    == "1: two columns are named subuh"
  expect complaint(() => read_files([
    header + "Solo,2027-01-01,04:01,19:10",
    "town,date,isya,subuh\n",
  ])) == "1: the times must be those of the first file: subuh, isya"
}

table BadRow   | row: Str                          | message: Str {
  short        | "Solo,2027-01-02,04:01"           | "expected 4 cells, but found 3"
  open_quote   | "\"Solo,2027-01-02,04:01"         | "a quote isn't closed"
  no_town      | ",2027-01-02,04:01,19:10"         | "the town is blank"
  unseen_town  | "\u{200b},2027-01-02,04:01,19:10" | `the town "<U+200B>" has no letter or digit`
  no_such_date | "Solo,2027-02-29,04:01,19:10"     | `"2027-02-29" isn't a date such as 2027-01-31`
  blank_time   | "Solo,2027-01-02,04:01,"          | `isya is "", which isn't a time such as 04:31`
  out_of_order | "Solo,2027-01-02,19:10,04:01"     | "isya is earlier than subuh"
  repeated     | "Solo,2027-01-01,04:01,19:10"     | "Solo already has a row for 2027-01-01"
  respelled    | "SOLO,2027-01-02,04:01,19:10"     | `"SOLO" was spelled "Solo" earlier`
}

test "a bad row is refused, with its line" {
  bad = each(BadRow.all)
  expect complaint(() => read_files([header + "Solo,2027-01-01,04:01,19:10\n" + bad.row]))
    == "3: {bad.message}"
}

test "ditto marks don't join two rows into one" {
  rows = ["Solo,2027-01-01,04:01,19:10", `",2027-01-02,04:01,19:10`, `",2027-01-03,04:02,19:11`]
  expect complaint(() => read_files([header + rows.join("\n")]))
    == "3: a quote isn't closed on this line"
}

test "wherever two quotes are typed, every line is read as a day or the file is refused" {
  plain = header + "A,2027-01-01,4:01,9:10\nA,2027-01-02,4:01,9:10\nB,2027-01-01,4:02,9:11\n"
  for second in 0..=plain.size {
    for first in 0..=second {
      quoted = "{plain[..first]}\"{plain[first..second]}\"{plain[second..]}"
      approved = read_files([quoted]) catch Mistake(_) { continue }
      expect approved.tables.sum(table => table.days.size) == 3
    }
  }
}

test "a damaged file is read or refused, with no panic" (position: u8, new_byte: u8?) {
  var bytes = concat([header, "\"Solo\",2027-01-01,04:01,19:10\nSolo,2027-01-02,04:01,19:10\n"])
  at = Int(position) % bytes.size
  if new_byte is some(byte) { bytes[at] = byte } else { bytes.truncate(at) }
  approved = read_files([bytes.utf8_lossy()]) catch Mistake(_) { return }
  for table in approved.tables {
    expect table.days.all((_, times) => times.size == approved.kinds.size)
  }
}

// Returns true if a table is accepted that gives each of these names a day of its own.
fn accepts_towns(names: [Text]) -> Bool {
  var text: Text = header
  for at, name in names {
    text.add("\"{name.replace("\"", "\"\"")}\",2027-01-0{at + 1},04:01,19:10\n")
  }

  approved = read_files([text]) catch Mistake(_) { return false }
  expect approved.tables.map(table => table.town) == names.sorted()
  true
}

// Returns every character of a Unicode general category, such as L for letters.
fn characters_in(category: Str) -> List<Char> {
  var found = List<Char>()
  for ends in (unicode.category_ranges(category) else panic("no such category")).chunks(2) {
    for code in ends[0]..=ends[1] { found.push(Char.of(u32(code)) else panic("a surrogate")) }
  }

  found
}

test "no space, punctuation, symbol or invisible character makes a town, or tells two apart" {
  invisible = (characters_in("L") + characters_in("M")).filter(c => unicode.is_default_ignorable(c))
  others = ["Z", "P", "S", "Cc", "Cf"].flat_map(category => characters_in(category))
  expect (others + invisible).filter(c => accepts_towns(["{c}"])) == []
  expect (others + invisible).filter(c => accepts_towns(["Solo", "So{c}lo"])) == []
}

test "every letter and number makes a town, and tells two apart" {
  visible = characters_in(each("L", "N")).filter(c => not unicode.is_default_ignorable(c))
  expect visible.filter(c => not accepts_towns(["Solo", "So{c}lo", "{c}"])) == []
}

// Each way to type one letter, in either case.
const spellings: List<List<Text>> = [
  ["e", "E"],
  ["é", "É", "e\u{301}", "E\u{301}", "e\u{200d}\u{301}"],
  ["ệ", "Ệ", "e\u{323}\u{302}", "E\u{302}\u{323}", "ê\u{34f}\u{323}"],
  ["σ", "ς", "Σ"],
  ["2"],
]

const fillers: List<Text> = [
  "",
  " ",
  "  ",
  "\u{a0}",
  "\u{200b}",
  "\u{3164}",
  "\u{fe0f}",
  "-",
  "’",
  "\"",
  "≠",
  "=\u{338}",
]

// How a letter is typed, and what's put before it.
data Style { spelling: u8, filler: u8 }

fn typed(letters: [u8; 2], styles: [Style; 2]) -> Text {
  var name = "K"
  for at, style in styles {
    choices = spellings[Int(letters[at]) % spellings.size]
    name.add(fillers[Int(style.filler) % fillers.size])
    name.add(choices[Int(style.spelling) % choices.size])
  }

  name
}

test "two names are two towns just if their letters, accents or digits differ" (
  letters: [u8; 2],
  other_letters: [u8; 2],
  styles: [Style; 2],
  other_styles: [Style; 2],
) {
  (name, respelled) = (typed(letters, styles), typed(letters, other_styles))
  if respelled != name { expect not accepts_towns([name, respelled]) }

  differs = [0, 1].any(at => (Int(letters[at]) - other_letters[at]) % spellings.size != 0)
  expect not differs or accepts_towns([name, typed(other_letters, other_styles)])
}
