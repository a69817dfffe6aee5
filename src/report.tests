fn line_for(name: Str) -> Text {
  table_with_bare_stars([["time", "town", "from"], ["*", name, "*"]]).lines()[1]
}

test "a * has no quotes beside an ordinary name" {
  name = each("*", "Banda Aceh", "Pare-Pare", "Kab. Ma'rang", "Énde")
  expect line_for(name) == "*,{name},*"
  expect line_for("Solo, \"Kota\"") == `*,"Solo, ""Kota""",*`
}

test "a row with a name that could run as a formula keeps its whole guard" {
  expect line_for("=Bau-Bau") == `"*","'=Bau-Bau","*"`
  expect line_for("Bau;=1") == `"*","Bau;'=1","*"`
  expect line_for("Bau;-1") == `"*","Bau;-1","*"`
}

test "any name that's on one line reads back" (name: Text) {
  cell = name.replace("\n", "")
  expect csv.rows(line_for(cell), ',')[0].map(each => csv.unescape_formula(each))
    == ["*", cell, "*"]
}
