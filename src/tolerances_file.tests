import ./sheet { complaint }

const kinds: List<Text> = ["subuh", "terbit", "maghrib"]
const header = "time,earlier,later\n"

test "tolerances are matched by name, and a time that isn't listed may not move" {
  expect read(header + "Maghrib,0,2\nterbit,1,0\n", kinds)
    == [Tolerance {}, Tolerance { earlier: 1 }, Tolerance { later: 2 }]
}

test "an unclear tolerance is refused" {
  expect complaint(() => read("time,later,earlier\n", kinds))
    == "1: the header must be time, earlier, later"
  expect complaint(() => read(header + "fajr,0,2", kinds))
    == `2: "fajr" isn't one of the tables' times: subuh, terbit, maghrib`
  expect complaint(() => read(header + "subuh,0,2\nSubuh,0,1", kinds)) == "3: subuh is listed twice"

  bad = each("", "-1", "+1", "1.5", "18446744073709551615")
  expect complaint(() => read(header + "subuh,{bad},2", kinds))
    == "2: \"{bad}\" isn't a number of minutes such as 0 or 2"
}
