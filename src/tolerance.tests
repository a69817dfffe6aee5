const kinds: List<Text> = ["subuh", "terbit", "maghrib"]
const header = "time,earlier,later\n"

fn windows(times: Times, minutes: [(Size, Size)]) -> List<(Int, Int)> {
  tolerances = minutes.map(((earlier, later)) => Tolerance { earlier, later })
  List.filled_by(times.size, kind => {
    allowed = window(times, tolerances, kind)
    (Int(allowed.earliest), Int(allowed.latest))
  })
}

fn complaint(text: Str) -> Text {
  _ = read(text, kinds) catch e { return "{e.line}: {e.message}" }
  "accepted"
}

test "times that are far apart get their whole tolerance" {
  expect windows([260, 340, 1090], [(0, 2), (3, 0), (0, 0)])
    == [(260, 262), (337, 340), (1090, 1090)]
}

test "close times share the minutes between them" {
  expect windows([100, 105], [(0, 9), (9, 0)]) == [(100, 102), (103, 105)]
  expect windows([100, 105], [(0, 9), (1, 0)]) == [(100, 103), (104, 105)]
  expect windows([100, 105], [(0, 0), (9, 0)]) == [(100, 100), (101, 105)]
}

test "equal times may only move apart" {
  expect windows([100, 100], [(2, 2), (2, 2)]) == [(98, 100), (100, 102)]
}

test "no time crosses midnight" {
  expect windows([1, 1438], [(5, 0), (0, 5)]) == [(0, 1), (1438, 1439)]
}

test "tolerances are matched by name, and a time that isn't listed may not move" {
  expect read(header + "Maghrib,0,2\nterbit,1,0\n", kinds)
    == [Tolerance {}, Tolerance { earlier: 1 }, Tolerance { later: 2 }]
}

test "an unclear tolerance is refused" {
  expect complaint("time,later,earlier\n") == "1: the header must be time, earlier, later"
  expect complaint(header + "fajr,0,2")
    == `2: "fajr" isn't one of the tables' times: subuh, terbit, maghrib`
  expect complaint(header + "subuh,0,2\nSubuh,0,1") == "3: subuh is listed twice"

  bad = each("", "-1", "+1", "1.5", "18446744073709551615")
  expect complaint(header + "subuh,{bad},2")
    == "2: \"{bad}\" isn't a number of minutes such as 0 or 2"
}
