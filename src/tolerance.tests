fn windows(times: Times, minutes: [(Size, Size)], follow: Follow? = none) -> List<(Int, Int)> {
  tolerances = minutes.map(((earlier, later)) => Tolerance { earlier, later })
  List.filled_by(times.size, kind => {
    allowed = window(times, tolerances, follow, kind)
    (Int(allowed.earliest), Int(allowed.latest))
  })
}

test "times that are far apart get their whole tolerance" {
  expect windows([260, 340, 1090], [(0, 2), (3, 0), (0, 0)])
    == [(260, 262), (337, 340), (1090, 1090)]
}

test "close times share the minutes between them" {
  expect windows([100, 105], [(0, 9), (9, 0)]) == [(100, 102), (103, 105)]
  expect windows([100, 105], [(0, 9), (1, 0)]) == [(100, 103), (104, 105)]
  expect windows([100, 105], [(0, 0), (9, 0)]) == [(100, 100), (101, 105)]
}

test "equal times may only move apart" {
  expect windows([100, 100], [(2, 2), (2, 2)]) == [(98, 100), (100, 102)]
}

test "no time crosses midnight" {
  expect windows([1, 1438], [(5, 0), (0, 5)]) == [(0, 1), (1438, 1439)]
}

// Either way round, a pair has the same windows.
fn pair_of(one: Size, other: Size) -> Follow {
  each(Follow { follower: one, leader: other }, Follow { follower: other, leader: one })
}

test "a pair moves only as far as both may" {
  pair = pair_of(0, 1)
  expect windows([260, 270], [(1, 3), (2, 2)], pair) == [(259, 262), (269, 272)]
  expect windows([260, 270], [(1, 0), (0, 1)], pair) == [(260, 260), (270, 270)]
}

test "a pair of neighbors doesn't share the minutes between them" {
  pair = pair_of(0, 1)
  expect windows([100, 101], [(5, 5), (5, 5)], pair) == [(95, 105), (96, 106)]
  expect windows([100, 100], [(5, 5), (5, 5)], pair) == [(95, 105), (95, 105)]
}

test "midnight, or a time that's close to either of a pair, holds both back" {
  expect windows([1, 1437], [(5, 5), (5, 5)], pair_of(0, 1)) == [(0, 3), (1436, 1439)]
  expect windows([100, 103, 107], [(5, 5), (0, 0), (5, 5)], pair_of(0, 2))
    == [(97, 102), (103, 103), (104, 109)]
}

test "a neighbor gets the minutes that a pair can't use" {
  expect windows([90, 100, 105], [(0, 1), (0, 9), (9, 0)], pair_of(0, 1))
    == [(90, 91), (100, 101), (102, 105)]
}
