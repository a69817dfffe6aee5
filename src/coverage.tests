fn coverage_of(towns: [List<Day>]) -> Coverage {
  find_coverage(towns.map(days => Timetable {
    town: "Solo",
    days: Map.of(days, day => (day, [0])),
  }))
}

test "a town misses the days before its first, between its own and after its last" {
  expect coverage_of([[3, 4], [5, 1], [1, 2, 3, 4, 5]])
    == Coverage { period: (1, 5), missing_days: [3, 3, 0] }
}

test "a day that no town has is missing from each" {
  expect coverage_of([[-1], [2]]) == Coverage { period: (-1, 2), missing_days: [3, 3] }
}

test "one day is a period, and no days aren't" {
  expect coverage_of([[7], [7]]) == Coverage { period: (7, 7), missing_days: [0, 0] }
  expect coverage_of([]) == Coverage { period: none, missing_days: [] }
}
