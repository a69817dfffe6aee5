import ./timetable { Times, table_of }

fn entries(town: [Times?], tolerance: Tolerance) -> Int {
  reference = table_of("Bogor", [[300], [301], [303], none, [306], [307]])
  measure([reference, table_of("Solo", town)], [tolerance], [], none).towns[0][1] / entry_size
}

test "a town that moves with its reference needs one entry, however far away it is" {
  expect entries([[400], [401], [403], none, [406], [407]], Tolerance {}) == 1
  expect entries([none, none, [203], none, none, [207]], Tolerance {}) == 1
}

test "an odd minute needs an entry, unless the tolerance covers it" {
  town: List<Times?> = [[400], [402], [403], none, [406], [407]]
  expect entries(town, Tolerance {}) == 2
  expect entries(town, Tolerance { later: 1 }) == 1
}

test "each day that the reference lacks needs an entry" {
  expect entries([[400], [401], [403], [404], [406], [407], [408]], Tolerance {}) == 3
}

test "a table's size is its days and its times" {
  expect measure([table_of("Solo", [[300], none, [303]])], [Tolerance {}], [], none).tables == [4]
}

test "a follower counts as its leader does, and once more for each change of their gap" {
  steady = table_of("Bogor", List.filled_by(4, _ => [300, 310]))
  var odd = steady
  odd.days[1] = [299, 310]
  tolerances = [Tolerance { earlier: 1, later: 1 }; 2]
  expect measure([steady, odd], tolerances, [], none).towns[0] == [4, 4]
  expect measure([steady, odd], tolerances, [], Follow { follower: 0, leader: 1 }).towns[0]
    == [4, 8]
}
