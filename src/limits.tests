import ./timetable { table_of }
import ./worlds { World, covers }

// Returns how far Solo's one time may move on each of days 1 to 4.
fn allowed(tolerance: Tolerance, limits: [Limit]) -> List<(Size, Size)> {
  table = table_of("Solo", [none, [300], [300], [300], [300]])
  tighten(table, [tolerance], limits).map((_, today) => (today[0].earlier, today[0].later))
}

test "a limit covers both of its dates, in its own town" {
  exact = Limit { most: Tolerance {}, first: 2, last: 3 }
  loose = Tolerance { earlier: 1, later: 2 }
  expect allowed(loose, [exact]) == [(1, 2), (0, 0), (0, 0), (1, 2)]
  expect allowed(loose, [Limit { ..exact, town: "Bogor" }]) == [(1, 2), (1, 2), (1, 2), (1, 2)]
}

test "each direction is tightened by itself, and none is opened" {
  limits = [
    Limit { most: Tolerance { earlier: 1, later: 9 }, last: 2 },
    Limit { most: Tolerance { earlier: 9, later: 1 }, first: 2, last: 3 },
  ]

  expect allowed(Tolerance { earlier: 3, later: 3 }, limits) == [(1, 3), (1, 1), (3, 1), (3, 3)]
  expect allowed(Tolerance { later: 3 }, limits) == [(0, 3), (0, 1), (0, 1), (0, 3)]
}

test "a time may move by the least of its tolerance and of the limits that cover it" (
  world: World,
) {
  for table in world.approved().tables {
    daily = tighten(table, world.tolerances(), world.limits())
    expect daily.keys() == table.days.keys()
    for day, today in daily {
      for kind, tolerance in world.tolerances() {
        covering = world.limits().filter(limit => covers(limit, table.town, day, kind))
        bounds = covering.map(limit => limit.most) + [tolerance]
        expect today[kind].earlier == bounds.map(bound => bound.earlier).min()
        expect today[kind].later == bounds.map(bound => bound.later).min()
      }
    }
  }
}
