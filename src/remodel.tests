import ./timetable { Times }
import ./worlds { World }

type FewReferences = Int where 1 <= it <= 3

test "every rule holds for any tables" (world: World, max_references: FewReferences) {
  approved = world.approved()
  tolerances = world.tolerances()
  remodeled = remodel(approved, tolerances, max_references)
  expect remodeled.references.size <= max_references
  expect remodeled.references.all(reference => approved.tables.has(reference))
  expect remodeled.towns.map(town => town.name) == approved.tables.map(table => table.town)

  for at, town in remodeled.towns {
    reference = remodeled.references[town.reference]
    for day in -1..=6 {
      shown = [0, 1, 2].filter_map(kind => town.time_on(reference, day, kind))
      times = approved.tables[at].days.get(day) else {
        expect shown == []
        continue
      }

      expect shown.size == 3 and shown.is_sorted() and 0 <= shown[0] and shown[2] < 24 * 60
      for kind in 0..3 {
        expect -tolerances[kind].earlier <= shown[kind] - times[kind] <= tolerances[kind].later
        if kind > 0 and times[kind - 1] < times[kind] { expect shown[kind - 1] < shown[kind] }
        if town.name == reference.town { expect shown[kind] == times[kind] }
      }
    }
  }
}

test "an exception is the approved time, and is only made where the offset misses" (world: World) {
  approved = world.approved()
  tolerances = world.tolerances()
  remodeled = remodel(approved, tolerances, 1)
  for at, town in remodeled.towns {
    for kind, adjustment in town.adjustments {
      for day, minute in adjustment.exceptions {
        times = approved.tables[at].days[day]
        expect minute == times[kind]

        by_offset =
          offset_time(remodeled.references[0], adjustment.offsets, day, kind) else continue
        expect not window(times, tolerances, kind).has(by_offset)
      }
    }
  }
}

test "the grouping's estimate is never below what the fit needs" (world: World) {
  tables = world.approved().tables
  sizes = distance.measure(tables, world.tolerances())
  for reference in 0..tables.size {
    for at, table in tables {
      town = remodel_town(table, world.tolerances(), tables, reference)
      entries = town.adjustments.sum(each => each.offsets.size + each.exceptions.size)
      expect 2 * entries <= sizes.towns[reference][at]
    }
  }
}

// Makes a month with one time a day, which drifts by `slope` minutes a day.
fn drifting(town: Str, start: Minute, slope: Int) -> Timetable {
  var days = Map<Day, Times>()
  for day in 0..30 { days[day] = [start + day * slope] }
  Timetable { town, days }
}

test "towns are grouped by how their times move, and not by how close they are" {
  approved = Approved {
    kinds: ["subuh"],
    tables: [
      drifting("North A", 300, 1),
      drifting("North B", 400, 1),
      drifting("North C", 350, 1),
      drifting("South A", 300, -1),
      drifting("South B", 400, -1),
    ],
  }

  remodeled = remodel(approved, [Tolerance {}], 5)
  expect remodeled.references.map(reference => reference.town) == ["North A", "South A"]
  expect remodeled.towns.map(town => town.reference) == [0, 0, 0, 1, 1]
  expect remodeled.towns[4].adjustments == [Adjustment { offsets: [(0, 100)], exceptions: Map() }]
}
