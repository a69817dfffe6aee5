import ./timetable { Times, table_of }
import ./tolerance { Window }
import ./worlds { World, covers }

type FewReferences = Int where 1 <= it <= 3

test "every rule holds for any tables" (world: World, max_references: FewReferences) {
  approved = world.approved()
  tolerances = world.tolerances()
  remodeled = remodel(approved, tolerances, world.limits(), world.follow(), max_references)
  expect remodeled.references.size <= max_references
  expect remodeled.references.all(reference => approved.tables.has(reference))
  expect remodeled.towns.map(town => town.name) == approved.tables.map(table => table.town)

  for at, town in remodeled.towns {
    reference = remodeled.references[town.reference]
    for day in -1..=6 {
      shown = [0, 1, 2].filter_map(kind => town.time_on(reference, day, kind))
      times = approved.tables[at].days.get(day) else {
        expect shown == []
        continue
      }

      expect shown.size == 3 and shown.is_sorted() and 0 <= shown[0] and shown[2] < 24 * 60
      if world.follow() is some(Follow { follower, leader }) {
        expect shown[leader] - shown[follower] == times[leader] - times[follower]
      }

      for kind in 0..3 {
        expect -tolerances[kind].earlier <= shown[kind] - times[kind] <= tolerances[kind].later
        for limit in world.limits().filter(limit => covers(limit, town.name, day, kind)) {
          expect -limit.most.earlier <= shown[kind] - times[kind] <= limit.most.later
        }

        if kind > 0 and times[kind - 1] < times[kind] { expect shown[kind - 1] < shown[kind] }
        if town.name == reference.town { expect shown[kind] == times[kind] }
      }
    }
  }
}

test "an exception is the approved time, and is only made where the offset misses" (world: World) {
  approved = world.approved()
  tolerances = world.tolerances()
  remodeled = remodel(approved, tolerances, world.limits(), world.follow(), 1)
  for at, town in remodeled.towns {
    daily = tighten(approved.tables[at], tolerances, world.limits())
    for kind, adjustment in town.adjustments {
      for day, minute in adjustment.exceptions {
        times = approved.tables[at].days[day]
        expect minute == times[kind]

        by_offset =
          offset_time(remodeled.references[0], adjustment.offsets, day, kind) else continue
        if kind == world.follow()?.follower {
          expect by_offset != minute  // Its leader doesn't move, so no other time would do.
        } else {
          expect not window(times, daily[day], world.follow(), kind).has(by_offset)
        }
      }
    }
  }
}

test "the grouping's estimate is never below what the fit needs" (world: World) {
  tables = world.approved().tables
  sizes = distance.measure(tables, world.tolerances(), world.limits(), world.follow())
  for reference in 0..tables.size {
    for at, table in tables {
      town =
        remodel_town(table, world.tolerances(), world.limits(), world.follow(), tables, reference)
      entries = town.adjustments.sum(each => each.offsets.size + each.exceptions.size)
      expect 2 * entries <= sizes.towns[reference][at]
    }
  }
}

test "towns are grouped by how their times move, and not by how close they are" {
  // Each town's one time has a start, and drifts by some minutes a day for a month.
  drifts = [
    ("North A", 300, 1),
    ("North B", 400, 1),
    ("North C", 350, 1),
    ("South A", 300, -1),
    ("South B", 400, -1),
  ]

  tables = drifts.map(((town, start, slope)) => {
    table_of(town, List.filled_by(30, day => [start + day * slope]))
  })

  approved = Approved { kinds: ["subuh"], tables }
  remodeled = remodel(approved, [Tolerance {}], [], none, 5)
  expect remodeled.references.map(reference => reference.town) == ["North A", "South A"]
  expect remodeled.towns.map(town => town.reference) == [0, 0, 0, 1, 1]
  expect remodeled.towns[4].adjustments == [Adjustment { offsets: [(0, 100)], exceptions: Map() }]
}

test "the order of the limits, and repeating them, make no difference" (world: World) {
  (approved, tolerances, limits) = (world.approved(), world.tolerances(), world.limits())
  expect remodel(approved, tolerances, limits.reversed() + limits.first_items(2), world.follow(), 2)
      .to_json()
    == remodel(approved, tolerances, limits, world.follow(), 2).to_json()
}

test "a limit that covers everything is the same as a tighter tolerance" (world: World) {
  everywhere = Limit { most: Tolerance { earlier: 1, later: 2 } }
  tighter = world.tolerances()
    .map(each => Tolerance { earlier: min(each.earlier, 1), later: min(each.later, 2) })

  expect remodel(world.approved(), world.tolerances(), [everywhere], world.follow(), 2)
    == remodel(world.approved(), tighter, [], world.follow(), 2)
}

// Returns Solo's entries from Bogor, whose times are always 300 and 400.
fn solo_adjustments(
  days: [Times?],
  tolerances: [Tolerance],
  limits: [Limit],
  follow: Follow? = none,
) -> List<Adjustment> {
  bogor = table_of("Bogor", days.map(_ => [300, 400]))
  remodel_town(table_of("Solo", days), tolerances, limits, follow, [bogor], 0).adjustments
}

test "the fit sees the limits, and a range runs across a limit's edge" {
  days: List<Times?> = [[303, 400], [304, 400], [303, 400], [304, 400], [303, 400], [303, 400]]
  tolerances = [Tolerance { earlier: 1, later: 1 }, Tolerance {}]
  expect solo_adjustments(days, tolerances, [])[0]
    == Adjustment { offsets: [(0, 3)], exceptions: Map() }
  expect solo_adjustments(days, tolerances, [Limit { most: Tolerance {}, first: 3, last: 3 }])[0]
    == Adjustment { offsets: [(0, 4)], exceptions: Map() }
}

test "a time gets the minutes that its limited neighbor can't use, on just those days" {
  // On days 1 and 3, the first offset would take 4 of the 5 minutes between the two times.
  days: List<Times?> = [[304, 320], [300, 305], [304, 320], [300, 305], [304, 320]]
  tolerances = [Tolerance { later: 4 }, Tolerance { earlier: 4 }]
  limit = Limit { kind: 1, most: Tolerance {}, town: "Solo", last: 1 }
  expect solo_adjustments(days, tolerances, [])[0].exceptions.keys() == [1, 3]
  expect solo_adjustments(days, tolerances, [limit])[0].exceptions.keys() == [3]
}

test "the references are chosen with the limits in view" {
  steady = table_of("Bogor", List.filled_by(30, _ => [300]))
  wobbly = table_of("Solo", List.filled_by(30, day => [280 + day % 2]))
  approved = Approved { kinds: ["subuh"], tables: [steady, wobbly] }
  town = each("Bogor", "Solo")
  limit = Limit { most: Tolerance {}, town }
  remodeled = remodel(approved, [Tolerance { later: 1 }], [limit], none, 1)
  expect remodeled.references.map(table => table.town) == [town]
}

const first_follows = Follow { follower: 0, leader: 1 }

test "a follower's odd day takes a range if the pair moves, and else an exception" {
  // The leader moves on days 2 and 3, and the gap is wider on days 2 and 4.
  days: List<Times?> = [[301, 401], [301, 401], [295, 400], [300, 400], [296, 401], [301, 401]]
  tolerances = [Tolerance { later: 1 }, Tolerance { later: 1 }]
  expect solo_adjustments(days, tolerances, [], first_follows) == [
    Adjustment { offsets: [(0, 1), (2, -4), (3, 1)], exceptions: Map.of_pairs([(4, 296)]) },
    Adjustment { offsets: [(0, 1)], exceptions: Map() },
  ]
}

test "a limit on the follower alone holds its leader back" {
  days: List<Times?> = [[301, 401], [300, 400], [301, 401], [300, 400], [301, 401]]
  tolerances = [Tolerance { later: 1 }, Tolerance { later: 1 }]
  limit = Limit { kind: 0, most: Tolerance {}, first: 3, last: 3 }
  expect solo_adjustments(days, tolerances, [limit], first_follows) == [
    Adjustment { offsets: [(0, 1)], exceptions: Map.of_pairs([(3, 300)]) },
    Adjustment { offsets: [(0, 1)], exceptions: Map.of_pairs([(3, 400)]) },
  ]
}

// A time that has to be shown from `earliest` to `latest`. `base` is the reference's time.
data Need { base: Int, approved: Int, earliest: Int, latest: Int }

// Returns the fewest entries and then minutes, by trying every first range with every offset.
fn plain_cost(needs: [Need]) -> (Int, Int) {
  if needs.is_empty() { return (0, 0) }

  var costs = List<(Int, Int)>()
  for end in 1..=needs.size {
    rest = plain_cost(needs[end..])
    for offset in -20..=20 {
      hits = needs[..end].filter(need => need.earliest <= need.base + offset <= need.latest)
      misses = needs[..end].filter(need => not hits.has(need))
      if misses.any(need => not need.earliest <= need.approved <= need.latest) { continue }
      minutes = hits.sum(need => (need.base + offset - need.approved).abs())
      costs.push((1 + misses.size + rest.0, minutes + rest.1))
    }
  }

  costs.min() else panic("each day can have a range")
}

test "a leader takes the fewest entries and minutes, and its follower then the fewest entries" (
  world: World,
  leader: worlds.Kind,
  is_next: Bool,
) {
  follower = (leader + if is_next { 1 } else { 2 }) % 3
  follow = Follow { follower, leader }
  [reference, .., table] = world.approved().tables else return
  daily = tighten(table, world.tolerances(), world.limits())
  town = remodel_town(table, world.tolerances(), world.limits(), follow, [reference], 0)

  var leads = List<Need>(), follows = List<Need>(), minutes = 0
  for day, times in table.days {
    bases = reference.days.get(day) else continue
    Window { earliest, latest } = window(times, daily[day], follow, leader)
    leads.push(Need { base: bases[leader], approved: times[leader], earliest, latest })

    shift = (town.time_on(reference, day, leader) else panic("lost")) - times[leader]
    (base, approved) = (bases[follower], times[follower])
    follows.push(Need { base, approved, earliest: approved + shift, latest: approved + shift })
    minutes += shift.abs()
  }

  // Each day that the reference lacks is one more exception.
  lacking = table.days.size - leads.size
  entries = town.adjustments.map(each => each.offsets.size + each.exceptions.size - lacking)
  expect (entries[leader], minutes) == plain_cost(leads)
  expect entries[follower] == plain_cost(follows).0
}

test "the references are chosen with the pair in view" {
  // By itself, the wobble is within the tolerance. But Solo's and Tegal's gaps change together.
  steady = table_of("Bogor", List.filled_by(30, _ => [300, 310]))
  wobbly = table_of("Solo", List.filled_by(30, day => [280 + day % 2, 290]))
  approved = Approved {
    kinds: ["imsak", "subuh"],
    tables: [steady, wobbly, Timetable { ..wobbly, town: "Tegal" }],
  }

  tolerances = [Tolerance { later: 1 }; 2]
  expect remodel(approved, tolerances, [], none, 1).references == [steady]
  expect remodel(approved, tolerances, [], first_follows, 1).references == [wobbly]
}
