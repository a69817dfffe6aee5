import csv
import json
import ./remodel { remodel }
import ./timetable { table_of }
import ./tolerance { Tolerance }
import ./worlds { World, covers }

fn rows_below_header(text: Str) -> List<List<Text>> { copy csv.rows(text, ',')[1..] }

test "the account lists each changed time once, and nothing else" (world: World) {
  approved = world.approved()
  remodeled = remodel(approved, world.tolerances(), world.limits(), world.follow(), 1)

  var expected = List<List<Text>>()
  for at, table in approved.tables {
    for day, times in table.days {
      for kind, minute in times {
        shown = remodeled.towns[at].time_on(remodeled.references[0], day, kind) else panic("lost")
        if shown == minute { continue }
        place: List<Text> = [table.town, date_text(day), approved.kinds[kind]]
        shift: List<Text> = if shown < minute {
          ["{minute - shown}", "earlier"]
        } else {
          ["{shown - minute}", "later"]
        }

        expected.push(place + [clock_text(minute), clock_text(shown)] + shift)
      }
    }
  }

  expect rows_below_header(Account.new(approved, world.limits(), remodeled).changes_csv())
    == expected
}

// Worlds are so small that a second reference seldom pays, so each half is remodeled by itself.
fn with_two_references(world: World) -> Dataset {
  Approved { kinds, tables } = world.approved()
  var joined = Dataset { kinds, references: [], towns: [] }
  for half in tables.chunks(2) {
    approved = Approved { kinds, tables: half }
    part = remodel(approved, world.tolerances(), world.limits(), world.follow(), 1)
    joined.towns.append(part.towns.map(town => Town { ..town, reference: joined.references.size }))
    joined.references.extend(part.references)
  }

  joined
}

test "each town's changes are measured from its own table and reference" (world: World) {
  approved = world.approved()
  remodeled = with_two_references(world)

  var expected = List<Text>()
  for at, town in remodeled.towns {
    for day, times in approved.tables[at].days {
      for kind, minute in times {
        shown = town.time_on(remodeled.references[at / 2], day, kind) else panic("lost")
        if shown == minute { continue }
        place = "{town.name}|{date_text(day)}|{approved.kinds[kind]}"
        expected.push("{place}|{clock_text(minute)}|{clock_text(shown)}")
      }
    }
  }

  listed = rows_below_header(Account.new(approved, world.limits(), remodeled).changes_csv())
  expect listed.map(row => row[..5].join("|")) == expected
}

test "exceptions are listed by town, by date and in the order of the day" (world: World) {
  approved = world.approved()
  remodeled = with_two_references(world)

  var expected = List<List<Text>>()
  for at, town in remodeled.towns {
    for day, times in approved.tables[at].days {
      for kind, minute in times {
        adjustment = town.adjustments[kind]
        if not adjustment.exceptions.has(day) { continue }
        reason = match offset_time(remodeled.references[at / 2], adjustment.offsets, day, kind) {
          none => "the reference lacks this day"
          some(missed) if missed < minute => "the offset is {minute - missed} min too early"
          some(missed) => "the offset is {missed - minute} min too late"
        }

        expected.push([town.name, date_text(day), approved.kinds[kind], clock_text(minute), reason])
      }
    }
  }

  expect rows_below_header(Account.new(approved, world.limits(), remodeled).exceptions_csv())
    == expected
}

test "each town has its own reference and its own totals" (world: World) {
  approved = world.approved()
  remodeled = with_two_references(world)
  all_days = approved.tables.flat_map(table => table.days.keys())
  period = (all_days.max() else 0) - (all_days.min() else 0) + 1

  var expected = List<Text>()
  for at, town in remodeled.towns {
    days = approved.tables[at].days
    reference = remodeled.references[at / 2]
    var ranges = 0, exceptions = 0, changed = 0, most_earlier = 0, most_later = 0
    for kind, adjustment in town.adjustments {
      ranges += adjustment.offsets.size
      for day, times in days {
        shift = (town.time_on(reference, day, kind) else panic("lost")) - times[kind]
        exceptions += Int(adjustment.exceptions.has(day))
        changed += Int(shift != 0)
        most_earlier = max(most_earlier, -shift)
        most_later = max(most_later, shift)
      }
    }

    counts = [days.size, period - days.size, ranges, exceptions, changed, most_earlier, most_later]
    expected.push("{town.name}|{reference.town}|{counts.map(count => "{count}").join("|")}")
  }

  listed = rows_below_header(Account.new(approved, world.limits(), remodeled).towns_csv())
  expect listed.map(row => row.join("|")) == expected
}

// Returns the shift of each approved time that any of the limits covers, even if it's 0.
fn limited_shifts(approved: Approved, limits: [Limit], remodeled: Dataset) -> List<Int> {
  var shifts = List<Int>()
  for at, town in remodeled.towns {
    for day, times in approved.tables[at].days {
      for kind, minute in times {
        if not limits.any(limit => covers(limit, town.name, day, kind)) { continue }
        shown = town.time_on(remodeled.references[town.reference], day, kind) else panic("lost")
        shifts.push(shown - minute)
      }
    }
  }

  shifts
}

test "each limit's counts are true of the dataset, even one that ignored the limits" (
  world: World,
) {
  approved = world.approved()
  remodeled = if each(true, false) {
    with_two_references(world)
  } else {
    remodel(approved, world.tolerances(), [], none, 1)
  }

  expected = world.limits().map(limit => {
    shifts = limited_shifts(approved, [limit], remodeled)
    most_earlier = shifts.map(shift => max(-shift, 0)).max() else 0
    most_later = shifts.map(shift => max(shift, 0)).max() else 0
    "{shifts.size}|{shifts.count(shift => shift != 0)}|{most_earlier}|{most_later}"
  })

  listed = rows_below_header(Account.new(approved, world.limits(), remodeled).compliance_csv())
  expect listed.map(row => row[6..].join("|")) == expected
}

test "the summary counts each limited time once, and only if there are limits" (world: World) {
  (approved, limits) = (world.approved(), world.limits())
  if approved.tables.is_empty() { return }  // A file of tables needs a row.

  remodeled = with_two_references(world)
  shifts = limited_shifts(approved, limits, remodeled)
  var expected = Account.new(approved, [], remodeled).summary().lines().map(line => copy line)
  expect expected.size == 8
  if not limits.is_empty() {
    changed = shifts.count(shift => shift != 0)
    expected.insert(5, "Limits: {limits.size}")
    expected.insert(6, "Limited times changed: {changed} of {shifts.size}")
  }

  expect Account.new(approved, limits, remodeled).summary() == expected.join("\n")
}

test "an exception gives its reason, and a town's name can't run as a formula" {
  approved = Approved { kinds: ["subuh"], tables: [table_of("=1+1", [[301], [297], none, [305]])] }
  remodeled = json.decode<Dataset>(
    `{"kinds":["subuh"],"references":[{"town":"Solo","days":[[0,[300]],[1,[300]]]}],`
      + `"towns":[{"name":"=1+1","reference":0,"spans":[[0,1],[3,3]],`
      + `"adjustments":[{"offsets":[[0,-1]],"exceptions":[[1,297],[3,305]]}]}]}`
  )

  limits = [Limit { kind: 0, most: Tolerance { earlier: 5 }, town: "=1+1", first: 0 }]
  account = Account.new(approved, limits, remodeled)
  expect rows_below_header(account.exceptions_csv()).map(row => row.join("|")) == [
    "'=1+1|1970-01-02|subuh|04:57|the offset is 2 min too late",
    "'=1+1|1970-01-04|subuh|05:05|the reference lacks this day",
  ]
  expect rows_below_header(account.towns_csv())[0].join("|") == "'=1+1|Solo|3|1|1|2|1|2|0"
  expect rows_below_header(account.compliance_csv())[0].join("|")
    == "subuh|5|0|'=1+1|1970-01-01|*|3|1|2|0"
}
