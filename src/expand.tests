import ./dataset { Adjustment }
import ./remodel { remodel }
import ./tables
import ./tolerance { Tolerance }
import ./worlds { World }

const sample = `{"kinds":["subuh","isya"],"references":[{"town":"Bogor","days":`
  + `[[0,[260,1160]],[1,[261,1160]],[2,[262,1161]]]}],`
  + `"towns":[{"name":"Solo","reference":0,"spans":[[0,0],[2,2]],"adjustments":[`
  + `{"offsets":[[0,-17],[2,-16]],"exceptions":[]},{"offsets":[[0,-15]],"exceptions":[[2,1150]]}]}]}`

test "a town's own days are expanded, and no others" {
  expected = "town,date,subuh,isya\nSolo,1970-01-01,04:03,19:05\nSolo,1970-01-03,04:06,19:10\n"
  expect tables_csv(sample, none) == expected
  expect tables_csv(sample, "solo") == expected
  expect tables_csv(sample, "Bogor") fails Problem.no_such_town("Bogor")
}

test "with zero tolerance, the tables come back exactly" (world: World) {
  approved = world.approved()
  if approved.tables.is_empty() { return }
  remodeled = remodel(approved, approved.kinds.map(_ => Tolerance {}), [], none, 2)

  var collector = tables.Collector.new()
  collector.add_file(tables_csv(remodeled.to_json(), none))
  expect collector.finish() == approved
}

table Edit  | before: Str     | after: Str      | message: Str {
  reference | `"reference":0` | `"reference":1` | "Solo has no reference"
  kinds     | `,"isya"`       | ""              | "Solo has the wrong number of times"
  spans     | "[2,2]]"        | "[0,2]]"        | "Solo has days out of order"
  offsets   | "[2,-16]"       | "[0,-16]"       | "Solo has offsets out of order"
  extra_day | "[2,2]]"        | "[2,3]]"        | "Solo lacks a time on 1970-01-04"
  midnight  | "[0,-15]"       | "[0,280]"       | "Solo crosses midnight on 1970-01-01"
  order     | "[2,1150]"      | "[2,100]"       | "Solo has times out of order on 1970-01-03"
}

test "a dataset that makes no sense is refused" {
  change = each(Edit.all)
  expect tables_csv(sample.replace(change.before, change.after), none) fails Problem.damaged(
    change.message
  )
}

test "a reference that has a time too many is refused, and not read from the wrong column" {
  with_imsak = sample.replace("[0,[260,1160]]", "[0,[250,260,1160]]")
  expect tables_csv(with_imsak, none) fails Problem.damaged(
    "Solo has a reference with the wrong number of times"
  )
}

test "a town that's listed twice is refused, and not given two tables" {
  name = each("Solo", "SOLO")
  var twice = json.decode<Dataset>(sample)
  twice.towns.push(Town { ..twice.towns[0], name })
  expect tables_csv(twice.to_json(), none) fails Problem.damaged("{name} is listed twice")
}

// Makes two days of tables. `widths` are the number of times on each of the reference's days, and
// then the number of adjustments in each town.
fn shaped(kinds: Str, towns: Str, widths: [Size; 3]) -> Dataset {
  var days = Map<Day, Times>()
  for day in 0..2 {
    days[day] = List.filled_by(widths[day], kind => 300 + 100 * kind)
  }

  adjustments = List.filled(widths[2], Adjustment { offsets: [(0, 0)], exceptions: Map() })
  Dataset {
    kinds: kinds.words().map(kind => copy kind),
    references: [Timetable { town: "Bogor", days }],
    towns: towns.words().map(name => Town { name, reference: 0, spans: [(0, 1)], adjustments }),
  }
}

test "a dataset is expanded just if its parts agree on the kinds, and no name is repeated" {
  (kinds, are_kinds_distinct) = each(("subuh", true), ("subuh isya", true), ("isya Isya", false))
  (towns, are_towns_distinct) = each(("A", true), ("A B", true), ("A A", false), ("A B a", false))
  widths: [Size; 3] = [each(0..=3), each(0..=3), each(0..=3)]
  source = shaped(kinds, towns, widths).to_json()

  has_one_width = widths.all(width => width == kinds.words().count())
  if has_one_width and are_kinds_distinct and are_towns_distinct {
    expect tables_csv(source, none).lines().size == 1 + 2 * towns.words().count()
  } else {
    expect tables_csv(source, none) fails Problem.damaged(_)
  }
}

test "a damaged dataset is expanded or refused, with no panic" (position: u16, new_byte: u8?) {
  var bytes = copy sample.bytes
  at = Int(position) % bytes.size
  if new_byte is some(byte) { bytes[at] = byte } else { bytes.truncate(at) }
  _ = tables_csv(bytes.utf8_lossy(), none) catch Problem(_) { return }
}
