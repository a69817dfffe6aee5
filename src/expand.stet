// Turns a dataset back into tables, to show just what the app will. The file may have been edited
// or damaged since it was built, so nothing about it is taken for granted.
import csv
import json
import unicode
import ./dataset { Dataset, Town }
import ./timetable { Day, Minute, Times, Timetable, clock_text, date_text }

pub type Problem = damaged(Text) | no_such_town(Text)

// Returns CSV in the form of the approved tables, for every town or just the one that's named.
pub fn tables_csv(source: Str, only_town: Text?) -> Text {
  decoded = json.decode_strict<Dataset>(source) catch e { fail Problem.damaged("{e}") }
  towns = decoded.towns.filter(town => {
    only_town is not some(name) or unicode.name_key(name) == unicode.name_key(town.name)
  })

  if only_town is some(name) and towns.is_empty() { fail Problem.no_such_town(name) }
  check_distinct(decoded.kinds)
  check_distinct(towns.map(town => town.name))

  var out = csv.Writer.for_programs(',', line_ending: :lf)
  header: List<Text> = ["town", "date"]
  out.write_row(header + decoded.kinds)
  for town in towns {
    reference = decoded.references.get(town.reference) else fail damage(town, "has no reference")
    check_layout(town, reference, decoded.kinds.size)
    for (first, last) in town.spans {
      for day in first..=last {
        out.write_cell(town.name)
        out.write_cell(date_text(day))
        for minute in times_on(town, reference, day) { out.write_cell(clock_text(minute)) }
        out.end_row()
      }
    }
  }

  out.take_text()
}

fn damage(town: Town, what: Str) -> Problem { :damaged("{town.name} {what}") }

fn check_distinct(names: [Text]) {
  var seen = Set<Text>()
  for name in names {
    if not seen.add(unicode.name_key(name)) { fail Problem.damaged("{name} is listed twice") }
  }
}

fn check_layout(town: Town, reference: Timetable, kind_count: Size) {
  if town.adjustments.size != kind_count { fail damage(town, "has the wrong number of times") }
  if not reference.has_kinds(kind_count) {
    fail damage(town, "has a reference with the wrong number of times")
  }

  for at, (first, last) in town.spans {
    if last < first or (at > 0 and first <= town.spans[at - 1].1) {
      fail damage(town, "has days out of order")
    }
  }

  for adjustment in town.adjustments {
    offsets = adjustment.offsets
    for at in 1..offsets.size {
      if offsets[at].0 <= offsets[at - 1].0 { fail damage(town, "has offsets out of order") }
    }
  }
}

fn times_on(town: Town, reference: Timetable, day: Day) -> Times {
  var times = List<Minute>()
  for kind in 0..town.adjustments.size {
    shown =
      town.time_on(reference, day, kind) else fail damage(town, "lacks a time on {date_text(day)}")
    times.push(Minute.of(shown) else fail damage(town, "crosses midnight on {date_text(day)}"))
  }

  Times.of(times) else fail damage(town, "has times out of order on {date_text(day)}")
}
