import json
import ./remodel { remodel }
import ./worlds { World }

fn rows_below_header(text: Str) -> List<List<Text>> { copy csv.rows(text, ',')[1..] }

test "the account lists each changed time once, and nothing else" (world: World) {
  approved = world.approved()
  remodeled = remodel(approved, world.tolerances(), 1)

  var expected = List<List<Text>>()
  for at, table in approved.tables {
    for day, times in table.days {
      for kind, minute in times {
        shown = remodeled.towns[at].time_on(remodeled.references[0], day, kind) else panic("lost")
        if shown == minute { continue }
        place: List<Text> = [table.town, date_text(day), approved.kinds[kind]]
        shift: List<Text> = if shown < minute {
          ["{minute - shown}", "earlier"]
        } else {
          ["{shown - minute}", "later"]
        }

        expected.push(place + [clock_text(minute), clock_text(shown)] + shift)
      }
    }
  }

  expect rows_below_header(Account.new(approved, remodeled).changes_csv()) == expected
}

test "an exception gives its reason, and a town's name can't run as a formula" {
  approved = Approved {
    kinds: ["subuh"],
    tables: [Timetable { town: "=1+1", days: Map.of_pairs([(0, [301]), (1, [297]), (3, [305])]) }],
  }

  remodeled = json.decode<Dataset>(
    `{"kinds":["subuh"],"references":[{"town":"Solo","days":[[0,[300]],[1,[300]]]}],`
      + `"towns":[{"name":"=1+1","reference":0,"spans":[[0,1],[3,3]],`
      + `"adjustments":[{"offsets":[[0,-1]],"exceptions":[[1,297],[3,305]]}]}]}`
  )

  account = Account.new(approved, remodeled)
  expect rows_below_header(account.exceptions_csv()).map(row => row.join("|")) == [
    "'=1+1|1970-01-02|subuh|04:57|the offset is 2 min too late",
    "'=1+1|1970-01-04|subuh|05:05|the reference lacks this day",
  ]
  expect rows_below_header(account.towns_csv())[0].join("|") == "'=1+1|Solo|3|1|1|2|1|2|0"
}
