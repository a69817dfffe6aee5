// How far each time may move. The publisher's limits and the day's order are both settled here, as
// one window for each time, so the rest of the program can treat each kind of time by itself.
import unicode
import ./follow { Follow, is_among, partner_of }
import ./sheet { Cells, Row, cells_of, key_of, rows_in }
import ./timetable { Minute, Times, last_minute }

// The most minutes by which a kind of time may move each way. Zero forbids that direction.
pub data Tolerance { earlier: Size = 0, later: Size = 0 }

// What may be published in place of an approved time.
pub data Window { earliest: Minute, latest: Minute }

pub fn Window.has(self, minute: Int) -> Bool { @earliest <= minute <= @latest }

pub spec fn is_within(tolerance: Tolerance, approved: Int, published: Int) -> Bool {
  approved - tolerance.earlier <= published <= approved + tolerance.later
}

// A follower and its leader get the same room each way, which is as much as both of them have.
pub fn window(times: Times, tolerances: [Tolerance], follow: Follow?, kind: Size) -> Window {
  require kind < times.size and tolerances.size == times.size and is_among(follow, times.size)
  claim result.has(times[kind])
  claim is_within(tolerances[kind], times[kind], result.earliest)
  claim is_within(tolerances[kind], times[kind], result.latest)

  var room = room_for(times, tolerances, follow, kind)
  if partner_of(follow, kind) is some(partner) {
    room = tighter(room, room_for(times, tolerances, follow, partner))
  }

  Window { earliest: times[kind] - room.earlier, latest: times[kind] + room.later }
}

// Returns how far a time may move before it gets too near to a neighbor or leaves its date.
fn room_for(times: Times, tolerances: [Tolerance], follow: Follow?, kind: Size) -> Tolerance {
  earlier = if kind == 0 {
    min(tolerances[kind].earlier, times[kind])
  } else {
    share_gap(times, tolerances, follow, kind - 1).for_second
  }

  later = if kind == times.size - 1 {
    min(tolerances[kind].later, last_minute - times[kind])
  } else {
    share_gap(times, tolerances, follow, kind).for_first
  }

  Tolerance { earlier, later }
}

// Whatever is chosen from two neighboring windows is in order, unless one time follows the other.
// Those two stay in order by keeping their gap.
pub proof fn windows_keep_order(
  times: Times,
  tolerances: [Tolerance],
  follow: Follow?,
  kind: Size,
) {
  require kind + 1 < times.size and tolerances.size == times.size and is_among(follow, times.size)
  require partner_of(follow, kind) != kind + 1

  spec first = window(times, tolerances, follow, kind)
  spec second = window(times, tolerances, follow, kind + 1)
  claim first.latest <= second.earliest
  claim if times[kind] < times[kind + 1] { first.latest < second.earliest }
}

// How far two neighboring times may move toward each other.
data Shares { for_first: Size, for_second: Size }

// Shares out the minutes between a time and the next, less one that keeps them apart. Each may have
// half, and whatever the other can't use. Two that move together have no need to share.
fn share_gap(times: Times, tolerances: [Tolerance], follow: Follow?, first: Size) -> Shares {
  first_wants = usable(tolerances, follow, first).later
  second_wants = usable(tolerances, follow, first + 1).earlier
  if partner_of(follow, first) == first + 1 {
    return Shares { for_first: first_wants, for_second: second_wants }
  }

  spare = max(times[first + 1] - times[first] - 1, 0)
  for_first = min(first_wants, max(spare / 2, spare - second_wants))
  Shares { for_first, for_second: min(second_wants, spare - for_first) }
}

// One of a pair can use only as much of its tolerance as the other has too.
fn usable(tolerances: [Tolerance], follow: Follow?, kind: Size) -> Tolerance {
  partner = partner_of(follow, kind) else return tolerances[kind]
  tighter(tolerances[kind], tolerances[partner])
}

// Returns true if either of a pair has some tolerance, but together they can use none.
pub fn is_wasted(tolerances: [Tolerance], pair: Follow) -> Bool {
  (one, other) = (tolerances[pair.follower], tolerances[pair.leader])
  exact = Tolerance {}
  (one != exact or other != exact) and tighter(one, other) == exact
}

fn tighter(one: Tolerance, other: Tolerance) -> Tolerance {
  Tolerance { earlier: min(one.earlier, other.earlier), later: min(one.later, other.later) }
}

// Returns a tolerance for each kind. A kind that the file leaves out may not move.
pub fn read(text: Str, kinds: [Text]) -> List<Tolerance> {
  claim if succeeds { are_read_from(result, text, kinds) }

  var file = sheet.open(text)
  if file.header.cells.map(cell => unicode.name_key(cell)) is not ["time", "earlier", "later"] {
    fail file.header.mistake("the header must be time, earlier, later")
  }

  var stated = Map<Text, Tolerance>()
  spec var done = List<Cells>()
  spec header = file.header
  while file.next() is some(row) {
    invariant file.header == header
    invariant rows_in(text) == [cells_of(header.cells)] + done + file.remaining()
    invariant every cells in done {
      any name, tolerance in stated { kinds.has(name) and states(cells, name, tolerance) }
    }

    invariant every name, tolerance in stated {
      any cells in done { states(cells, name, tolerance) }
    }

    name = kinds[read_kind(row, kinds)]
    if stated.has(name) { fail row.mistake("{name} is listed twice") }
    stated[name] = Tolerance { earlier: read_minutes(row, 1), later: read_minutes(row, 2) }
    prove states(cells_of(row.cells), name, stated[name])
    spec done = done + [cells_of(row.cells)]
  }

  kinds.map(name => stated.get(name) else Tolerance {})
}

// Returns the position of the kind that's named in the row's first cell.
pub fn read_kind(row: Row, kinds: [Text]) -> Size {
  kinds.find(unicode.name_key(row.cells[0]))
    else fail row.mistake("\"{row.cells[0]}\" isn't one of the tables' times: {kinds.join(", ")}")
}

pub fn read_minutes(row: Row, column: Size) -> Size {
  cell = row.cells[column]
  if cell.parse_digits(10) is some(number) and Size.of(number) is some(minutes) { return minutes }
  fail row.mistake("\"{cell}\" isn't a number of minutes such as 0 or 2")
}

// Each row below the header gives its own kind's tolerance, and a kind with no row may not move.
pub spec fn are_read_from(tolerances: [Tolerance], text: Str, kinds: [Text]) -> Bool {
  rows = rows_in(text)
  rows.size > 0
    and rows[0].map(cell => key_of(cell)) == ["time", "earlier", "later"]
    and tolerances.size == kinds.size
    and rows[1..].all(row => any at, name in kinds { states(row, name, tolerances[at]) })
    and every at, name in kinds {
      tolerances[at] == Tolerance { earlier: 0, later: 0 }
        or rows[1..].any(row => states(row, name, tolerances[at]))
    }
}

spec fn states(row: Cells, name: Str, tolerance: Tolerance) -> Bool {
  row.size == 3
    and key_of(row[0]) == name
    and value_of_digits(row[1], 10) == tolerance.earlier
    and value_of_digits(row[2], 10) == tolerance.later
}
