// Works out the window that each of a day's times may be shown in. It takes that day's tolerances,
// which limits.stet has already tightened, and narrows them so that the times keep their order and
// their date. The two times that `--follow` names also have to move together, which is left to
// remodel.stet.
import ./follow { Follow, is_among, partner_of }
import ./timetable { Minute, Times, last_minute }

// The most minutes by which a kind of time may move each way. Zero forbids that direction.
pub data Tolerance { earlier: Size = 0, later: Size = 0 }

// Returns the lesser of the two in each direction.
pub fn tighter(one: Tolerance, other: Tolerance) -> Tolerance {
  Tolerance { earlier: min(one.earlier, other.earlier), later: min(one.later, other.later) }
}

// What may be published in place of an approved time.
pub data Window { earliest: Minute, latest: Minute }

pub fn Window.has(self, minute: Int) -> Bool { @earliest <= minute <= @latest }

pub spec fn is_within(tolerance: Tolerance, approved: Int, published: Int) -> Bool {
  approved - tolerance.earlier <= published <= approved + tolerance.later
}

// A follower and its leader get the same room each way, which is as much as both of them have.
pub fn window(times: Times, tolerances: [Tolerance], follow: Follow?, kind: Size) -> Window {
  require kind < times.size and tolerances.size == times.size and is_among(follow, times.size)
  claim result.has(times[kind])
  claim is_within(tolerances[kind], times[kind], result.earliest)
  claim is_within(tolerances[kind], times[kind], result.latest)

  var room = room_for(times, tolerances, follow, kind)
  if partner_of(follow, kind) is some(partner) {
    room = tighter(room, room_for(times, tolerances, follow, partner))
  }

  Window { earliest: times[kind] - room.earlier, latest: times[kind] + room.later }
}

// Returns how far a time may move before it gets too near to a neighbor or leaves its date.
fn room_for(times: Times, tolerances: [Tolerance], follow: Follow?, kind: Size) -> Tolerance {
  earlier = if kind == 0 {
    min(tolerances[kind].earlier, times[kind])
  } else {
    share_gap(times, tolerances, follow, kind - 1).for_second
  }

  later = if kind == times.size - 1 {
    min(tolerances[kind].later, last_minute - times[kind])
  } else {
    share_gap(times, tolerances, follow, kind).for_first
  }

  Tolerance { earlier, later }
}

// Whatever is chosen from two neighboring windows is in order, unless one time follows the other.
// Those two stay in order by keeping their gap.
pub proof fn windows_keep_order(
  times: Times,
  tolerances: [Tolerance],
  follow: Follow?,
  kind: Size,
) {
  require kind + 1 < times.size and tolerances.size == times.size and is_among(follow, times.size)
  require partner_of(follow, kind) != kind + 1

  spec first = window(times, tolerances, follow, kind)
  spec second = window(times, tolerances, follow, kind + 1)
  claim first.latest <= second.earliest
  claim if times[kind] < times[kind + 1] { first.latest < second.earliest }
}

// How far two neighboring times may move toward each other.
data Shares { for_first: Size, for_second: Size }

// Shares out the minutes between a time and the next, less one that keeps them apart. Each may have
// half, and whatever the other can't use. Two that move together have no need to share.
fn share_gap(times: Times, tolerances: [Tolerance], follow: Follow?, first: Size) -> Shares {
  first_wants = usable(tolerances, follow, first).later
  second_wants = usable(tolerances, follow, first + 1).earlier
  if partner_of(follow, first) == first + 1 {
    return Shares { for_first: first_wants, for_second: second_wants }
  }

  spare = max(times[first + 1] - times[first] - 1, 0)
  for_first = min(first_wants, max(spare / 2, spare - second_wants))
  Shares { for_first, for_second: min(second_wants, spare - for_first) }
}

// One of a pair can use only as much of its tolerance as the other has too.
fn usable(tolerances: [Tolerance], follow: Follow?, kind: Size) -> Tolerance {
  partner = partner_of(follow, kind) else return tolerances[kind]
  tighter(tolerances[kind], tolerances[partner])
}

// Returns true if either of a pair has some tolerance, but together they can use none.
pub fn is_wasted(tolerances: [Tolerance], pair: Follow) -> Bool {
  (one, other) = (tolerances[pair.follower], tolerances[pair.leader])
  exact = Tolerance {}
  (one != exact or other != exact) and tighter(one, other) == exact
}
