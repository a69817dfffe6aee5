// Generated tables for tests. They're small and crowded, so that towns share days, windows collide,
// times tie and midnight is near.
import ./follow { Follow }
import ./limits { Limit }
import ./timetable { Approved, Day, Minute, Times, Timetable, last_minute }
import ./tolerance { Tolerance }

pub type Few = Int where 0 <= it <= 4

// `minutes` has how far each kind of time may move earlier and later.
pub data World {
  towns: [[SampleDay; 6]; 4],
  minutes: [(Few, Few); 3],
  is_near_midnight: Bool,
  limit_rows: [SampleLimit?; 4],
  pair: (Kind, Kind)?,
}

pub type Kind = Int where 0 <= it <= 2

// A day is missing if `presence` is 4. Each gap is the minutes since the time before.
pub data SampleDay { presence: Few, gaps: [Few; 3] }

// A kind above 2, or a town above 3, is a `*`. The limit starts on `first`, and is open at the end
// or else lasts for `more_days` after that. It may cover no approved time.
pub data SampleLimit { kind: Few, minutes: (Few, Few), town: Few?, first: Few?, more_days: Few? }

pub fn World.limits(self) -> List<Limit> {
  @limit_rows.filter_map(row => {
    SampleLimit { kind, minutes, town, first, more_days } = try row
    Limit {
      kind: if kind <= 2 { kind } else { none },
      most: Tolerance { earlier: minutes.0, later: minutes.1 },
      town: if town is some(number) and number <= 3 { "Town {number}" } else { none },
      first: first.map(day => Day(day)),
      last: more_days.map(days => Day((first else 0) + days)),
    }
  })
}

// The pair's first kind follows its second, if they're different.
pub fn World.follow(self) -> Follow? {
  (follower, leader) = try @pair
  if follower == leader { none } else { Follow { follower, leader } }
}

// Says what a limit covers in a world, with none of the program's code.
pub fn covers(limit: Limit, town: Str, day: Day, kind: Size) -> Bool {
  (limit.kind is none or limit.kind == kind)
    and (limit.town is none or limit.town == town)
    and (limit.first else -99) <= day <= (limit.last else 99)
}

pub fn World.tolerances(self) -> List<Tolerance> {
  @minutes.map(((earlier, later)) => Tolerance { earlier, later })
}

pub fn World.approved(self) -> Approved {
  var tables = List<Timetable>()
  for town, samples in @towns {
    var days = Map<Day, Times>()
    for day, sample in samples {
      if sample.presence == 4 { continue }
      times: List<Minute> = List.filled_by(3, kind => {
        minute = sample.gaps[..kind + 1].sum(gap => Int(gap))
        if @is_near_midnight { min(last_minute - 8 + minute, last_minute) } else { minute }
      })

      days[day] = times
    }

    if not days.is_empty() { tables.push(Timetable { town: "Town {town}", days }) }
  }

  Approved { kinds: ["subuh", "terbit", "isya"], tables }
}
