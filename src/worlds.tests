// Generated tables for tests. They're small and crowded, so that towns share days, windows collide,
// times tie and midnight is near.
import ./timetable { Approved, Day, Minute, Times, Timetable, last_minute }
import ./tolerance { Tolerance }

pub type Few = Int where 0 <= it <= 4

// `minutes` has how far each kind of time may move earlier and later.
pub data World { towns: [[SampleDay; 6]; 4], minutes: [(Few, Few); 3], is_near_midnight: Bool }

// A day is missing if `presence` is 4. Each gap is the minutes since the time before.
pub data SampleDay { presence: Few, gaps: [Few; 3] }

pub fn World.tolerances(self) -> List<Tolerance> {
  @minutes.map(((earlier, later)) => Tolerance { earlier, later })
}

pub fn World.approved(self) -> Approved {
  var tables = List<Timetable>()
  for town, samples in @towns {
    var days = Map<Day, Times>()
    for day, sample in samples {
      if sample.presence == 4 { continue }
      times: List<Minute> = List.filled_by(3, kind => {
        minute = sample.gaps[..kind + 1].sum(gap => Int(gap))
        if @is_near_midnight { min(last_minute - 8 + minute, last_minute) } else { minute }
      })

      days[day] = times
    }

    if not days.is_empty() { tables.push(Timetable { town: "Town {town}", days }) }
  }

  Approved { kinds: ["subuh", "terbit", "isya"], tables }
}
