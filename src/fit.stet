// Fits offsets over ranges of dates, for one kind of time in one town. A poor fit costs only space,
// since every day that it misses becomes an exception.
import ./dataset { Offset, Shift, are_by_date }
import ./timetable { Day, last_minute }

// The offsets that suit a day. `exact` is the one that's wanted most. If a day `is_required`, an
// exception won't do for it.
pub data Target { day: Day, low: Shift, exact: Shift, high: Shift, is_required: Bool = false }
  where low <= exact <= high

// The cheapest way through the days so far that ends in a range with this offset. `start` is the
// position of that range's first target.
data Route { offset: Shift, start: Size, cost: Int }

// Returns the offsets that need the fewest entries, where a range and an exception are one each.
// Among those, it moves times by the fewest minutes in all. The targets are in order of date.
pub fn fit_offsets(targets: [Target]) -> List<Offset> {
  claim if are_in_order(targets) { are_by_date(result) }

  // An offset beyond all the exact ones suits no more days than the nearest of them does.
  exacts = targets.map(target => target.exact)
  (some(lowest), some(highest)) = (exacts.min(), exacts.max()) else return []

  // One entry outweighs all the minutes that could be moved.
  entry_cost = targets.size * last_minute + 1

  var routes = List<Route>()
  for offset in lowest..=highest { routes.push(Route { offset, start: 0, cost: entry_cost }) }

  var best_routes = List<Route>()
  for at, target in targets {
    invariant every route in routes { route.start <= at }
    invariant best_routes.size == at and every day, route in best_routes { route.start <= day }

    restart_cost = (best_routes.last()?.cost else 0) + entry_cost

    // A day can have a range to itself for two entries, so a miss that costs three is never chosen.
    miss_cost = if target.is_required { 3 * entry_cost } else { entry_cost }
    for edit route in routes {
      if restart_cost < route.cost { route = Route { ..route, start: at, cost: restart_cost } }
      suits = target.low <= route.offset <= target.high
      route.cost += if suits { (route.offset - target.exact).abs() } else { miss_cost }
    }

    best_routes.push(routes.min_by(route => route.cost) else panic("lowest has a route"))
  }

  trace_back(targets, best_routes)
}

// Each range follows the route that was best on the day before it starts.
fn trace_back(targets: [Target], best_routes: [Route]) -> List<Offset> {
  proved require every at, route in best_routes { route.start <= at }
  claim if are_in_order(targets) { are_by_date(result) }

  var offsets = List<Offset>(), end = targets.size
  while end > 0 {
    invariant if are_in_order(targets) {
      every at, offset in offsets {
        targets[..end].all(target => target.day < offset.0)
          and offsets[..at].all(later => offset.0 < later.0)
      }
    }

    route = best_routes[end - 1]
    offsets.push((targets[route.start].day, route.offset))
    end = route.start
  }

  offsets.reverse()
  offsets
}

pub spec fn are_in_order(targets: [Target]) -> Bool {
  every second in 0..targets.size {
    every first in 0..second { targets[first].day < targets[second].day }
  }
}
