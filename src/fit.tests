fn targets_around(exacts: [Int], below: Int, above: Int) -> List<Target> {
  List.filled_by(exacts.size, day => {
    Target { day, low: exacts[day] - below, exact: exacts[day], high: exacts[day] + above }
  })
}

test "a lasting change starts a range, and one odd day doesn't" {
  expect fit_offsets([]) == []
  expect fit_offsets(targets_around([3, 3, 3, 4, 4, 4], 0, 0)) == [(0, 3), (3, 4)]
  expect fit_offsets(targets_around([3, 3, 9, 3, 3], 0, 0)) == [(0, 3)]
}

test "a tolerance absorbs rounding, in its own direction" {
  expect fit_offsets(targets_around([3, 4, 3, 4, 4, 3], 0, 1)) == [(0, 4)]
  expect fit_offsets(targets_around([3, 4, 3, 4, 4, 3], 1, 0)) == [(0, 3)]
}

test "a tolerance isn't used where it saves nothing" {
  expect fit_offsets(targets_around([3, 3, 3], 5, 5)) == [(0, 3)]
}

test "an odd day that's required gets a range to itself" {
  var targets = targets_around([3, 3, 9, 3, 3, 9, 3, 3], 0, 0)
  targets[2].is_required = true
  expect fit_offsets(targets) == [(0, 3), (2, 9), (3, 3)]
}

// Returns the entries and the minutes moved if each day uses the offset that's chosen for it, or
// none if that misses a required day.
fn score(targets: [Target], chosen: [Int]) -> (Int, Int)? {
  var entries = 0, moved = 0
  for at, target in targets {
    if at == 0 or chosen[at] != chosen[at - 1] { entries += 1 }
    if target.low <= chosen[at] <= target.high {
      moved += (chosen[at] - target.exact).abs()
    } else if target.is_required {
      return none
    } else {
      entries += 1
    }
  }

  (entries, moved)
}

type Small = Int where 0 <= it <= 2
type Slack = Int where 0 <= it <= 1

test "no other choice of offsets is better" (
  days: [(Small, Slack, Slack); 6],
  required: [Bool; 6]?,
) {
  targets = List.filled_by(days.size, day => {
    (exact, below, above) = days[day]
    is_required = required is some(flags) and flags[day]
    Target { day, low: exact - below, exact, high: exact + above, is_required }
  })

  offsets = fit_offsets(targets)
  fitted = targets.map(target => {
    Int((offsets.last_where(offset => offset.0 <= target.day) else panic("no range")).1)
  })

  expect offsets.size == fitted.chunks_by(offset => offset).size

  // Each number's digits in base 5 choose an offset from -1 to 3 for each day.
  best = List
    .filled_by(5.pow(6), number => {
      score(targets, List.filled_by(6, day => number / 5.pow(day) % 5 - 1))
    })
    .filter_map(scored => scored)
    .min()
  expect score(targets, fitted) == best
}
