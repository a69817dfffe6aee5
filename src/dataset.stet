// The compact dataset, and what it means. An app has to look times up as `Town.time_on` does.
import json { Json }
import ./timetable { Day, Minute, Timetable }

pub data Dataset { kinds: List<Text>, references: List<Timetable>, towns: List<Town> }

pub data Town {
  name: Text,
  reference: Size,                // A position in the dataset's references.
  spans: List<Span>,              // The days that this town has. Its reference may have others.
  adjustments: List<Adjustment>,  // There's one for each kind of time.
}

// A first day and a last day.
pub type Span = (Day, Day)

// An exception gives a day's time outright, in place of the reference's time plus the offset.
pub data Adjustment { offsets: List<Offset>, exceptions: Map<Day, Minute> }

// A first day, and the minutes to add from then until the next offset's first day.
pub type Offset = (Day, Shift)

pub type Shift = Int where -1439 <= it <= 1439

pub Dataset is Json { is_saved = true }

pub fn Dataset.to_json(self) -> Text {
  claim json.try_decode<Dataset>(result) == self

  json.encode(self)
}

pub fn covers(spans: [Span], day: Day) -> Bool { spans.any(span => span.0 <= day <= span.1) }

// Returns the shortest list of spans if the days are in order.
pub fn spans_of(days: [Day]) -> List<Span> {
  claim every day: Day { covers(result, day) == days.has(day) }

  var spans = List<Span>()
  for day in days {
    invariant every span in spans { span.0 <= span.1 }

    if spans.last() is some((first, last)) and last + 1 == day {
      spans[spans.size - 1] = (first, day)
    } else {
      spans.push((day, day))
    }
  }

  spans
}

// Returns the reference's time plus the offset, or none if either is missing on that day.
pub fn offset_time(reference: Timetable, offsets: [Offset], day: Day, kind: Size) -> Int? {
  claim if are_by_date(offsets) { result == plain_offset_time(reference, offsets, day, kind) }

  times = try reference.days.get(day)
  begun = offsets.partition_point(offset => offset.0 <= day)
  if begun == 0 { return none }
  (try times.get(kind)) + offsets[begun - 1].1
}

pub fn Adjustment.time_on(self, reference: Timetable, day: Day, kind: Size) -> Int? {
  if @exceptions.get(day) is some(exception) { return exception }
  offset_time(reference, @offsets, day, kind)
}

// Returns the time that the town's people are shown.
pub fn Town.time_on(self, reference: Timetable, day: Day, kind: Size) -> Int? {
  claim if @has_offsets_by_date() { result == looked_up(self, reference, day, kind) }

  if not covers(@spans, day) { return none }
  (try @adjustments.get(kind)).time_on(reference, day, kind)
}

pub spec fn are_by_date(offsets: [Offset]) -> Bool {
  every second in 0..offsets.size {
    every first in 0..second { offsets[first].0 < offsets[second].0 }
  }
}

pub spec fn Town.has_offsets_by_date(self) -> Bool {
  @adjustments.all(adjustment => are_by_date(adjustment.offsets))
}

// These are README.md's three steps. They share no code with `time_on`, so that they can check it.
spec fn looked_up(town: Town, reference: Timetable, day: Day, kind: Size) -> Int? {
  if town.spans.all(((first, last)) => day < first or day > last) { return none }
  adjustment = try town.adjustments.get(kind)
  if adjustment.exceptions.has(day) { return adjustment.exceptions[day] }
  plain_offset_time(reference, adjustment.offsets, day, kind)
}

spec fn plain_offset_time(reference: Timetable, offsets: [Offset], day: Day, kind: Size) -> Int? {
  times = try reference.days.get(day)
  base = try times.get(kind)
  at = try offsets.find_last_where(((start, _)) => start <= day)
  base + offsets[at].1
}
