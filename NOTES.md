# Notes

## Open questions
SPEC.md is a short brief, so these were decided here. The owner may want them otherwise.

- **Which formats does the app use?** None is given. Tables and tolerances are read as CSV, and the
  dataset is written as JSON.
- **May two times of a day become the same minute?** No: "in order" is taken strictly. Two that are
  already the same minute in the approved table may stay so, or move apart, but never swap.
- **Must a gap between two times be kept,** such as the ten minutes from imsak to subuh? No, only
  their order is. A publisher who needs the gap can let imsak move only earlier and subuh only
  later, or let neither move.
- **May a reference be an invented table,** such as an average? No. Each is one town's approved
  table, unchanged, so that the publisher has nothing new to approve.

## Rules that must always hold
1. No time that I'm shown has moved in a direction that the publisher forbids, or further than the
   publisher allows.
2. With zero tolerance, I'm shown exactly the approved table.
3. My day's times are in the approved order, and on the same date.
4. I'm shown times for just the days that were approved for my own town. A missing day is never
   filled in from another town, and no approved day is lost.
5. The account lists every time that changed, and nothing else.
6. The dataset and its account are written together or not at all, and never over other files.
