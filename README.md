# prayer-offsets

Remodels town-by-town prayer timetables as a few reference tables, with minute offsets and
exceptions for each town, within the tolerances that the publisher sets.
