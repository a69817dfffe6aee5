#!/bin/sh
# On a real disk, an empty folder that's shared with a group is still shared after a build.
set -eu
mkdir out
for group in $(id -G) 4242; do
  if [ "$group" != "$(id -g)" ] && chgrp "$group" out 2> /dev/null; then break; fi
  group=
done

if [ -z "$group" ]; then
  echo "this user has no second group" > "$SKIP_FILE"
  exit 0
fi

umask 022
chmod 2750 out
printf 'town,date,subuh\nSolo,2027-01-01,04:01\n' > tables.csv
"$PROGRAM" build tables.csv -o out > /dev/null

found=$(stat -c '%a:%g' out out/* | uniq | paste -s -d ' ')
if [ "$found" != "2750:$group 644:$group" ]; then
  echo "the folder was 2750:$group, but it and its files are now $found"
  exit 1
fi
