#!/bin/sh
# On a real disk, an empty folder that's shared with a group is still shared after a build.
set -eu
touch probe
for group in $(id -G) 4242; do
  if [ "$group" != "$(id -g)" ] && chgrp "$group" probe 2> /dev/null; then break; fi
  group=
done

if [ -z "$group" ]; then
  echo "this user has no second group" > "$SKIP_FILE"
  exit 0
fi

umask 022
printf 'town,date,subuh\nSolo,2027-01-01,04:01\n' > tables.csv

# Takes a name, a mode and a group.
make_folder() {
  mkdir "$1"
  chgrp "$3" "$1"
  chmod "00$2" "$1"  # Without the zeros, chmod would leave an inherited setgid bit.
}

# Builds into the first folder, which has to end up like the second, where a file is made by hand.
expect_like() {
  "$PROGRAM" build tables.csv -o "$1" > /dev/null
  touch "$2/file"
  found=$(stat -c '%a:%g' "$1" "$1"/* | uniq)
  expected=$(stat -c '%a:%g' "$2" "$2/file")
  if [ "$found" != "$expected" ]; then
    echo "$1 and its files are" $found "and not" $expected
    exit 1
  fi
}

for parent in 755 2755; do
  make_folder $parent $parent "$group"
  for mode in 750 2750; do
    for each in "$group" "$(id -g)"; do
      name=$parent/$mode-$each
      make_folder "$name" $mode "$each"
      make_folder "$name-twin" $mode "$each"
      expect_like "$name" "$name-twin"

      mkdir "$name/new-twin"
      expect_like "$name/new" "$name/new-twin"
    done
  done
done
