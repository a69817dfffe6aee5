#!/bin/sh
# Output that can't be written is reported with exit code 2, as README.md says.
set -u
if [ ! -w /dev/full ]; then
  echo "there's no /dev/full" > "$SKIP_FILE"
  exit 0
fi

# Takes the start of the message, and then the arguments.
expect_lost() {
  message=$1
  shift
  "$PROGRAM" "$@" > /dev/full 2> errors.txt
  code=$?
  if [ $code -ne 2 ] || ! grep -q "^prayer-offsets: $message" errors.txt; then
    echo "$1 exited with $code: $(cat errors.txt)"
    exit 1
  fi
}

printf 'town,date,subuh\nSolo,2027-01-01,04:01\n' > tables.csv
expect_lost "out was created, but its summary was lost" build tables.csv -o out
expect_lost "the output is incomplete" expand out/dataset.json
