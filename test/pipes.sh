#!/bin/sh
# Tries the built program, $PROGRAM, with real pipes, and uses one to change a map during a run. It
# starts in an empty folder.
set -eu
cp -R "$(dirname "$0")/../example" example

# A shell names a pipe in this way, for `--out >(gzip > histories.gz)`.
"$PROGRAM" weave example --out histories
"$PROGRAM" weave example --out /dev/fd/3 3>&1 | cmp - histories

# An older map is copied over one that's open, keeping its time. weave warns of 2023 once the maps
# are open, and then waits for a reader of its pipe.
cp example/maps/2021.map older.map
touch -t 200101010000 older.map
mkfifo warnings pipe
"$PROGRAM" weave example --out pipe 2> warnings &
{
  read -r _
  cp -p older.map example/maps/2021.map
  cat pipe > /dev/null
  grep -q '2021.map.*changed'
} < warnings
wait $! && exit_code=0 || exit_code=$?
[ "$exit_code" -eq 2 ]

# A named pipe has no size or time to watch, so it's refused in place of being waited for.
rm example/fields.csv
mkfifo example/fields.csv
timeout 60 "$PROGRAM" sequences example 2> errors && exit_code=0 || exit_code=$?
[ "$exit_code" -eq 2 ]
grep -q 'fields.csv.*pipe' errors
