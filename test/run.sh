#!/bin/sh
# Runs the built program, $PROGRAM, on the example mission, in an empty folder.
set -eu

mission="$(dirname "$0")/../examples/pluto.json"

expect_exit() {
  expected=$1
  shift
  code=0
  "$@" || code=$?
  [ "$code" = "$expected" ] || { echo "$*: exited with $code, not $expected" >&2; exit 1; }
}

# The pace of a playback doesn't change what happens.
"$PROGRAM" "$mission" fast --timeline > fast.out
"$PROGRAM" "$mission" paced --timeline --speed 500000 > paced.out
grep -qx '4 complete, 2 partial, 0 unretrieved' fast.out
cmp fast.out paced.out

# An observation that's left out of the file keeps blocks 8 and 9, which it has to itself.
grep -v closest-mosaic "$mission" > forgetful.json
"$PROGRAM" forgetful.json forgetful --timeline > forgetful.out
grep -q 'period 1  ordered erasure of blocks 10$' forgetful.out
grep -q 'period 6  ordered erasure of blocks 0-7,10-14,29-30$' forgetful.out

# One that's discarded frees blocks 16 to 27 at the first order, when only 9 is archived.
sed 's/"plasma-survey"/&, "discard": true/' "$mission" > spoiled.json
"$PROGRAM" spoiled.json spoiled --timeline > spoiled.out
grep -q 'period 1  ordered erasure of blocks 9,16-27$' spoiled.out
grep -q '^plasma-survey  *discarded  *0/1600$' spoiled.out

# An archive is never overwritten.
expect_exit 2 "$PROGRAM" "$mission" fast
cmp fast/packets.bin paced/packets.bin

# A signal ends a playback in real time, and leaves a catalog.
"$PROGRAM" "$mission" stopped --timeline --speed 1 > stopped.out &
pid=$!
for _ in $(seq 300); do
  [ -s stopped.out ] && break
  sleep 0.1
done
kill -TERM "$pid"
expect_exit 143 wait "$pid"
grep -q unretrieved stopped/catalog.json

# It can be resumed, paused and resumed again, and ends as an unbroken one does.
"$PROGRAM" "$mission" stopped --resume --until 30h > paused.out
grep -qx 'paused at 30h00m00s' paused.out
"$PROGRAM" "$mission" stopped --resume > resumed.out
cmp fast/packets.bin stopped/packets.bin
cmp fast/catalog.json stopped/catalog.json

# Pauses a playback in the folder $1, and resumes it too slowly for anything more to happen.
start_slow_resume() {
  "$PROGRAM" "$mission" "$1" --until 30h > /dev/null
  rm "$1/catalog.json"
  "$PROGRAM" "$mission" "$1" --resume --speed 1 > "$1.out" 2> "$1.err" &
  pid=$!
  for _ in $(seq 300); do
    tail -n 1 "$1/journal" | grep -q run_began && break
    sleep 0.1
  done
}

# A run whose packets.bin is replaced, even by a copy, has no catalog.
start_slow_resume replaced
cp replaced/packets.bin copy.bin
mv copy.bin replaced/packets.bin
kill -TERM "$pid"
expect_exit 1 wait "$pid"
grep -q packets.bin replaced.err
[ ! -s replaced.out ]
[ ! -e replaced/catalog.json ]

# One whose folder is moved saves its catalog there, and not under the old name.
start_slow_resume moved
mv moved aside
mkdir moved
kill -TERM "$pid"
expect_exit 143 wait "$pid"
grep -q '"complete"' aside/catalog.json
rmdir moved
