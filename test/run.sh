#!/bin/sh
# Runs the built program, $PROGRAM, on the examples.
set -eu
examples=$(cd "$(dirname "$0")/../examples" && pwd)
work=$(mktemp -d)
trap 'rm -rf "$work"' EXIT
cd "$work"

code=0
"$PROGRAM" --limits "$examples/limits.json" "$examples/bus.json" > out || code=$?
test "$code" = 1
test "$(head -n 1 out)" = "OFF THE ROAD"
test "$(tail -n 1 out)" = "Afterward: FIT"

code=0
"$PROGRAM" --limits "$examples/limits.json" --depot "$examples/depot.json" > out || code=$?
test "$code" = 1
test "$(tail -n 2 out)" = "Buses that may run afterward: 2 of 3
Spares left: none"

code=0
"$PROGRAM" --limits "$examples/limits.json" --fit "$examples/half_worn.json" > out || code=$?
test "$code" = 1
grep -q '^Plan, for 2 wheels:$' out
test "$(tail -n 1 out)" = "Afterward: FIT"

code=0
echo '{' | "$PROGRAM" --limits "$examples/limits.json" - > out 2> err || code=$?
test "$code" = 2
test ! -s out
grep -q '^tirefit: bus: ' err

# A report that's lost mustn't look like a verdict. Not every system has a device that's always full.
if [ -w /dev/full ]; then
  code=0
  "$PROGRAM" --limits "$examples/limits.json" "$examples/bus.json" > /dev/full 2> err || code=$?
  test "$code" = 3

  code=0
  "$PROGRAM" --limits "$examples/limits.json" --depot "$examples/depot.json" > /dev/full 2> err || code=$?
  test "$code" = 3
fi
