#!/bin/sh
# Runs the built program, $PROGRAM, on the demo.
set -e
demo="$(dirname "$0")/../demo"

"$PROGRAM" "$demo/load.json" > out
diff "$demo/statements.txt" out

# Output that's lost isn't reported as a success.
if [ -w /dev/full ]; then
  status=0
  "$PROGRAM" "$demo/load.json" > /dev/full 2> err || status=$?
  test "$status" = 3
fi
