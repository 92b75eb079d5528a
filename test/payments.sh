#!/bin/sh
# Follows the README's load from first payment to last.
set -e
top="$(cd "$(dirname "$0")/.." && pwd)"

# Runs a command as the README shows it, with "..." in place of all but the first statement.
check() {
  awk -v command="\$ tmp/main $*" '/^```/ { on = 0 } on; $0 == command { on = 1 }' \
    "$top/README.md" > shown
  (cd "$top" && "$PROGRAM" "$@") > out
  { sed '/^$/,$d' out; echo ...; sed -n '/^== The whole load/,$p' out; } | diff shown -
}

check --hold demo/first.json
check demo/last.json

status=0
"$PROGRAM" "$top/demo/first.json" > out 2> err || status=$?
test "$status" = 1
grep -q -e --hold err
