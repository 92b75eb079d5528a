#!/bin/sh
# The README's first example has the records in demo/small.json, and all that's printed for them.
set -e
top="$(cd "$(dirname "$0")/.." && pwd)"

first_block() {
  awk -v fence='```'"$1" 'on && /^```/ { exit } on; $0 == fence { on = 1 }' "$top/README.md"
}

first_block json | diff "$top/demo/small.json" -

first_block text > shown
{ echo '$ tmp/main demo/small.json'; "$PROGRAM" "$top/demo/small.json"; } | diff shown -
