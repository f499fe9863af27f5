#!/bin/sh
# Runs README.md's examples through the built program.
set -eu
demo="$(dirname "$0")/../demo"

# The demo has one doubt, so each run ends with 1.
read_demo() {
  code=0
  "$PROGRAM" "$demo/notice.txt" -e "$demo/english.txt" -f "$demo/french.txt" "$@" || code=$?
  [ "$code" = 1 ]
}

read_demo > report
diff "$demo/report.txt" report

read_demo --format columns > again
cmp "$demo/notice.txt" again

read_demo --format json > reading.json
python3 -m json.tool reading.json > /dev/null

# The notice of two pages is accepted.
"$PROGRAM" "$demo/pages.txt" -e "$demo/english.txt" -f "$demo/french.txt" > report
diff "$demo/pages-report.txt" report

# Output that's lost is reported.
if [ -w /dev/full ]; then
  code=0
  "$PROGRAM" "$demo/notice.txt" -e "$demo/english.txt" -f "$demo/french.txt" > /dev/full || code=$?
  [ "$code" = 3 ]
fi
