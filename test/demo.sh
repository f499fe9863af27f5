#!/bin/sh
# Runs README.md's examples through the built program.
set -eu
demo="$(dirname "$0")/../demo"

# The demo has one doubt, so each run ends with 1.
read_demo() {
  code=0
  "$PROGRAM" "$demo/notice.txt" -e "$demo/english.txt" -f "$demo/french.txt" "$@" || code=$?
  [ "$code" = 1 ]
}

read_demo > report
diff "$demo/report.txt" report

read_demo --format columns > again
cmp "$demo/notice.txt" again

read_demo --format json > reading.json
python3 -m json.tool reading.json > /dev/null

# It's accepted once its doubt is checked.
"$PROGRAM" "$demo/notice.txt" -e "$demo/english.txt" -f "$demo/french.txt" --checked 7 > report
sed 's/re-\[?]/re-/; s/\[?] line 7/[ok] line 7/; s/^1 doubt/Accepted/' "$demo/report.txt" | diff - report

# The notice of two pages is accepted.
"$PROGRAM" "$demo/pages.txt" -e "$demo/english.txt" -f "$demo/french.txt" > report
diff "$demo/pages-report.txt" report

# Output that's lost is reported.
if [ -w /dev/full ]; then
  code=0
  "$PROGRAM" "$demo/notice.txt" -e "$demo/english.txt" -f "$demo/french.txt" > /dev/full || code=$?
  [ "$code" = 3 ]
fi
