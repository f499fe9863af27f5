#!/bin/sh
# Reads large notices of three shapes. Any step that's quadratic would run out of time.
set -eu

printf 'the\nferry\ngovernment\n' > english
printf 'le\nfermé\ngouvernement\n' > french
python3 - <<'PYTHON'
from pathlib import Path

rows = "the ferry gov-     le fermé gou-\nernment the by     vernement le\n"
notices = {
    "many-pairs": (rows + "\n") * 10_000,
    "one-pair": rows * 10_000,
    "one-line": "the é " * 50_000 + "    " + "fermé le " * 50_000 + "fin\n",
}
for name, text in notices.items():
    Path(name).write_text(text, encoding="utf-8")
PYTHON

for notice in many-pairs one-pair one-line; do
  timeout 60 "$PROGRAM" $notice -e english -f french > report
  tail -n 1 report | grep -q '^Accepted'
  timeout 60 "$PROGRAM" $notice -e english -f french --format columns > again
  cmp $notice again
done
