#!/bin/sh
# Reads large notices of several shapes. Any step that's quadratic would run out of time.
set -eu

printf 'the\nferry\ngovernment\n' > english
printf 'le\nfermé\ngouvernement\n' > french
python3 - <<'PYTHON'
from pathlib import Path

rows = "the ferry gov-     le fermé gou-\nernment the by     vernement le\n"
clause = "1.   the   ferry  the  1.   le   fermé  le\n     ferry.                 fermé.\n"
notices = {
    "many-pairs": (rows + "\n") * 10_000,
    "one-pair": rows * 10_000,
    "one-line": "the é " * 50_000 + "    " + "fermé le " * 50_000 + "fin\n",
    "clauses": clause * 10_000,
    "packed": "(a) the ferry;     a) le fermé;\n" * 20_000,
    "ruled": (rows + "--------------     =============\n") * 10_000,
    "many-gaps": "the  " * 50_000 + "fermé\n" + "the\n" * 50_000,
}
for name, text in notices.items():
    Path(name).write_text(text, encoding="utf-8")
PYTHON

for notice in many-pairs one-pair one-line packed ruled; do
  timeout 60 "$PROGRAM" $notice -e english -f french > report
  tail -n 1 report | grep -q '^Accepted'
  timeout 60 "$PROGRAM" $notice -e english -f french --format columns > again
  cmp $notice again
done

# These don't typeset back, but no French may end up in their English.
for notice in clauses many-gaps; do
  code=0
  timeout 60 "$PROGRAM" $notice -e english -f french > report || code=$?
  [ "$code" = 1 ]
  grep -q '^  FR .*fermé' report
  if grep -Eq "^  EN .* (le|fermé)|^  FR .*the|isn't clear" report; then exit 1; fi
done

# However a long word may be broken, it's set on one line again.
python3 - <<'PYTHON'
from pathlib import Path

for index, piece in enumerate(["a-", "a\u00ad", "\u00ad", "\u0301\u00ad", "a\u2010"]):
    text = "the" + " " * 1000 + "le" + piece * 40_000 + "a\n"
    Path(f"long-word-{index}").write_text(text, encoding="utf-8")
PYTHON

for notice in long-word-*; do
  code=0
  timeout 60 "$PROGRAM" $notice -e english -f french --format columns > again || code=$?
  if cmp -s $notice again; then [ "$code" = 0 ]; else [ "$code" = 1 ]; fi
  [ "$(wc -l < again)" -eq 1 ]
done

# One word may be broken on every line, and the sign of an address may be far from its hyphen.
python3 - <<'PYTHON'
from pathlib import Path

slashes = "a/\n" * 50_000
Path("long-address").write_text("a@b/\n" + slashes + "govern-\nment/\n" + slashes + "a\n")
Path("many-hyphens").write_text("a.b/\ngovern-\nment/\n" * 30_000 + "a\n")
PYTHON

for notice in long-address many-hyphens; do
  code=0
  timeout 60 "$PROGRAM" $notice -e english -f french > report || code=$?
  [ "$code" = 1 ]
  grep -Fq 'govern-[?]ment' report
  if grep -q '^  EN .*government' report; then exit 1; fi
done

# One pair may run over every page, or each page may have its own.
python3 - <<'PYTHON'
from pathlib import Path

rows = "the ferry gov-     le fermé gou-\n", "ernment the by     vernement le\n"
foot = "-----\n* the ferry        * le fermé\n"
pages = range(1, 10_001)
notices = {
    "one-paged-pair": "".join(f"Gazette {n}\n\n{rows[1 - n % 2]}{foot}\n- {n} -\n\f" for n in pages),
    "paged-pairs": "".join(f"the ferry.{' ' * (5 + n % 30)}le fermé.\n\f" for n in pages),
    "empty-pages": rows[0] + "\f\n" * 50_000 + "\f" * 50_000 + rows[1],
}
for name, text in notices.items():
    Path(name).write_text(text, encoding="utf-8")
PYTHON

for notice in one-paged-pair paged-pairs empty-pages; do
  timeout 60 "$PROGRAM" $notice -e english -f french > report
  tail -n 1 report | grep -q '^Accepted'
  if grep -q '^  EN .*gov-' report; then exit 1; fi
  timeout 60 "$PROGRAM" $notice -e english -f french --format columns > again
  cmp $notice again
done

# A page may be all titles, items or notes, and one run of lines may be full of centred ones.
python3 - <<'PYTHON'
from pathlib import Path

wide = "the ferry the ferry the.    le fermé le fermé le fermé.\n"
nested = "        (i) the ferry the           (i) le fermé.\n"
notices = {
    "titles": "the ferry     le fermé\n---------     --------\n" * 20_000 + "\fthe.          le.\n",
    "items": "● the ferry;     ● le fermé;\n¹the ferry.      ¹le fermé.\n" * 20_000,
    "hanging": f"{wide}\n{wide}\n{nested}" + "            the ferry the\n" * 40_000,
    "headings": f"{wide}{'SCHEDULE A / ANNEXE A':>38}\n" * 20_000,
}
for name, text in notices.items():
    Path(name).write_text(text, encoding="utf-8")
PYTHON

for notice in titles items hanging headings; do
  timeout 60 "$PROGRAM" $notice -e english -f french > report
  tail -n 1 report | grep -q '^Accepted'
done

# Every line may have a doubt in each column, and all of them may be checked.
python3 - <<'PYTHON'
from pathlib import Path

Path("many-doubts").write_text("by the fer-     by le fer-\n" * 20_000 + "by.             by.\n")
PYTHON

checks=$(seq -f '--checked=%.0f' 20000)
timeout 60 "$PROGRAM" many-doubts -e english -f french $checks > report
[ "$(grep -c '^  \[ok\] line' report)" -eq 40000 ]
if grep -Fq '[?]' report; then exit 1; fi
timeout 60 "$PROGRAM" many-doubts -e english -f french $checks --format json > reading.json
grep -Fq '"doubts":[],"checked":[{"line":1,' reading.json
