#!/bin/sh
# Runs the built program, $PROGRAM, on a large project and on extreme files, in an empty folder.
set -eu

# Checks the report's first line, and that nothing clashes once its overrides are adopted.
check() {
  "$PROGRAM" "$1" > report || [ $? = 1 ]
  summary=$(head -n 1 report)
  [ "$summary" = "$2" ] || { echo "$1: expected '$2', but got '$summary'"; exit 1; }
  "$PROGRAM" --overrides "$1" > rules || [ $? = 1 ]
  "$PROGRAM" --rules rules "$1" > after
}

# A million names in 1,000 files. In each file, 10 clash with a name in it and 10 with the next file.
for folder in 0 1 2 3 4 5 6 7 8 9; do mkdir -p "project/$folder"; done
awk 'BEGIN {
  for (file = 0; file < 1000; file++) {
    path = "project/" (file % 10) "/" file ".c"
    for (n = 0; n < 980; n++) print "int item_" file "_count_" n " = 0; // Item" > path
    for (n = 0; n < 10; n++) print "item" file "Count" n, "ITEM_" (file + 1) % 1000 "_COUNT_" (n + 10) > path
    close(path)
  }
}'
check project 'Found 20,000 clashes among 1,000,001 names in 1,000 files.'
[ "$(grep '^Clash' report | head -n 10000 | grep -c 'lines apart in')" = 10000 ]
[ "$(grep -c ^exact rules)" = 1 ] && [ "$(grep -c ^name rules)" = 0 ] || { echo "too many overrides"; exit 1; }

# Files are scanned on several cores at once, which mustn't show in the report.
"$PROGRAM" project > again || [ $? = 1 ]
cmp report again
STET_CORES=1 "$PROGRAM" project > again || [ $? = 1 ]
cmp report again

# One sound with 65,536 spellings.
awk 'BEGIN {
  for (n = 0; n < 65536; n++) {
    name = ""
    for (bit = 0; bit < 16; bit++) name = name (int(n / 2 ^ bit) % 2 ? "A_" : "a_")
    print name
  }
}' > spellings.c
check spellings.c 'Found 1 clash among 65,536 names in 1 file.'

# Three names of 200,000 pieces each, on one line.
awk 'BEGIN {
  split("w W _w", starts)
  for (s = 1; s <= 3; s++) { for (n = 0; n < 100000; n++) printf "%s%d", starts[s], n; printf " " }
}' > long.c
check long.c 'Found 1 clash among 3 names in 1 file.'

# Strings inside strings, 500,000 deep, that are never closed.
awk 'BEGIN { for (n = 0; n < 500000; n++) printf "`${a+A+" }' > nested.js
check nested.js 'Found 1 clash among 2 names in 1 file.'

# A raw string that opens with a million backticks, and holds one fewer and one more.
ticks() { head -c "$1" /dev/zero | tr '\0' '`'; printf '%s' "$2"; }
{ ticks 1000000 No; ticks 999999 No; ticks 1000001 No; ticks 1000000 ', a, A'; } > ticks.stet
check ticks.stet 'Found 1 clash among 2 names in 1 file.'

# Writes each further argument 200,000 times, and then a clash that has to be found.
check_repeated() {
  file=$1
  shift
  for text in "$@"; do yes "$text" | head -n 200000; done > "$file"
  echo '; a, A' >> "$file"
  check "$file" 'Found 1 clash among 2 names in 1 file.'
}

# Deep elements, and ones that are never closed, which mustn't each cost a reading of the rest.
check_repeated deep.jsx '<a>No`{' '}</a>'
check_repeated unclosed.jsx 'a = <a>'
check_repeated unclosed.jsx '<a a={'
check_repeated unclosed.jsx '<a'
check_repeated unclosed.jsx '<a>{' '}'
check_repeated generic.js 'a = { a: <A>(a: A) => A }'
check_repeated generic.tsx 'a = { a: <A>(a: A) => A }'
