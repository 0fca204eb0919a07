#!/bin/sh
# Runs the built program, $PROGRAM, with marker lines on large and extreme files, in an empty folder.
set -eu

# Checks that a file's overrides are those in the file expected, and that nothing clashes once
# they're adopted. If some should keep their usual words, $2 is how the line about that ends.
check() {
  "$PROGRAM" --rules rules --overrides "$1" > out 2> err || [ $? = 1 ]
  if [ $# = 2 ]; then echo "soundalike: kept the usual words in $2"; fi | diff - err
  sort expected > sorted
  tail -n +2 out | sort | cmp - sorted || { echo "$1: the overrides aren't as expected"; exit 1; }
  cat rules out > adopted
  "$PROGRAM" --rules adopted "$1" > after
}

printf 'marker cap = big\nmarker uppercase = big\n' > rules

# A million names, a third of them spoken with "big". One override in a thousand can't have it.
awk 'BEGIN {
  for (n = 0; n < 333334; n++) {
    word = ""
    for (unit = 100000; unit >= 1; unit /= 10) word = word substr("abcdefghij", int(n / unit) % 10 + 1, 1)
    print "x" word, "X" word, n % 1000 ? "x" word "_big" : "big_x" word > "many.c"
    print "name X" word " = " (n % 1000 ? "big" : "cap") " x" word > "expected"
  }
}'
check many.c '334 overrides, since Xaaaaaa would sound like big_xaaaaaa'

# The pair doesn't depend on which core scanned which file.
mkdir parts
awk '{ print > ("parts/" int(NR / 40000) ".c") }' many.c
check parts '334 overrides, since Xaaaaaa would sound like big_xaaaaaa'

# Writes each of the 65,536 names that are made of 16 of these two parts.
spellings() {
  awk -v one="$1" -v other="$2" 'BEGIN {
    for (n = 0; n < 65536; n++) {
      name = ""
      for (bit = 0; bit < 16; bit++) name = name (int(n / 2 ^ bit) % 2 ? one : other)
      print name
    }
  }'
}

# One sound with 65,536 spellings, and a name that differs from them only by the marker.
{ spellings A_ a_; echo a_a_a_a_a_a_a_a_a_a_a_a_a_a_a_a_big; } > spellings.c
echo 'exact A = big a' > expected
check spellings.c

# Names of 200,000 pieces each, one of which differs only by the marker.
awk 'BEGIN {
  split("w W w", starts)
  for (s = 1; s <= 3; s++) { printf " "; for (n = 0; n < 100000; n++) printf "%s%d", starts[s], n }
  print "big w W"
}' > long.c
echo 'exact W = big w' > expected
check long.c

# There are too many pairs of names to compare, so the usual words are kept.
{ spellings big_a_ a_; echo b B b1 B1; } > pairs.c
echo 'exact B = cap b' > expected
check pairs.c '1 override, since the search gave up on checking yours'

# An override that had no word of the user's isn't counted.
echo c c_ >> pairs.c
echo 'name c_ = c underscore' >> expected
check pairs.c '1 override, since the search gave up on checking yours'

# So they are when two names have too many choices of overrides: 2 to the power of 52.
awk 'BEGIN {
  for (n = 0; n < 26; n++) {
    small = sprintf("x%c", 97 + n); title = sprintf("X%c", 97 + n); upper = toupper(small)
    print small, title, upper, small 1, title 1, upper 1 > "choices.c"
    print "exact " title " = cap " small "\nexact " upper " = uppercase " small > "expected"
    first = first title; second = second upper "_"
  }
  print first, second "big" > "choices.c"
}'
check choices.c '52 overrides, since the search gave up on checking yours'
