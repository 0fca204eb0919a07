#!/bin/sh
# Makes and merges dictionaries of half a million names with the built program, $PROGRAM, in an
# empty folder.
set -eu
. "$(dirname "$0")/helpers.sh"

# Writes a line for each of 500,000 words in small letters, which rise. The format is given that
# word and the next.
each_word() {
  awk -v format="$1" 'BEGIN {
    split("a b c d e f g h i j", letters)
    for (n = 0; n <= 500000; n++) {
      word = ""
      for (unit = 100000; unit >= 1; unit /= 10) word = word letters[int(n / unit) % 10 + 1]
      if (n > 0) printf format "\n", before, word
      before = word
    }
  }'
}

# Two clashes bring an override for the underscore, which gives every name with one an entry.
{ each_word 'get_%s_%s' | sort -r; echo 'zA z_a zB z_b'; } > names.c
each_word '# soundalike\nget_%s_%s' | awk -F_ '
  NF == 1 { print }
  NF == 3 { print $0 "\tget underscore " $2 " underscore " $3 "\t1\t2" }
' > entries
printf '# soundalike\nz_%s\tz underscore %s\t1\t2\n' a a b b >> entries
expect_exit 1 --dictionary names.c
cmp entries out

# The old entries give way to the new ones, and merging the result changes nothing.
each_word '# soundalike\r\n%s\told\t1\t2\r\n%s\tmine\t0\t2\r' > mine.dic
each_word '%.0s%s\tmine\t0\t2' | cat entries - > merged.dic
expect_exit 1 --dictionary --merge mine.dic names.c
cmp merged.dic out
expect_exit 1 --dictionary --merge merged.dic names.c
cmp merged.dic out

# Each name is spoken with the next, so the entries come in reverse.
each_word '%s%.0s' > words.c
each_word 'name %s = %s' > rules
expect_exit 0 --rules rules --dictionary words.c
each_word '%s\t%s\t1\t2' | LC_ALL=C sort -r > entries
grep -v '^# soundalike$' out | cmp entries -

# One name waits for all the others, a word at a time.
{ cat words.c; printf 'A_'; tr '\n' _ < words.c; } > wide.c
each_word 'word %s = %.0sand' | awk '{ print $0, $2 }' > piece_rules
expect_exit 0 --rules piece_rules --dictionary wide.c
[ "$(wc -l < out)" -eq 1000002 ]
[ "$(tail -n 1 out | cut -c 1-8)" = A_aaaaaa ]

# The last is spoken with the first, and one line names the whole circle.
echo 'name ejjjjj = aaaaaa' >> rules
expect_exit 2 --rules rules --dictionary words.c
[ ! -s out ]
[ "$(wc -l < err)" -eq 1 ]
sed 's/.* circle: //; s/,//g' err | tr ' ' '\n' | cmp words.c -
