#!/bin/sh
# Tests the output and exit codes of the built program, $PROGRAM. It runs in an empty folder.
set -eu
. "$(dirname "$0")/helpers.sh"

expect_text() {
  grep -qF -- "$2" "$1" || { echo "expected '$2' in $1, but got: $(cat "$1")"; exit 1; }
}

mkdir -p shop/tax
printf 'user_name = 1\nuserName = 2\ncfg = 3\n' > shop/cart.py
printf 'config := 4 // Config\n' > shop/tax/rate.go
printf 'word cfg = config\n' > mine
cat > expected <<'END'
Found 2 clashes among 4 names in 2 files.

Clash 1: 2 names sound like "user name", 1 line apart in shop/cart.py.
user_name, on line 1, is written: user, underscore, name.
userName, on line 2, is written: user, cap name.

Clash 2: 2 names sound like "config", in files 1 folder apart.
cfg, on line 3 of shop/cart.py, is written: c f g.
config, on line 1 of shop/tax/rate.go, is written: config.

2 overrides would make every name sound different. Add them to the end of your rules:
name userName = user cap name
name cfg = respelled config
END
expect_exit 1 --rules mine shop
diff expected out

"$PROGRAM" --rules mine --overrides shop >> mine || [ $? = 1 ]
expect_exit 0 --rules mine shop
expect_text out 'Found no clashes among 4 names in 2 files.'

# In a terminal, the line about kept words is heard after a report, and before the other outputs.
echo 'body = Body(big_body)' > kept.py
echo 'marker cap = big' > own
kept='soundalike: kept the usual words in 1 override, since Body would sound like big_body'
[ "$("$PROGRAM" --rules own kept.py 2>&1 | tail -n 1)" = "$kept" ]
[ "$("$PROGRAM" --rules own --overrides kept.py 2>&1 | sed -n 1p)" = "$kept" ]
[ "$("$PROGRAM" --rules own --dictionary kept.py 2>&1 | sed -n 1p)" = "$kept" ]

# A link that's named is followed. A pipe is refused, and isn't waited for.
ln -s shop link
expect_exit 1 link
mkfifo pipe.c
expect_exit 2 pipe.c
expect_text err 'left out pipe.c'

# A link to a file in another language isn't counted, and a second name for one counts once.
mkdir mixed
touch mixed/a.java mixed/b.kt outside.rb
ln mixed/b.kt mixed/again.kt
ln -s ../outside.rb mixed/link.rb
expect_exit 0 mixed
echo 'soundalike: passed over 1 file in other languages: .kt' | diff - err

# A file's name needn't be UTF-8.
mkdir odd
if printf 'a A\n' 2> /dev/null > "odd/$(printf '\377').c"; then expect_exit 1 odd; fi

expect_exit 2 --rules missing a.c
expect_text err 'no such file or folder'

expect_exit 0 --help
expect_text out usage
