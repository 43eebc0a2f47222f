#!/bin/sh
# Tests the built program, $PROGRAM. It runs in an empty folder.
set -eu

escape=$(printf '\033')

printf 'next\npass\nquit\n' | NO_COLOR= "$PROGRAM" 1 > colored
grep -q "$escape" colored
printf 'next\npass\nquit\n' | NO_COLOR=1 "$PROGRAM" 1 > plain
sed "s/$escape\[[0-9;]*m//g" colored | diff - plain

"$PROGRAM" --help | grep -q usage

# However long a chain is, a trace stops at the first boat that couldn't take you.
{ printf 't '; yes b,k | head -n 2000000 | tr '\n' ' '; } | "$PROGRAM" 1 --dusk | tail -n 2 > traced
printf '%s\n' '  K Kossi (nets) has you on turn 9, at ₦1,800' \
  'Iya Bisi has done you one favor already, and has work to do.' | diff - traced

# With no seed, the earliest dusk finds a map, and one that's earlier is refused.
"$PROGRAM" --dusk-at 110 < /dev/null > output
grep -q '^Turn 0 (dusk 110) ' output
status=0
"$PROGRAM" --dusk-at 1 < /dev/null > output 2> errors || status=$?
test "$status" -eq 2
test ! -s output
echo 'bread: --dusk-at 1 is too early: the earliest without a seed is 110 (see --help)' |
  diff - errors

# A folder can't be read as input.
status=0
"$PROGRAM" 1 < . > output 2> errors || status=$?
test "$status" -eq 2
grep -q '^bread: ' errors
