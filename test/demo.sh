#!/bin/sh
# Runs the built program, $PROGRAM, on four weeks of the demo's office, and then of a large one.
set -eu
export TZ=UTC
office="$(dirname "$0")/../demo/office.py"

# moves_on DAY: the teams that the plan in the file out moves on that day of the week.
moves_on() { sed -n "/^$1 /,/^\$/s/^  Move \([a-z]*\) .*/\1/p" out | tr '\n' ' '; }

python3 "$office" small
"$PROGRAM" plan --log small/log --windows small/windows.txt --speed 40MB/s > out
test "$(moves_on Wed)" = 'maps permits '
test "$(moves_on Sat)" = 'hr payroll '
grep -A1 '^Sun .*not used' out | grep -q 'Unknown for every team: events were lost'

# 64 teams, with two million changes. At the lower speed they can't all fit.
python3 "$office" large 60
"$PROGRAM" plan --log large/log --windows large/windows.txt --speed 40MB/s > out
grep -q '^Scheduled 64 of 64 teams' out

code=0
"$PROGRAM" plan --log large/log --windows large/windows.txt --speed 10MB/s > out || code=$?
test "$code" = 3
grep -q '^Not scheduled: ' out

test "$("$PROGRAM" week --log large/log | grep -c '^Sun  ····??')" = 64
test "$("$PROGRAM" hours --log large/log --files | wc -l)" -gt 2000000
