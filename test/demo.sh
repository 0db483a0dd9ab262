#!/bin/sh
# Runs the built program, $PROGRAM, on four weeks of the demo's office, and then of a large one.
set -eu
export TZ=UTC
office="$(dirname "$0")/../demo/office.py"

# moves_on DAY: the teams that the plan in the file out moves on that day of the week.
moves_on() { sed -n "/^$1 /,/^\$/s/^  Move \([a-z]*\) .*/\1/p" out | tr '\n' ' '; }

python3 "$office" small
"$PROGRAM" plan --log small/log --windows small/windows.txt --speed 40MB/s > out
test "$(moves_on Wed)" = 'maps permits '
test "$(moves_on Sat)" = 'hr payroll '
grep -A1 '^Sun .*not used' out | grep -q 'Unknown for every team: events were lost'

# 64 teams, with two million changes. At the lower speed they can't all fit.
python3 "$office" large 60
"$PROGRAM" plan --log large/log --windows large/windows.txt --speed 40MB/s > out
grep -q '^Scheduled 64 of 64 teams' out

code=0
"$PROGRAM" plan --log large/log --windows large/windows.txt --speed 10MB/s > out || code=$?
test "$code" = 3
grep -q '^Not scheduled: ' out

test "$("$PROGRAM" week --log large/log | grep -c '^Sun  ····??')" = 64
test "$("$PROGRAM" hours --log large/log --files | wc -l)" -gt 2000000

# The overflow at 02:00 on one Sunday splits every team's weekend, and that of all teams.
"$PROGRAM" week --log large/log --quiet 24h > out
test "$(grep -vc '^  ' out)" = 65
test "$(grep -cx '  Sun 03:00 to Mon 08:00, 29 hours' out)" = 65
test "$(grep -cx '  Fri 17:00 to Sun 02:00, 33 hours' out)" = 62

# Even when the search is cut short, a plan's keep lines give the same schedule again.
plan_large() {
  "$PROGRAM" plan --log large/log --windows large/windows.txt --speed 40MB/s --agreed agreed "$@" \
    || test $? = 3
}

printf 'limit 6\nmoved hr\n' > agreed
plan_large > first
grep -q '^The search was cut short' first
grep -q '^Scheduled 48 of 63 teams' first
plan_large --keep-lines > kept
cat kept >> agreed
plan_large > second
test "$(grep -c ', as agreed$' second)" = 48
test "$(grep -v '^The search' first)" = "$(grep -v '^The search' second | sed 's/, as agreed$//')"

# A lower limit, after 100,000 more lines, gives every place that's left to a kept team.
yes 'avoid 2020-01-01 2020-01-31 maps' | head -n 100000 >> agreed
echo 'limit 5' >> agreed
plan_large --keep-lines > fewer
test "$(wc -l < fewer)" = 40
test "$(grep -cFxf kept fewer)" = 40
