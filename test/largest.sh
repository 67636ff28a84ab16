#!/bin/sh
# Runs the built program on every year that it accepts. That takes a few seconds on an optimized
# build, and longer on a development one.
set -eu

examples=$(dirname "$0")/../examples
sed 's/"first_year": 1950/"first_year": 2/; s/"last_year": 2199/"last_year": 9997/' \
  "$examples/formulas.json" > formulas.json

plan() { "$PROGRAM" formulas.json "$examples/pittsburgh.json" "$@" > out; }

expect_equal() {
  [ "$2" = "$3" ] || { echo "$1: expected $3, but got $2"; exit 1; }
}

# Each lunar day starts when the one before it ends.
plan --from 2 --to 9997 --list tithis
expect_equal "gaps and overlaps" \
  "$(awk 'NR > 1 && $1 $2 $3 != end { n++ } { end = $5 $6 $7 } END { print n + 0 }' out)" 0
expect_equal "the first lunar day's end" "$(head -n 1 out | cut -c 28-34)" 0002-01
expect_equal "the last lunar day's end" "$(tail -n 1 out | cut -c 28-34)" 9998-01

# Each date has one sunrise, on that date.
plan --from 2 --to 9997 --list sunrises
expect_equal "dates with a sunrise" "$(awk '$1 == $4 && $1 > last { n++ } { last = $1 } END { print n }' out)" 3650964

# No year's festival goes missing, and a year's entries don't depend on what else was asked for.
plan --from 2 --to 9997
expect_equal "Guru Purnimas" "$(grep -c '  Guru Purnima' out)" 9996
awk -v RS= '/^2034-/' out > among_others
plan --from 2034
awk -v RS= '/^2034-/' out | diff - among_others
grep -qxF '    It ends 59 s after sunrise on 2034-11-22 (07:13:34 EST), which is within the margin of 120 s.' out

# The same goes for festivals that are kept by stretches.
plan_by_stretches() { "$PROGRAM" formulas.json "$examples/pittsburgh_stretches.json" "$@" > out; }
plan_by_stretches --from 2 --to 9997
expect_equal "Ganesha Chaturthis" "$(grep -c '  Ganesha Chaturthi' out)" 9996
expect_equal "Holis" "$(grep -c '^    The festival is kept 1 day after ' out)" 9996
awk -v RS= '/^2044-/' out > among_others
plan_by_stretches --from 2044
awk -v RS= '/^2044-/' out | diff - among_others
grep -qxF '2044-10-19 Wed or 2044-10-20 Thu  Deepavali  [too close to call]' out

# Keeping every festival as late as can be leaves none out, and some cross each new year.
sed 's/"tithi":/"days_after": 30, "tithi":/' "$examples/pittsburgh.json" > later.json
"$PROGRAM" formulas.json later.json --from 2 --to 9997 > out
expect_equal "later Guru Purnimas" "$(grep -c '  Guru Purnima' out)" 9996
awk -v RS= '/^2034-/' out > among_others
"$PROGRAM" formulas.json later.json --from 2034 > out
awk -v RS= '/^2034-/' out | diff - among_others
grep -q '^    The festival is kept 30 days after 2033-12-' out

# Tromsø goes into and out of polar day every year, and is offered the date whose midnight fits.
sed 's/40.44/69.65/; s/-79.81/18.96/; s#America/New_York#Europe/Oslo#; s/"krishna", "tithi": 8/"shukla", "tithi": 8/' \
  "$examples/pittsburgh.json" > tromso.json
"$PROGRAM" formulas.json tromso.json --from 2 --to 9997 > out
expect_equal "polar Janmashtamis" "$(grep -c '  Krishna Janmashtami' out)" 9996
grep -qxF '2031-07-26 Sat or 2031-07-27 Sun  Krishna Janmashtami  [for the committee to decide]' out
rm out

# A reader that leaves ends the run quietly, and output that's lost is reported.
{ "$PROGRAM" formulas.json "$examples/pittsburgh.json" --from 2 --to 9997 2> errors || echo $? > code; } |
  head -n 1 > /dev/null
expect_equal "after a closed pipe" "$(cat code errors)" 141
"$PROGRAM" formulas.json "$examples/pittsburgh.json" --from 2034 >&- 2> errors || echo $? > code
expect_equal "with nowhere to write" "$(cat code)" 2
