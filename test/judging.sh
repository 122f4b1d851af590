#!/bin/sh
# Judges long files with the built program, and reports that can't be written.
set -e

# exits CODE SUMMARY ARGUMENT...
exits() {
  expected=$1 summary=$2
  shift 2
  code=0
  timeout 20 "$PROGRAM" "$@" > report 2> message || code=$?
  test "$code" = "$expected"
  test "$(cat message)" = "hardround: $summary"
}

# This list has just over a million inputs. Its own answers pass, in well under a second.
search="--from 1 --to 0x1.000008p0 --bits 14"
"$PROGRAM" exp $search | grep '^near' > list
count=$(wc -l < list)
test "$count" -gt 1000000
awk '{ print $2, $3 }' list > results
exits 0 "results $count, wrong 0" exp --judge results
exits 0 "results $count, wrong 0, missing 0, listed $count" exp --judge results $search
test ! -s report

# No comment's CR LF is split between the pieces that a file is read in. A lone CR is still found.
awk '{ printf "# %d\r\n%s\r\n", NR, $0 }' results > commented
exits 0 "results $count, wrong 0" exp --judge - < commented
printf '# 100%%\r1 2\n' >> commented
exits 2 "line $((2 * count + 1)): the comment has a carriage return with no newline after it" \
  exp --judge commented
test ! -s report

# A log that was cut short fails.
head -n 1000000 results \
  | exits 3 "results 1000000, wrong 0, missing $((count - 1000000)), listed $count" \
    exp --judge - $search
awk 'NR > 1000000 { print "missing", $2 }' list | cmp - report

# That log is whole for a list that's limited to it, even in a range with trillions more.
wide="--from 1 --to 2 --bits 14"
head -n 1000000 results > first
exits 0 "results 1000000, wrong 0, missing 0, listed 1000000" \
  exp --judge first $wide --limit 1000000
exits 3 "results 1000000, wrong 0, missing 1, listed 1000001" \
  exp --judge first $wide --limit 1000001
awk 'NR == 1000001 { print "missing", $2 }' list | cmp - report

# Rounded down, every result is wrong for a routine that should round up.
awk '{ print $2, $4 }' list > results
exits 3 "results $count, wrong $count" exp --judge results --mode up
awk '{ print "wrong", $2, $4, $5, 1, $7 == "float" ? $6 : 2 }' list | cmp - report

# A bad last line leaves all of those unreported.
echo 1 >> results
exits 2 "line $((count + 1)): expected an input and its result" exp --judge results --mode up
test ! -s report

# A full disk gives 1, whether the lost line is a wrong result, a near miss or an exact answer.
for case in "0 2:0" "0 1:1" "1 0x1.5bf0a8b145769p+1:0"; do
  code=0 only=${case#*:}
  echo "${case%:*}" | "$PROGRAM" exp --judge - --from "$only" --to "$only" --bits 1 > /dev/full \
    2> message || code=$?
  test "$code" = 1
  grep -q 'the report is incomplete' message
done

# This list is endless, so the report has to start at once, and stop when its reader does.
{ echo 0 1 | "$PROGRAM" exp --judge - --from 0x1p-100 --to 1 --bits 30 || echo $? > code; } \
  | head -n 100000 > report
test "$(grep -c '^missing' report)" = 100000
test "$(cat code)" = 1
