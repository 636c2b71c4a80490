#!/bin/sh
# Runs the built program, $PROGRAM, on a month of probes at one a second.
set -eu

python3 "$(dirname "$0")/../examples/make_log.py" stormy 2592000 > log
"$PROGRAM" --all-spells log > report
grep -q '^  3 hidden states .* chosen$' report

# The link that made the log has bad spells of 33.7 probes on average.
grep -Eq '^  Typical length  3[2-5](\.[0-9])? s ' report

# The same lines, first backward and then again, give the same report but for the repeats.
{ sort -rn log; cat log; } | "$PROGRAM" --all-spells > untidy_report
sed 's/^  Repeats  .*/  Repeats       2,592,000/' report | diff - untidy_report

# So does a month in which every answered probe was first given up on, but for the late replies.
awk '$2 == "ok" { print $1, "lost" } { print }' log | "$PROGRAM" --all-spells > late_report
grep -Ev '^  (Repeats|Late replies)  ' report > expected
grep -Ev '^  (Repeats|Late replies)  ' late_report | diff expected -

# With no time off, a long enough --join makes one spell, with every loss from its first to its last.
"$PROGRAM" --join 720h log > joined_report
spells=$(awk '$1 == "Labeled" { print $2 }' report)
grep -q "^  Labeled  *1 in this log (joined from $spells)$" joined_report
listed='^ +[0-9]+ +[0-9]+ '
first=$(grep -E "$listed" report | awk 'NR == 1 { print $1 }')
last=$(grep -E "$listed" report | awk 'END { print $2 }')
lost=$(sed -n "$first,${last}p" log | grep -c lost)
grep -Eq "^ +$first +$last .* $lost of $((last - first + 1))" joined_report
grep -Ev "$listed|^ +(Labeled|First) " report > expected
grep -Ev "$listed|^ +(Labeled|First) " joined_report | diff expected -

# School hours give the same report as a log that's cut by hand. Probe 1 is due as a Monday begins.
clock='--clock 1=2027-02-01T00:00 --by-hour'
"$PROGRAM" $clock --hours 09:00-15:00 --days mon-fri log > school_report
grep -q '^  Left out  2,116,800$' school_report
test "$(grep -Ec '^  [0-9]{2}:00  79,200 .* of 22$' school_report)" = 6
awk '{ hour = int(($1 - 1) / 3600) } hour % 168 < 120 && hour % 24 >= 9 && hour % 24 < 15' log |
  "$PROGRAM" $clock | sed -n '/^Models/,$p' > expected
sed -n '/^Models/,$p' school_report | diff expected -

# Numbers that wrap at 65536 are refused, soon after they first do.
code=0
awk '{ print $1 % 65536, $2 }' log | "$PROGRAM" > wrapped_report 2> err || code=$?
test "$code" = 1
test ! -s wrapped_report
line=$(awk '{ n = $1 % 65536 } n in was && was[n] != $2 { print NR; exit } { was[n] = $2 }' log)
grep -q "^lossburst: line $line: probe $((line % 65536)) .* may have restarted" err
