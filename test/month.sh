#!/bin/sh
# Runs the built program, $PROGRAM, on a month of probes at one a second.
set -eu

python3 "$(dirname "$0")/../examples/make_log.py" stormy 2592000 > log
"$PROGRAM" --all-spells log > report
grep -q '^  3 hidden states .* chosen$' report

# The link that made the log has bad spells of 33.7 probes on average.
grep -Eq '^  Typical length  3[2-5](\.[0-9])? s ' report

# The same lines, first backward and then again, give the same report but for the repeats.
{ sort -rn log; cat log; } | "$PROGRAM" --all-spells > untidy_report
sed 's/^  Repeats  .*/  Repeats       2,592,000/' report | diff - untidy_report
