#!/bin/sh
# Runs the built program, $PROGRAM, on long logs that are easy to misjudge.
set -eu

here=$(dirname "$0")
python3 "$here/../examples/make_log.py" steady 604800 > steady
troubled_week() { python3 "$here/add_trouble.py" "$@" < steady; }

# Just one of the report's rows has to meet this awk condition. Its figures have no commas or %.
expect_row() {
  if [ "$(tr -d ',%' < report | awk "$1" | wc -l)" -ne 1 ]; then
    echo "expected a row with $1, but got: $(cat report)"
    exit 1
  fi
}

# One outage doesn't hide 200 dropouts.
troubled_week 6 200 1800 600 | "$PROGRAM" > report
expect_row '/chosen$/ && $(NF - 2) >= -62014'
expect_row '$1 == "Estimate" && 43 <= $NF && $NF <= 45'
expect_row '$1 == "Labeled" && 190 <= $2 && $2 <= 210'

# With a longer shower and outage, no state is left for the dropouts, and the report has to warn.
troubled_week 6 200 7200 3600 | "$PROGRAM" > report
expect_row '/^  The estimate is far from what was seen/'

# So it does if the lines are too far apart to show any dropout.
python3 "$here/../examples/make_log.py" bursty 2592000 | awk 'NR % 60 == 0' | "$PROGRAM" > report
expect_row '/^  Fewer than 10 whole lessons were logged/'

# Ten dead minutes a day, after a bursty week, leave its bursts as they were.
{
  python3 "$here/../examples/make_log.py" bursty 604800
  awk 'BEGIN { for (d = 8; d < 15; d++) for (i = 1; i <= 600; i++) print 86400 * d + i, "lost" }'
} | "$PROGRAM" > report
expect_row '/chosen$/ && $(NF - 2) >= -30470'
expect_row '$1 == "Estimate" && 2.4 <= $NF && $NF <= 2.6'
expect_row '/^  good .* 8\.[4-6] min$/'
expect_row '/^  bad +80\..* s$/ && 9.7 <= $4 && $4 <= 10.3'
expect_row '/^  bad +>99\.99 +0\.69 /'

# Scattered loss makes no spells, even if the chosen model calls it bad.
troubled_week 3 100 0 0 | "$PROGRAM" > report
expect_row '$1 == "Labeled" && 95 <= $2 && $2 <= 110'

# Nor does regular loss, but for the log's last probe, which may be the start of one.
awk 'BEGIN { for (n = 1; n <= 86400; n++) print n, (n % 10 ? "ok" : "lost") }' | "$PROGRAM" > report
expect_row '$1 == "Labeled" && $2 == 1'
expect_row '$1 == 86400 && /may be longer$/'
