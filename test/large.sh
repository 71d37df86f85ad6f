#!/bin/sh
# Takes a journal of the default size past the end of its first lap.
set -eu
. "$(dirname "$0")/helpers"

expect_exit 0 "$PROGRAM" hut init --every 1m
readings 1 10500 | expect_exit 0 "$PROGRAM" hut record
expect_exit 0 "$PROGRAM" hut check
expect_text out 'recovered 10,000 whole readings out of #501 to #10500'

expect_exit 0 "$PROGRAM" hut export --to 2027-01-08T07:01:00Z
readings 501 10500 | awk '{ print "reading," NR + 500 "," $1 ",-5.00,80.00,742.00," $5 ".00," }' > expected
tail -n +2 out | cmp - expected
