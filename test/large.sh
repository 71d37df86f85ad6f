#!/bin/sh
# Takes a journal of the default size past the end of its first lap.
set -eu
. "$(dirname "$0")/helpers"

expect_exit 0 "$PROGRAM" hut init --every 1m
readings 1 10500 | expect_exit 0 "$PROGRAM" hut record
expect_exit 0 "$PROGRAM" hut check
expect_text out 'recovered 10,000 whole readings out of #501 to #10500'

expect_exit 0 "$PROGRAM" hut export --to 2027-01-08T07:01:00Z
readings 501 10500 | awk '{ print "reading," NR + 500 "," $1 ",-5.00,80.00,742.00," $5 ".00," }' > expected
tail -n +2 out | cmp - expected

# A fetch has just the rows that are new, and a gap if the ring has replaced #N or a higher number.
expect_exit 0 "$PROGRAM" hut export --after 5500 --to 2027-01-08T07:01:00Z
tail -n 5000 expected > new
tail -n +2 out | cmp - new
expect_exit 0 "$PROGRAM" hut export --after 499 --to 2027-01-08T07:01:00Z
[ "$(sed -n 2p out)" = 'GAP,,,,,,,no readings before 2027-01-01T08:21:00Z (the ring has replaced older records)' ]
tail -n +3 out | cmp - expected
expect_exit 2 "$PROGRAM" hut export --after 10501
[ ! -s out ]
expect_text err 'writing resumes at #10501'

# A limit on file size has the kernel itself cut a write short, 100 bytes into #10502's page.
limited='import os, resource, sys
resource.setrlimit(resource.RLIMIT_FSIZE, (502 * 4096 + 100,) * 2)
os.execv(sys.argv[1], sys.argv[1:])'
readings 10501 10503 | expect_exit 3 python3 -c "$limited" "$PROGRAM" hut record
[ "$(cat out)" = 'saved #10501 2027-01-08T07:01:00Z' ]
expect_text err 'line 2 was NOT saved, and recording has stopped: pwrite: File too large'
expect_exit 0 "$PROGRAM" hut check
expect_text out 'lost #10502: torn'

# A stuck sender's line is skipped, however long it is.
{ head -c 300000000 /dev/zero; readings 10504 10505; } | expect_exit 1 "$PROGRAM" hut record
[ "$(cat out)" = 'saved #10503 2027-01-08T07:05:00Z' ]
expect_text err "line 1 was NOT saved: it's too long"

# A damaged header hides nothing.
expect_exit 0 "$PROGRAM" hut export --to 2027-01-08T08:00:00Z
mv out expected
printf x | dd of=hut/weather.journal bs=1 seek=100 conv=notrunc 2> /dev/null
expect_exit 3 "$PROGRAM" hut export --to 2027-01-08T08:00:00Z --every 1m
cmp out expected

# A rebuild mends the header, and a bigger ring fills up before any more is replaced.
expect_exit 0 "$PROGRAM" hut rebuild --slots 30000 --every 1m
expect_exit 0 "$PROGRAM" hut export --to 2027-01-08T08:00:00Z
cmp out expected
readings 10506 11505 | expect_exit 0 "$PROGRAM" hut record
expect_exit 0 "$PROGRAM" hut check
expect_text out 'recovered 10,999 whole readings out of #504 to #11503'

# The kernel itself refuses the new file its space.
expect_exit 3 python3 -c "$limited" "$PROGRAM" hut rebuild
[ ! -s out ]
[ "$(cd hut && echo *)" = 'weather.journal weather.journal.1' ]
