#!/bin/sh
# Takes the built program through a journal's life, on a real disk.
set -eu
. "$(dirname "$0")/helpers"

mkdir hut
expect_exit 2 "$PROGRAM" hut check
expect_exit 0 "$PROGRAM" hut init --slots 4
[ "$(ls hut)" = weather.journal ]
[ "$(wc -c < hut/weather.journal)" = 20480 ]
expect_exit 0 "$PROGRAM" hut check
expect_text out 'writing resumes at #1'

readings 1 6 > in
expect_exit 0 "$PROGRAM" hut record < in
[ "$(grep -c '^saved' out)" = 6 ]
[ "$(wc -c < hut/weather.journal)" = 20480 ]

# Tear #6, which is in the second slot.
printf snow | dd of=hut/weather.journal bs=1 seek=8220 conv=notrunc 2> /dev/null
readings 7 7 | expect_exit 0 "$PROGRAM" hut record
expect_text err 'lost #6: torn'
expect_exit 0 "$PROGRAM" hut export --from 2027-01-01T00:00:00Z --to 2027-01-01T00:08:00Z
diff - out <<END
kind,number,time,temperature_c,humidity_percent,pressure_hpa,wind_m_s,note
GAP,,,,,,,no readings before 2027-01-01T00:04:00Z (the ring has replaced older records)
reading,4,2027-01-01T00:04:00Z,-5.00,80.00,742.00,4.00,
reading,5,2027-01-01T00:05:00Z,-5.00,80.00,742.00,5.00,
GAP,,,,,,,lost #6: torn by a cut write or damaged since
reading,7,2027-01-01T00:07:00Z,-5.00,80.00,742.00,7.00,
END

printf '2027-01-01T00:08:00Z -5 80 742 1' | expect_exit 1 "$PROGRAM" hut record
[ ! -s out ]

cp hut/weather.journal before
expect_exit 0 "$PROGRAM" hut drill
expect_exit 2 "$PROGRAM" hut init
cmp before hut/weather.journal
[ "$(ls hut)" = weather.journal ]

# Syncing the folder wouldn't make the name that a link leads to durable.
mv hut/weather.journal hut/moved
ln -s moved hut/weather.journal
expect_exit 3 "$PROGRAM" hut record < in
cmp before hut/moved
rm hut/weather.journal

head -c 20000 before > hut/weather.journal
expect_exit 3 "$PROGRAM" hut record < in
expect_text err 'it has 20000 bytes, but should have 20480'
