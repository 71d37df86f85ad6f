#!/bin/sh
# Takes the built program through a journal's life, on a real disk.
set -eu
. "$(dirname "$0")/helpers"

mkdir hut
expect_exit 2 "$PROGRAM" hut check
expect_exit 0 "$PROGRAM" hut init --slots 4
[ "$(ls hut)" = weather.journal ]
[ "$(wc -c < hut/weather.journal)" = 20480 ]
expect_exit 0 "$PROGRAM" hut check
expect_text out 'writing resumes at #1'
