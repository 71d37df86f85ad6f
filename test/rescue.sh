#!/bin/sh
# Follows README.md's steps for a journal that record refuses, and checks that no reading is lost.
set -eu
. "$(dirname "$0")/helpers"

start_with_readings() {
  rm -rf data old
  expect_exit 0 "$PROGRAM" data init --slots 8 --every 1m
  readings 1 11 | expect_exit 0 "$PROGRAM" data record
  expect_exit 0 "$PROGRAM" data export
  grep ^reading, out > expected
}

record_is_refused() {
  readings 12 12 | expect_exit 3 "$PROGRAM" data record
  expect_text err "$1"
}

start_afresh() {
  mkdir old && mv data/weather.journal old/
  expect_exit 0 "$PROGRAM" data init --slots 8 --every 1m
  readings 12 12 | expect_exit 0 "$PROGRAM" data record
}

expect_readings() {
  grep ^reading, out | cmp - expected
}

# Takes the next reading's number, if that isn't 12.
expect_one_history() {
  expect_exit 0 "$PROGRAM" data export
  expect_readings
  readings 12 12 | expect_exit 0 "$PROGRAM" data record
  expect_text out "saved #${1:-12} "
}

start_with_readings
printf x | dd of=data/weather.journal bs=1 seek=100 conv=notrunc 2> /dev/null
record_is_refused 'its header is damaged'
expect_exit 0 "$PROGRAM" data rebuild --every 1m
expect_one_history

start_with_readings
printf x | dd of=data/weather.journal bs=1 seek=100 conv=notrunc 2> /dev/null
record_is_refused 'its header is damaged'
start_afresh
expect_exit 3 "$PROGRAM" old export --every 1m
expect_readings

start_with_readings
expect_exit 0 "$PROGRAM" other init --slots 8
dd if=other/weather.journal of=data/weather.journal bs=4096 count=1 conv=notrunc 2> /dev/null
record_is_refused 'most slots hold blocks that belong elsewhere'
mkdir copy && cp data/weather.journal copy/
dd if=/dev/zero of=copy/weather.journal bs=4096 count=1 conv=notrunc 2> /dev/null
expect_exit 3 "$PROGRAM" copy export --every 1m
expect_readings
dd if=/dev/zero of=data/weather.journal bs=4096 count=1 conv=notrunc 2> /dev/null
expect_exit 0 "$PROGRAM" data rebuild --every 1m
expect_one_history

# Here the header is right, and #4 to #8 are overwritten, which counts as the loss of #12 to #16.
start_with_readings
dd if=other/weather.journal of=data/weather.journal bs=4096 skip=4 seek=4 conv=notrunc 2> /dev/null
record_is_refused 'most slots hold blocks that belong elsewhere'
expect_exit 0 "$PROGRAM" data rebuild
sed -i '/^reading,[4-8],/d' expected
expect_one_history 17

# Cutting the file short costs only #8, which was in the last slot.
for change in +100 -100; do
  start_with_readings
  truncate -s "$change" data/weather.journal
  record_is_refused 'but should have 36864'
  mkdir old && mv data/weather.journal old/ && cp old/weather.journal data/
  truncate -s 36864 data/weather.journal
  expect_exit 0 "$PROGRAM" data rebuild
  expect_exit 0 "$PROGRAM" data export
  if [ "$change" = -100 ]; then
    expect_text out 'lost #8: torn'
    sed -i /^reading,8,/d expected
  fi
  expect_one_history
done

start_with_readings
mv data/weather.journal data/moved && ln -s moved data/weather.journal
record_is_refused 'open: Too many levels of symbolic links'
mv "$(realpath data/weather.journal)" data/weather.journal
expect_exit 0 "$PROGRAM" data export
expect_readings
readings 12 12 | expect_exit 0 "$PROGRAM" data record
