#!/bin/sh
# Runs the built program, $PROGRAM, with options that end it before it simulates anything.
. "$(dirname "$0")/helpers.sh"

# Help that can't be written is reported, as a report is.
if [ -w /dev/full ]; then
  for option in --help -h; do
    expect_error 1 'the help was lost: "standard output": the disk is full' $option > /dev/full
  done
fi
