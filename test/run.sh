#!/bin/sh
# Tests the output and exit codes of the built program, $PROGRAM. It runs in an empty folder.
set -eu

. "$(dirname "$0")/helpers.sh"

printf 'Room | Jul 2027\nSingle | 80\n' > sheet
expect_exit 0 "$PROGRAM" rates sheet
expect_text out '80.00  80 on line 2 (Single / Jul 2027)'

expect_exit 2 "$PROGRAM" rates missing
expect_text err 'no such file or folder'

expect_exit 0 "$PROGRAM" --help
expect_text out usage
