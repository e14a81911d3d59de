#!/bin/sh
# Tests the output and exit codes of the built program, $PROGRAM. It runs in an empty folder.
set -eu

echo '2027-01-07T14:00:00Z ttyS0 break' | "$PROGRAM" collect > out
printf 'ready 0\nok 1\n' | diff - out

"$PROGRAM" --help | grep -q usage
