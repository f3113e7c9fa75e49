#!/bin/sh
# Tests the output and exit codes of the built program, $PROGRAM. It runs in an empty folder.
set -eu
testdata=$(dirname "$0")/../testdata

test "$("$PROGRAM" "$testdata/encodings.mbox")" = 'Read 3 messages.'
