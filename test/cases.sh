#!/bin/sh
# Runs the built program, $PROGRAM, on each folder of testdata/cases, with the arguments in its `args`.
# The screen, the exit code and every file in out/ have to match its expected.txt, byte for byte.
set -eu
cp -R "$(dirname "$0")/../testdata/cases" .

for case in cases/*; do
  (
    cd "$case"
    code=0
    "$PROGRAM" $(cat args) > stdout 2> stderr || code=$?
    echo "exit code $code"
    for file in stdout stderr out/*; do
      echo "==> $file"
      cat "$file"
    done
  ) > found.txt
  diff -u "$case/expected.txt" found.txt
done
