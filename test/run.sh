#!/bin/sh
# Tests the output and exit codes of the built program, $PROGRAM. It runs in an empty folder.
set -eu
testdata=$(dirname "$0")/../testdata
example=$(dirname "$0")/../example

# Takes an exit code, some text that the program should print, and the program's arguments.
expect() {
  expected_code=$1 expected_text=$2
  shift 2
  code=0
  "$PROGRAM" "$@" > printed 2>&1 || code=$?
  if [ "$code" != "$expected_code" ] || ! grep -qF -- "$expected_text" printed; then
    echo "$*: expected $expected_code and '$expected_text', but got $code and: $(cat printed)"
    exit 1
  fi
}

expect 0 'Printed 3 poems on 4 pages, with 3 proof slips.' \
  "$example/class.mbox" out --teacher lee@school.example --width 48 --height 16
diff -r "$example/printed" out

expect 1 '1 damaged message was left out' "$testdata/encodings.mbox" out
grep -qF '“Café”' out/booklet.txt
expect 0 'Printed 2 poems on 3 pages' "$testdata/maildir" out
expect 0 'Printed 2 poems on 3 pages' "$testdata/folder" out

: > empty.mbox
expect 0 'Printed 0 poems on 1 page' empty.mbox out

expect 2 'no such file or folder' missing out
expect 2 'neither an mbox file nor a message' "$testdata/folder/list.txt" out
expect 2 '--width' empty.mbox out --width 29
expect 3 'empty.mbox' "$testdata/folder" empty.mbox

cp "$testdata/folder/1.eml" out/booklet.txt
expect 2 'the mail would be overwritten' out/booklet.txt out
cmp "$testdata/folder/1.eml" out/booklet.txt

# messages.txt changes nothing as answers, and is never overwritten while it's in use as them.
expect 0 'with 3 proof slips.' "$example/class.mbox" again \
  --teacher lee@school.example --width 48 --height 16 --answers "$example/printed/messages.txt"
diff -r "$example/printed" again
ln -s again/messages.txt linked.txt
for answers in again/messages.txt linked.txt; do
  expect 2 'the answers would be overwritten' "$example/class.mbox" again --answers "$answers"
done
diff -r "$example/printed" again

printf '# caf\351\n' > latin.txt
printf 'drop\n\nmessage 2 ben@school.example\n' > bad.txt
expect 2 'no such file or folder' "$example/class.mbox" refused --answers missing
expect 2 'UTF-8' "$example/class.mbox" refused --answers latin.txt
expect 2 'line 1: this needs a `message` line' "$example/class.mbox" refused --answers bad.txt
grep -qF 'line 3: message 2 has the address ana@school.example' printed
test ! -e refused

# A second file of answers mustn't cancel the first.
printf 'message 5 zoe@school.example\ndrop\n' > monday.txt
printf 'message 4 ben@school.example\nok\n' > friday.txt
expect 2 '--answers' "$example/class.mbox" refused --answers monday.txt --answers friday.txt
expect 2 '--answers' --answers=monday.txt "$example/class.mbox" refused --answers=monday.txt
test ! -e refused
expect 0 'Printed 3 poems' --title=--answers --title Poems --answers monday.txt -- "$example/class.mbox" --answers

# This is the slip that README.md answers.
expect 0 'Printed 3 poems on 4 pages, with 0 proof slips.' "$example/class.mbox" answered \
  --teacher lee@school.example --width 48 --height 16 --answers "$example/answers.txt"
grep -qx '  snow' answered/booklet.txt

# Ana's poem runs on to a second page. --heads takes no value, wherever it comes.
expect 0 'Printed 3 poems' --heads "$example/class.mbox" headed --teacher lee@school.example --height 10
grep -qF 'by Ana Ruiz (continued)' headed/booklet.txt
expect 2 '--heads' empty.mbox headed --heads=yes
expect 0 '--heads' --help
