#!/bin/sh
# Tests the built program, $PROGRAM. It runs in an empty folder.
set -eu

"$PROGRAM" --help | grep -q usage

code=0
"$PROGRAM" missing.json --gateway 127.0.0.1:1 --state state 2> err || code=$?
test $code = 2
grep -q 'no such file or folder' err

# README.md's calendar is the demo's.
top=$(dirname "$0")/..
"$PROGRAM" "$top/demo/nights.json" --calendar 2027-03-26 | head -n 3 > printed
sed -n 's/^    \(2027-\)/\1/p' "$top/README.md" | diff - printed
