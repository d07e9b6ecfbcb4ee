#!/bin/sh
# Runs README.md's example with the built program, $PROGRAM, and checks that it's as shown there.
set -e

top=$(dirname "$0")/..

run_example() {
  python3 -B "$top/demo/with_services.py" "$PROGRAM" "$top/demo/alerts.csv" --observatory I41 "$@" > report 2> summary
}

# Prints the indented block of README.md that begins with this line.
shown() {
  sed -n "/^    $1\$/,/^\$/s/^    //p" "$top/README.md"
}

run_example
shown 'id,exposure,.*' | diff - "$top/demo/alerts.csv"
shown '{' | diff - report
echo '3 new, 3 ambiguous, 2 known, 0 unchecked' | diff - summary
grep -qF '"rank":1,"alert":"a7"' report

run_example --lights
echo '3 new, 3 ambiguous, 2 known, 0 unchecked, 2 lights' | diff - summary
grep -qF '"rank":1,"kind":"still","alerts":["a6","a7"]' report
shown '{"rank":1,"kind":"still".*' | grep -qFf - report

run_example --settle 1.4
echo '3 new, 2 ambiguous, 3 known, 0 unchecked' | diff - summary
grep -qF '"passed_over":[{"kind":"star","id":"double-b"' report
shown '{"alert":"a3","exposure".*' | grep -qFf - report
