#!/bin/sh
# Runs README.md's example with the built program, $PROGRAM.
set -e

demo=$(dirname "$0")/../demo
python3 -B "$demo/with_services.py" "$PROGRAM" "$demo/alerts.csv" --observatory I41 > report 2> summary
echo '3 new, 3 ambiguous, 2 known, 0 unchecked' | diff - summary
grep -qF '"rank":1,"alert":"a7"' report

python3 -B "$demo/with_services.py" "$PROGRAM" "$demo/alerts.csv" --observatory I41 --lights > report 2> summary
echo '3 new, 3 ambiguous, 2 known, 0 unchecked, 2 lights' | diff - summary
grep -qF '"rank":1,"kind":"still","alerts":["a6","a7"]' report

python3 -B "$demo/with_services.py" "$PROGRAM" "$demo/alerts.csv" --observatory I41 --settle 1.4 > report 2> summary
echo '3 new, 2 ambiguous, 3 known, 0 unchecked' | diff - summary
grep -qF '"passed_over":[{"kind":"star","id":"double-b"' report
