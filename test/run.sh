#!/bin/sh
# Runs the built program, $PROGRAM, on the example. It starts in an empty folder.
set -eu
example=$(dirname "$0")/../example

"$PROGRAM" "$example/stock.txt" "$example/orders.txt" > report
diff "$example/report.txt" report

# A report that can't be written is a failure.
code=0
"$PROGRAM" "$example/stock.txt" "$example/orders.txt" > /dev/full 2> err || code=$?
test "$code" = 3
grep -q 'the report is incomplete' err
