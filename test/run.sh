#!/bin/sh
# Runs the built program, $PROGRAM, on the example. It starts in an empty folder.
set -eu
example=$(dirname "$0")/../example

"$PROGRAM" "$example/stock.txt" "$example/orders.txt" > report
diff "$example/report.txt" report

# A report that can't be written is a failure.
code=0
"$PROGRAM" "$example/stock.txt" "$example/orders.txt" > /dev/full 2> err || code=$?
test "$code" = 3
grep -q 'the report is incomplete' err

# The saved stock is the next run's input, and is never replaced.
"$PROGRAM" "$example/stock.txt" "$example/orders.txt" --save next > report
grep -qx 'REEL R2 POLY12 B42 39.90' next
"$PROGRAM" next /dev/null --save same > report
diff next same
code=0
"$PROGRAM" next /dev/null --save next 2> err || code=$?
test "$code" = 3
