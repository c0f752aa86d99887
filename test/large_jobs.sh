#!/bin/sh
# Reserves one job of 100,000 items on 10,000 reels, of which 500 are short, and collects it from
# the saved stock. The same job is first refused for its very last item.
set -eu

awk 'BEGIN {
  srand(1)
  for (rope = 0; rope < 500; rope++) {
    print "ROPE K" rope, "0.05 2" > "stock"
    for (i = 0; i < 20; i++) print "REEL R" rope "-" i, "K" rope, "B" int(i / 3), 180 > "stock"
    print "short R" rope "-0 7.5" > "shorts"
  }
  for (n = 0; n < 100000; n++) printf " K%d %d", n % 500, 1 + int(rand() * 20) > "items"
}'

{ echo "sell Tern $(cat items) K499 181"; echo "reserve Gull $(cat items)"; cat shorts; } > orders
"$PROGRAM" stock orders --save next > report
grep -q 'item 100001 (K499 181.00): refused: no piece is long enough$' report
grep -qE '^Sales refused +0 +100001$' report
grep -qE '^Cuts +[0-9]+ +0$' report
test "$(grep -cE '^RESERVED Gull K[0-9]+ [0-9.]+ R' next)" = 100000

echo 'collect Gull' > orders
"$PROGRAM" next orders --save last > report
grep -qE '^Orders supplied as asked +[0-9]+ +100000$' report
grep -qE '^Jobs supplied as asked +[01] +1$' report
if grep -q RESERVED last; then exit 1; fi
