#!/bin/sh
# Runs 100,000 orders against 10,000 reels of 500 ropes, until most of the stock is gone, and then
# checks the report and the saved stock without the program's help.
set -eu

awk 'BEGIN {
  srand(1)
  for (rope = 0; rope < 500; rope++) {
    print "ROPE K" rope, "0.05 2" > "stock"
    for (i = 0; i < 20; i++) print "REEL R" rope "-" i, "K" rope, "B" int(i / 3), 180 > "stock"
  }
  for (n = 0; n < 100000; n++) {
    size = rand() < 0.2 ? "2x" (2 + int(rand() * 25)) : 1 + int(rand() * 200) / 4
    kind = rand()
    if (n % 200 == 0) print "short R" (n / 200) "-0 7.5" > "orders"
    else if (kind < 0.2 && first < last) print (kind < 0.16 ? "collect" : "cancel"), "H" first++ > "orders"
    else if (kind < 0.45) print "reserve H" last++, "K" int(rand() * 500), size > "orders"
    else print "sell N" n, "K" int(rand() * 500), size > "orders"
  }
}'

"$PROGRAM" stock orders --save next > report
test "$(grep -c '^Line ' report)" = 100000
grep -q '^  old .*IN PIECES' report

# An outcome's later lines are indented, and don't repeat its side.
awk '/^[^ ]/ { side = "" } /^  (old|new) / { side = $1 } side == "new"' report > new_side
if grep -E 'IN PIECES|MIXED BATCHES|NO ROPE|UNSURE|CHECK' new_side; then exit 1; fi

# What the new side's cuts took, and what's in the saved stock, add up to the measured stock.
awk '
  function centimeters(word) { sub(/\./, "", word); return word + 0 }
  $1 == "REEL" || $1 == "OFFCUT" { total += centimeters($5) }
  /  cut / { for (i = 1; i <= NF; i++) if ($i ~ /^[0-9]+\.[0-9][0-9]$/) total += centimeters($i) }
  END { exit total != 500 * (20 * 18000 - 750) }
' next new_side
