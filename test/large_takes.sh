#!/bin/sh
# Takes each of 10,000 reels, of which 500 are short, while 20,000 reservations are held on them.
# Then every reservation is collected.
set -eu

awk 'BEGIN {
  srand(1)
  held = 0
  for (rope = 0; rope < 500; rope++) {
    print "ROPE K" rope, "0.05 2" > "stock"
    for (i = 0; i < 20; i++) {
      reel = "R" rope "-" i
      print "REEL", reel, "K" rope, "B" int(i / 3), 180 > "stock"
      for (n = 0; n < 2; n++) {
        print "RESERVED H" held, "K" rope, 10 + int(rand() * 20), reel > "stock"
        print "collect H" held++ > "later"
      }
      print "take N" reel, reel > "takes"
    }
    print "short R" rope "-7 7.5" > "later"
  }
}'

cat takes later > orders
"$PROGRAM" stock orders --save next > report
grep -qE '^Reservations let down +[0-9]+ +0$' report
if grep -q RESERVED next; then exit 1; fi

# On both sides, each take is refused or gets its own whole reel. The reservations of a rope fit on
# seven reels, so the other 13 are sold.
awk '
  /^Line / { reel = $3 == "take" ? $5 : "" }
  reel != "" && /  cut / {
    if (!index($0, "cut " (reel ~ /-7$/ ? "172.50" : "180.00") " from " reel ", scrap 0.00")) wrong++
    sold++
  }
  END { exit wrong || sold < 2 * 500 * 13 }
' report
