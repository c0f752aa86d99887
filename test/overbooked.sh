#!/bin/sh
# Collects 600 reservations that ask for a quarter more rope than their 60 reels hold, and name no
# pieces. They're listed longest first, which leaves over 200 unsure. The run has 20 seconds.
set -eu

awk 'BEGIN {
  print "ROPE A 0.05 2"
  for (i = 0; i < 60; i++) print "REEL R" i, "A B 220"
  for (i = 0; i < 600; i++) printf "RESERVED H%d A %.2f\n", i, 50 - 45 * i / 600
}' > stock
awk '/^RESERVED/ { print "collect", $2 }' stock > orders

timeout 20 "$PROGRAM" stock orders > report
test "$(grep -c '^Line ' report)" = 600
