#!/bin/sh
# Here 600 reservations name no pieces, and ask for a quarter more rope than their 60 reels hold. So
# up to 233 are unsure, and they're tried again after most orders. Each run has 20 seconds, however
# the reservations are listed and whatever is done with them.
set -eu

# Lists the reservations, with this awk expression giving the number of the one on line i.
write_stock() {
  awk 'BEGIN {
    print "ROPE A 0.05 2"
    for (i = 0; i < 60; i++) print "REEL R" i, "A B 220"
    for (i = 0; i < 600; i++) {
      number = '"$1"'
      printf "RESERVED H%d A %.2f\n", number, 50 - 45 * number / 600
    }
  }' > stock
}

awk 'BEGIN {
  for (i = 0; i < 600; i++) {
    print "collect H" i > "collect"
    print "collect H" (599 - i) > "collect_backward"
    print "cancel H" i > "cancel"
    print "cancel H" (599 - i) > "cancel_backward"
  }
  for (i = 0; i < 60; i++) print "take T" i, "R" i "\nshort R" i, 1 > "take_and_short"
}'

longest_first='i'
shortest_first='599 - i'
evens_then_odds='i < 300 ? 2 * i : 2 * i - 599'
scattered='i * 247 % 600'
for listing in "$longest_first" "$shortest_first" "$evens_then_odds" "$scattered"; do
  write_stock "$listing"
  for orders in collect collect_backward cancel cancel_backward take_and_short; do
    echo "$orders, with the reservations listed by $listing"
    timeout 20 "$PROGRAM" stock "$orders" > report
    test "$(grep -c '^Line ' report)" = "$(grep -c . "$orders")"
  done
done
