#!/bin/sh
# Sends 200,000 items out, and finds all but 26 of them in a scan that lists each five times, along
# with tags that have never crossed.
set -e

awk 'BEGIN {
  print "time,door,side,tag,rssi"
  for (cart = 0; cart < 1000; cart++) for (step = 0; step < 4; step++) {
    ms = cart * 15000 + step * 500
    time = sprintf("2027-01-07T%02d:%02d:%06.3fZ", ms / 3600000, ms / 60000 % 60, ms % 60000 / 1000)
    side = step < 2 ? "inside" : "outside"
    for (t = 0; t < 200; t++) printf "%s,main,%s,T%d,%d\n", time, side, cart * 200 + t, step % 3 ? -50 : -58
  }
}' | "$PROGRAM" --save register > /dev/null

awk 'BEGIN { print "tag"; for (pass = 0; pass < 5; pass++) for (t = 26; t < 210000; t++) print "T" t }' > scan
"$PROGRAM" --resume register --save register --found scan --stock --overdue 0s < /dev/null > out
[ "$(grep -cF '"event":"overdue"' out)" = 26 ] || { echo "expected 26 overdue lines"; exit 1; }
tail -n 1 out | grep -F '"in":199974,"out":26,"overdue":26,"unseen":0}'

# A later run doesn't need the list.
"$PROGRAM" --resume register --stock --overdue 0s < /dev/null | cmp - out
