#!/bin/sh
# Pipes a busy day through the built program: carts of 200 items that go out and come back, past 100
# items that are parked where both antennas hear them. A hundred trips are 4.2 million reads.
set -e
trips=${TRIPS:-100}  # An even number, up to 4,000.

awk 'BEGIN { print "tag,type"; for (t = 0; t < 2000; t++) print "T" t "," (t % 4 ? "sheet" : "towel") }' > items

awk -v trips="$trips" '
  function hear(tag, meters, side, antenna,    level) {
    level = -48 - 8.7 * log((meters - antenna) ^ 2 + 1) + 6 * (rand() - 0.5)
    if (level > -78) printf "%s,main,%s,%s,%.1f\n", time, side, tag, level
  }
  function hear_both(tag, meters) { hear(tag, meters, "inside", -0.7); hear(tag, meters, "outside", 0.7) }
  BEGIN {
    srand(1)
    print "time,door,side,tag,rssi"
    for (ms = 0; ms < trips * 20000; ms += 200) {
      time = sprintf("2027-01-07T%02d:%02d:%06.3fZ", ms / 3600000, ms / 60000 % 60, ms % 60000 / 1000)
      for (t = 0; t < 100; t++) hear_both("P" t, -1 - t / 100)

      trip = int(ms / 20000)
      meters = (ms % 20000 / 1000 - 10) * (trip % 2 ? -1 : 1)
      first = int(trip / 2) % 10 * 200
      for (t = 0; t < 200; t++) hear_both("T" (first + t), meters + t / 200 - 0.5)
    }
  }' | ${TIMER:-} "$PROGRAM" --items items --save register > out

expect_lines() {
  found=$(grep -cF -- "$2" out || true)
  [ "$found" = "$1" ] || { echo "expected $1 lines with $2, but found $found"; exit 1; }
}

counts='"items":200,"counts":{"sheet":150,"towel":50}}'
expect_lines $((trips * 201)) '"event"'
expect_lines $((trips * 200)) '"missed_return":false'
expect_lines $((trips / 2)) "\"direction\":\"exit\",$counts"
expect_lines $((trips / 2)) "\"direction\":\"entry\",$counts"
expect_lines 0 '"tag":"P'

# Every cart came back, and the parked linen isn't listed, so it isn't counted.
"$PROGRAM" --items items --resume register --stock --overdue 0s < /dev/null > out
used=$((trips < 20 ? trips * 100 : 2000))
expect_lines 2 '"event"'
expect_lines 1 "\"towel\",\"in\":$((used / 4)),\"out\":0,\"overdue\":0,\"unseen\":$((500 - used / 4))}"
