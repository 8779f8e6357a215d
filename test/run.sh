#!/bin/sh
# Tests the output and exit codes of the built program, $PROGRAM. It runs in an empty folder.
set -e
set -u

# Runs a command, saves what it prints in the files out and err, and checks its exit code.
expect_exit() {
  expected_code=$1
  shift
  code=0
  "$@" > out 2> err || code=$?
  if [ "$code" != "$expected_code" ]; then
    echo "$*: expected exit code $expected_code, but got $code: $(cat err)"
    exit 1
  fi
}

expect_text() {
  grep -qF -- "$2" "$1" || { echo "expected '$2' in $1, but got: $(cat "$1")"; exit 1; }
}

cat > log <<'END'
time,door,side,tag,rssi
2027-01-07T08:00:00.0Z,main,inside,A1,-58
2027-01-07T08:00:00.5Z,main,inside,A1,-50
2027-01-07T08:00:01.0Z,main,outside,A1,-50
2027-01-07T08:00:01.5Z,main,outside,A1,-58
END
expect_exit 0 "$PROGRAM" log
expect_text out '"direction":"exit","tag":"A1"'

expect_exit 101 sh -c '"$0" log > /dev/full' "$PROGRAM"
expect_text err "couldn't write"

# A register is only saved once the output has been written, however slow its reader is.
expect_exit 0 "$PROGRAM" --save kept log
cp kept before
sed s/01-07/01-08/ log > next
expect_exit 101 sh -c '"$0" --resume kept --save kept next > /dev/full' "$PROGRAM"
expect_exit 101 sh -c '(cat next; echo oops) | "$0" --resume kept --save kept > /dev/full' "$PROGRAM"
cmp kept before

awk 'NR == 1; NR > 1 { for (t = 0; t < 2000; t++) { row = $0; sub("A1", "A" t, row); print row } }' next > many
"$PROGRAM" --resume kept --save kept many | head -n 1 > out
cmp kept before
"$PROGRAM" --resume kept --save kept many | (sleep 3; cmp kept before && cat) > out
expect_text out '"tag":"A1","type":"unknown","missed_return":true'
expect_exit 2 "$PROGRAM" --resume kept log
expect_text err already

mkdir folder
mkfifo pipe
for name in folder pipe /dev/null log; do
  expect_exit 2 "$PROGRAM" --resume before --save $name next
  expect_text err $name
  [ ! -s out ]
done

echo oops >> log
expect_exit 1 "$PROGRAM" log
expect_text err 'log:6: skipped'

# Lost output outranks a skipped line, but not a file that stops the run.
expect_exit 101 sh -c '"$0" log > /dev/full' "$PROGRAM"
expect_text err 'log:6: skipped'
expect_text err "couldn't write"
expect_exit 2 sh -c '"$0" log missing > /dev/full' "$PROGRAM"

# A slow reader loses nothing.
echo oops >> many
{ "$PROGRAM" many 2> err || echo $? > code; } | (sleep 3; cat) > out
[ "$(cat code)" = 1 ] && [ "$(grep -c crossing out)" = 2000 ] || { echo "output was lost"; exit 1; }

expect_exit 2 "$PROGRAM" missing
expect_text err 'no such file or folder'

expect_exit 0 "$PROGRAM" --help
expect_text out usage
