#!/bin/sh
# Tests the output and exit codes of the built program, $PROGRAM. It runs in an empty folder.
set -eu

# Runs a command, saves what it prints in the files out and err, and checks its exit code.
expect_exit() {
  expected_code=$1
  shift
  code=0
  "$@" > out 2> err || code=$?
  if [ "$code" != "$expected_code" ]; then
    echo "$*: expected exit code $expected_code, but got $code: $(cat err)"
    exit 1
  fi
}

expect_text() {
  grep -qF -- "$2" "$1" || { echo "expected '$2' in $1, but got: $(cat "$1")"; exit 1; }
}

cat > layers <<END
top_km,vp_km_s,vs_km_s
0,5,2.5
END

# B and C are 4 km from A. So a source 3 km beneath A is 5 km from them.
cat > stations <<END
station,latitude,longitude,elevation_m
A,0,120,0
B,0.036175,120,0
C,0,120.035933,0
END

cat > readings <<END
event,station,phase,time
e,A,P,2027-01-08T00:00:00.6Z
e,A,S,2027-01-08T00:00:01.2Z
e,B,P,2027-01-08T00:00:01Z
e,C,P,2027-01-08T00:00:01Z
END

expect_exit 0 "$PROGRAM" --layers layers --stations stations readings
expect_text out 'latitude   0.0000 '
expect_text out 'longitude  120.0000 '
expect_text out 'depth      3.00 km'
expect_text out 'origin     2027-01-08T00:00:00.000Z'

head -n 4 readings > three
expect_exit 1 "$PROGRAM" --layers layers --stations stations - < three
expect_text out 'NOT LOCATED'

expect_exit 2 "$PROGRAM" --layers layers --stations stations missing
expect_text err 'no such file or folder'

# Events are printed in batches. All of them come out in order, and one that fails in the first
# batch still sets the exit code.
{
  cat three
  for number in $(seq 1000); do sed -n "s/^e,/e$number,/p" readings; done
} > many
expect_exit 1 "$PROGRAM" --layers layers --stations stations many
{ echo 'Event e'; seq -f 'Event e%g' 1000; } > names
grep '^Event ' out | diff names -
[ "$(grep -c 'depth      3.00 km' out)" = 1000 ]

# The rows on the page are the file's lines, each once, though the file is read in many pieces.
seq 2 4004 > lines
awk '$1 ~ /^[0-9]+$/ && / (used|rejected: .*)$/ { print $1 }' out | diff lines -

# A catalogue has one header for all its batches. The lines that have no row are on standard error.
head -n 1608 many > two_batches
expect_exit 1 "$PROGRAM" --catalogue --layers layers --stations stations two_batches
{ echo event; seq -f 'e%g' 401; } > names
cut -d , -f 1 out | diff names -
seq 2 1608 > lines
{ sed 's/.*lines: //' err; tail -n +2 out | cut -d , -f 11; } | tr ' ' '\n' | diff lines -

if [ -w /dev/full ]; then
  code=0
  "$PROGRAM" --layers layers --stations stations many > /dev/full 2> err || code=$?
  [ "$code" = 3 ]
  expect_text err 'the output is incomplete'

  code=0
  "$PROGRAM" --catalogue --layers layers --stations stations three > out 2> /dev/full || code=$?
  [ "$code" = 3 ]
  "$PROGRAM" --catalogue --layers layers --stations stations readings > out 2> /dev/full

  # A remark on a far repeat changes no exit code, even if it's lost.
  { cat readings; echo 'e,A,P,2027-02-08T00:00:00Z'; } > reused
  "$PROGRAM" --catalogue --layers layers --stations stations reused > out 2> /dev/full
fi
