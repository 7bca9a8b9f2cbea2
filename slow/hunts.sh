#!/bin/sh
# Times the four hunts that the program was tuned on, and checks them against the plain version's
# answers. They take minutes in a development build, so pass one from `stet build`:
#
#     stet build -o tmp/desync && slow/hunts.sh tmp/desync
set -e
set -u

program=$1
folder=$(mktemp -d)
trap 'rm -r "$folder"' EXIT

"$program" layout > "$folder/full"
sort "$folder/full" > "$folder/sorted"
sed 's/^p2.score .*/p2.score 9/' "$folder/sorted" > "$folder/cut"

# Runs a hunt, and checks that it says this somewhere.
expect_hunt() {
  expected=$1
  shift
  "$program" hunt "$@" > "$folder/out" 2>&1 || true
  grep -F -- "$expected" "$folder/out" || { echo "expected '$expected' from: $*"; exit 1; }
}

expect_hunt '32,727,554 rewinds replayed 162,175,634 frames' "$folder/full" --matches 10000
expect_hunt '32,727,554 rewinds replayed 162,175,634 frames' "$folder/sorted" --matches 10000
expect_hunt '11,939,786 rewinds replayed 135,624,188 frames' "$folder/sorted" \
  --matches 200 --frames 65535 --max-delay 20
expect_hunt 'to 3,742, which fails at frame 3741 in p2.score' "$folder/cut" --frames 65535
