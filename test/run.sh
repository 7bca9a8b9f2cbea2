#!/bin/sh
# Runs the built program, $PROGRAM, at its real sizes. It runs in an empty folder.
set -e
set -u

# Runs a command, saves what it prints in the files out and err, and checks its exit code.
expect_exit() {
  expected_code=$1
  shift
  code=0
  "$@" > out 2> err || code=$?
  if [ "$code" != "$expected_code" ]; then
    echo "$*: expected exit code $expected_code, but got $code: $(cat err)"
    exit 1
  fi
}

expect_text() {
  grep -qF -- "$2" "$1" || { echo "expected '$2' in $1, but got: $(cat "$1")"; exit 1; }
}

expect_exit 0 "$PROGRAM" --help
expect_text out usage
if [ -c /dev/full ]; then expect_exit 3 sh -c '"$0" --help > /dev/full' "$PROGRAM"; fi

expect_exit 0 "$PROGRAM" layout
expect_text out 'p4.score    12'
mv out full

# The full layout passes a whole hunt, at thousands of rewinds a second or better.
expect_exit 0 "$PROGRAM" hunt full
expect_text out 'No desync in 1,000 matches of 3,600 frames'
rate=$(sed 's/.*(\([0-9,]*\) rewinds a second.*/\1/' err | tr -d ,)
[ "$rate" -ge 10000 ] || { echo "too slow: $(cat err)"; exit 1; }

# The longest match, with the longest delays.
expect_exit 0 "$PROGRAM" hunt full --matches 2 --frames 65535 --max-delay 255
echo 'n+255 e!+255 s+255 w+255 x65535' > longest
expect_exit 0 "$PROGRAM" replay full longest
expect_text out 'No desync in 65,535 frames, with 65,535 rewinds.'

# These top bits only come into use late in a long match. Each one's reproduction has to fail where
# the hunt says that it does, and pass once the layout is mended.
for cut in 'clock 15' 'p1.score 11' 'p2.score 11' 'p3.score 11' 'p4.score 11'; do
  field=${cut% *}
  sed "s/^$field .*/$cut/" full > cut
  expect_exit 1 "$PROGRAM" hunt cut --frames 65535 --max-delay 2 --shrink-work 1000000 --out case
  place=$(sed -n 's/.*which fails \(at frame [0-9]*\) in .*/\1/p' out)
  expect_exit 1 "$PROGRAM" replay cut case
  expect_text out "Desync $place in $field,"
  expect_exit 0 "$PROGRAM" replay full case
done

# However the report is lost, and the errors with it, --out gets the same reproduction.
sed 's/^p2.score .*/p2.score 3/' full > cut
expect_exit 1 "$PROGRAM" hunt cut --out expected
for loss in '| head -1' '| grep -q Desync' '2>&1 | true' '>&-' '>&- 2>&-' '> /dev/full 2>&1'; do
  case $loss in */dev/full*) [ -c /dev/full ] || continue ;; esac
  echo '.+1 . . .' > case
  sh -c "\"\$0\" hunt cut --out case $loss" "$PROGRAM" > out 2> err || true
  cmp expected case || { echo "--out is wrong after $loss"; exit 1; }
done

# One try at a match this long takes a sixth of the usual --shrink-work, and it still gets trimmed.
grep -v -e '^wind ' -e '^p1.x ' full > cut
expect_exit 1 "$PROGRAM" hunt cut --seed 5 --matches 1 --frames 65535 --max-delay 255 --out case
expect_text out 'Desync at frame 0 in wind,'
size=$(sed -n 's/^Shrunk .* to \([0-9,]*\), which.*/\1/p' out | tr -d ,)
[ "$size" -le 255 ] || { echo "the reproduction is too long: $(cat out)"; exit 1; }

# The tests run vector code a lane at a time. With --thorough, this script runs the instructions
# themselves. Sorting the layout makes its fields cross bytes and words.
sort full > sorted
expect_exit 0 "$PROGRAM" hunt sorted --matches 17 --frames 600 --max-delay 255

# A hunt of 16 matches doesn't use the lanes, and one of 64 has to find the same first desync.
for field in $(sed -n 's/^\([a-z][^ ]*\) .*/\1/p' full); do
  for bits in 0 1; do
    case "$field $bits" in *held\ 1 | has_coin\ 1) continue ;; esac  # That's their full width.
    sed "s/^$field .*/$field $bits/" sorted > cut
    expect_exit 1 "$PROGRAM" hunt cut --frames 300 --matches 16
    mv out plain
    expect_exit 1 "$PROGRAM" hunt cut --frames 300 --matches 64
    cmp plain out || { echo "$field $bits: the lanes and the plain check disagree"; exit 1; }
  done
done
