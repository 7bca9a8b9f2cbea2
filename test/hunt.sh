#!/bin/sh
# Runs hunts and replays with the built program, at their real sizes.
. "$(dirname "$0")/helpers.sh"

begin "--help and layout print their text"
expect_exit 0 desync --help
expect_text out usage
if [ -c /dev/full ]; then expect_exit 3 sh -c 'desync --help > /dev/full'; fi

expect_exit 0 desync layout
expect_text out 'p4.score    12'

begin "the full layout passes a whole hunt, at thousands of rewinds a second or better"
expect_exit 0 desync hunt full
expect_text out 'No desync in 1,000 matches of 3,600 frames'
rate=$(sed 's/.*(\([0-9,]*\) rewinds a second.*/\1/' err | tr -d ,)
[ "$rate" -ge 10000 ] || fail "too slow: $(cat err)"

begin "README.md's first example prints what it shows"
cut_layout 'p2.score 3' > cut
expect_exit 1 desync hunt cut
diff - out <<'END'
Match 1 of seed 1 went wrong.
Desync at frame 503 in p2.score, which has 3 of its 12 bits saved.
  straight  000000001010 = 10
  rewound   000000000010 = 2
                    ^
Shrunk from 3,600 frames to 19, which fails at frame 18 in p2.score.

.      s      .      .      x4
.      w      .      .      x3
.      n      .      .      x2
.      w      .      .      x2
.      e      .      .      x5
.      n      .      .      x2
.+1    .      .      .
END

begin "the full layout passes the longest match, with the longest delays"
expect_exit 0 desync hunt full --matches 2 --frames 65535 --max-delay 255
echo 'n+255 e!+255 s+255 w+255 x65535' > longest
expect_exit 0 desync replay full longest
expect_text out 'No desync in 65,535 frames, with 65,535 rewinds.'

begin "a reproduction of a long match fails where the hunt says, until the layout is mended"
# These top bits only come into use late in a long match.
for cut in 'clock 15' 'p1.score 11' 'p2.score 11' 'p3.score 11' 'p4.score 11'; do
  field=${cut% *}
  cut_layout "$cut" > cut
  expect_exit 1 desync hunt cut --frames 65535 --max-delay 2 --shrink-work 1000000 --out case
  place=$(sed -n 's/.*which fails \(at frame [0-9]*\) in .*/\1/p' out)
  expect_exit 1 desync replay cut case
  expect_text out "Desync $place in $field,"
  expect_exit 0 desync replay full case
done

begin "the longest match is trimmed when it goes wrong at once"
# One try at a match this long takes a sixth of the usual --shrink-work.
cut_layout wind p1.x > cut
expect_exit 1 desync hunt cut --seed 5 --matches 1 --frames 65535 --max-delay 255 --out case
expect_text out 'Desync at frame 0 in wind,'
size=$(sed -n 's/^Shrunk .* to \([0-9,]*\), which.*/\1/p' out | tr -d ,)
[ "$size" -le 255 ] || fail "the reproduction is too long: $(cat out)"

begin "the lanes pass a full layout in another order"
# The tests run vector code a lane at a time. With --thorough, this script runs the instructions
# themselves. Sorting the layout makes its fields cross bytes and words.
sort full > sorted
expect_exit 0 desync hunt sorted --matches 17 --frames 600 --max-delay 255

begin "a hunt of 64 matches finds the same first desync as one of 16, which uses no lanes"
for field in $(sed -n 's/^\([a-z][^ ]*\) .*/\1/p' full); do
  for bits in 0 1; do
    case "$field $bits" in *held\ 1 | has_coin\ 1) continue ;; esac  # That's their full width.
    cut_layout "$field $bits" | sort > cut
    expect_exit 1 desync hunt cut --frames 300 --matches 16
    mv out plain
    expect_exit 1 desync hunt cut --frames 300 --matches 64
    cmp plain out || fail "$field $bits: the lanes and the plain check disagree"
  done
done
