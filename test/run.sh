#!/bin/sh
# Runs the built program, $PROGRAM, at its real sizes. It runs in an empty folder.
. "$(dirname "$0")/helpers.sh"

expect_exit 0 desync --help
expect_text out usage
if [ -c /dev/full ]; then expect_exit 3 sh -c 'desync --help > /dev/full'; fi

expect_exit 0 desync layout
expect_text out 'p4.score    12'
mv out full

# The full layout passes a whole hunt, at thousands of rewinds a second or better.
expect_exit 0 desync hunt full
expect_text out 'No desync in 1,000 matches of 3,600 frames'
rate=$(sed 's/.*(\([0-9,]*\) rewinds a second.*/\1/' err | tr -d ,)
[ "$rate" -ge 10000 ] || { echo "too slow: $(cat err)"; exit 1; }

# README.md's first example.
cut_layout 'p2.score 3' > cut
expect_exit 1 desync hunt cut
diff - out <<'END'
Match 1 of seed 1 went wrong.
Desync at frame 503 in p2.score, which has 3 of its 12 bits saved.
  straight  000000001010 = 10
  rewound   000000000010 = 2
                    ^
Shrunk from 3,600 frames to 19, which fails at frame 18 in p2.score.

.      s      .      .      x4
.      w      .      .      x3
.      n      .      .      x2
.      w      .      .      x2
.      e      .      .      x5
.      n      .      .      x2
.+1    .      .      .
END

# The longest match, with the longest delays.
expect_exit 0 desync hunt full --matches 2 --frames 65535 --max-delay 255
echo 'n+255 e!+255 s+255 w+255 x65535' > longest
expect_exit 0 desync replay full longest
expect_text out 'No desync in 65,535 frames, with 65,535 rewinds.'

# These top bits only come into use late in a long match. Each one's reproduction has to fail where
# the hunt says that it does, and pass once the layout is mended.
for cut in 'clock 15' 'p1.score 11' 'p2.score 11' 'p3.score 11' 'p4.score 11'; do
  field=${cut% *}
  cut_layout "$cut" > cut
  expect_exit 1 desync hunt cut --frames 65535 --max-delay 2 --shrink-work 1000000 --out case
  place=$(sed -n 's/.*which fails \(at frame [0-9]*\) in .*/\1/p' out)
  expect_exit 1 desync replay cut case
  expect_text out "Desync $place in $field,"
  expect_exit 0 desync replay full case
done

# However the report is lost, and the errors with it, --out gets the same reproduction.
cut_layout 'p2.score 3' > cut
expect_exit 1 desync hunt cut --out expected
for loss in '| head -1' '| grep -q Desync' '2>&1 | true' '>&-' '>&- 2>&-' '> /dev/full 2>&1'; do
  case $loss in */dev/full*) [ -c /dev/full ] || continue ;; esac
  echo '.+1 . . .' > case
  sh -c "desync hunt cut --out case $loss" > out 2> err || true
  cmp expected case || { echo "--out is wrong after $loss"; exit 1; }
done

# One try at a match this long takes a sixth of the usual --shrink-work, and it still gets trimmed.
cut_layout wind p1.x > cut
expect_exit 1 desync hunt cut --seed 5 --matches 1 --frames 65535 --max-delay 255 --out case
expect_text out 'Desync at frame 0 in wind,'
size=$(sed -n 's/^Shrunk .* to \([0-9,]*\), which.*/\1/p' out | tr -d ,)
[ "$size" -le 255 ] || { echo "the reproduction is too long: $(cat out)"; exit 1; }

# The tests run vector code a lane at a time. With --thorough, this script runs the instructions
# themselves. Sorting the layout makes its fields cross bytes and words.
sort full > sorted
expect_exit 0 desync hunt sorted --matches 17 --frames 600 --max-delay 255

# A hunt of 16 matches doesn't use the lanes, and one of 64 has to find the same first desync.
for field in $(sed -n 's/^\([a-z][^ ]*\) .*/\1/p' full); do
  for bits in 0 1; do
    case "$field $bits" in *held\ 1 | has_coin\ 1) continue ;; esac  # That's their full width.
    cut_layout "$field $bits" | sort > cut
    expect_exit 1 desync hunt cut --frames 300 --matches 16
    mv out plain
    expect_exit 1 desync hunt cut --frames 300 --matches 64
    cmp plain out || { echo "$field $bits: the lanes and the plain check disagree"; exit 1; }
  done
done

# A fit mends five mistakes at once, in a file that has its own order and no last line end.
printf '%s\n' \
  '# mine' 'p4.held 1' 'p4.cooldown 4' 'p4.stun 3' 'p4.score 6' 'p4.load 4' 'p4.facing 2' \
  'p4.y 3' 'p4.x 3' 'p3.cooldown 4' 'p3.stun 3' 'p3.score 12' 'p3.load 4' 'p3.facing 2' \
  'p3.y 3' 'p3.x 3' 'p2.held 1' 'p2.cooldown 4' 'p2.stun 3' 'p2.score 3' 'p2.load 4' \
  'p2.facing 2' 'p2.y 3' 'p2.x 3' 'p1.held 1' 'p1.cooldown 4' 'p1.stun 3' 'p1.score 10' \
  'p1.load 3' 'p1.facing 2' 'p1.y 3' 'p1.x 3' 'has_coin 1' 'coin_square 6' 'calm 7' 'wind 2' \
  'clock 8' 'rng 32' 'dust 64' > mine
printf '# the end' >> mine
cat > risks <<'END'
More or longer matches might still find one in:
  clock, which has 12 of its 16 bits saved
  p1.score, which has 10 of its 12 bits saved
  p2.score, which has 9 of its 12 bits saved
  p4.score, which has 9 of its 12 bits saved
END
expect_exit 1 desync fit mine --out fitted
cat - risks <<'END' | diff - out
clock 8 -> 12: needs 12. With 11, match 1 goes wrong at frame 2048.
p1.load 3 -> 4: needs 4. With 3, match 1 goes wrong at frame 62.
p2.score 3 -> 9: needs 9. With 8, match 33 goes wrong at frame 3450.
p3.held 0 -> 1: needs 1.
p4.score 6 -> 9: needs 9. With 8, match 27 goes wrong at frame 3067.
Bits 229 -> 244, words 4 -> 4.
The fitted layout has no desync in 1,000 matches of 3,600 frames.
END
sed -e 's/^clock 8/clock 12/' -e 's/^p1.load 3/p1.load 4/' -e 's/^\(p[24].score\) ./\1 9/' mine > expected
printf '\np3.held 1\n' >> expected
cmp expected fitted

expect_exit 0 desync hunt fitted
cat - risks <<'END' | diff - out
No desync in 1,000 matches of 3,600 frames, with 3,276,440 rewinds.
END

expect_exit 0 desync fit fitted --out again
cat - risks <<'END' | diff - out
Bits 244 -> 244, words 4 -> 4.
The fitted layout has no desync in 1,000 matches of 3,600 frames.
END
cmp fitted again

# A layout can come from a pipe, and the fitted one is saved though the report is lost.
expect_exit 1 desync fit mine --matches 20 --out expected
for loss in '| true' '>&- 2>&-'; do
  echo earlier > fitted
  sh -c "cat mine | desync fit /dev/stdin --matches 20 --out fitted $loss" 2> err || true
  cmp expected fitted || { echo "--out is wrong after $loss"; exit 1; }
done

# In the longest matches too, a hunt goes wrong just where a fit says that it does with one bit less.
options='--matches 3 --frames 65535 --max-delay 255'
: > empty
expect_exit 1 desync fit empty $options --out fitted
sed -n 's/^\([^ ]*\) .* With \(.*\), match \(.*\) goes wrong at frame \(.*\)\.$/\1 \2 \3 \4/p' out > places
expect_text places 'clock 15 1 '
expect_exit 0 desync hunt fitted $options
grep -e '^clock ' -e '\.score ' places > late
while read -r field bits number frame; do
  cut_layout "$field $bits" > cut
  expect_exit 1 desync hunt cut $options --shrink-work 0
  expect_text out "Match $number of seed 1 went wrong."
  expect_text out "Desync at frame $frame in $field,"
done < late

# --trim doesn't narrow a kept field, and --spare doesn't widen one.
expect_exit 0 desync fit full --trim --keep clock
diff - out <<'END'
p1.score 12 -> 9: needs 9. With 8, match 325 goes wrong at frame 3457.
p2.score 12 -> 9: needs 9. With 8, match 33 goes wrong at frame 3450.
p3.score 12 -> 9: needs 9. With 8, match 102 goes wrong at frame 3461.
p4.score 12 -> 9: needs 9. With 8, match 27 goes wrong at frame 3067.
Bits 256 -> 244, words 4 -> 4.
The fitted layout has no desync in 1,000 matches of 3,600 frames.
More or longer matches might still find one in:
  p1.score, which has 9 of its 12 bits saved
  p2.score, which has 9 of its 12 bits saved
  p3.score, which has 9 of its 12 bits saved
  p4.score, which has 9 of its 12 bits saved
END

cut_layout 'clock 12' 'p1.score 9' 'p2.score 9' > game
expect_exit 0 desync fit game --spare 2 --keep p1.score
diff - out <<'END'
clock 12 -> 14: needs 12. With 11, match 1 goes wrong at frame 2048.
p2.score 9 -> 11: needs 9. With 8, match 33 goes wrong at frame 3450.
Bits 246 -> 250, words 4 -> 4.
The fitted layout has no desync in 1,000 matches of 3,600 frames.
More or longer matches might still find one in:
  clock, which has 14 of its 16 bits saved
  p1.score, which has 9 of its 12 bits saved
  p2.score, which has 11 of its 12 bits saved
END

# The other fields are still mended, and the saved layout doesn't remember what was kept.
cut_layout 'clock 14' 'p2.score 5' p3.held > game
expect_exit 1 desync fit game --spare 1 --trim --keep clock --out fitted
diff - out <<'END'
p1.score 12 -> 10: needs 9. With 8, match 325 goes wrong at frame 3457.
p2.score 5 -> 10: needs 9. With 8, match 33 goes wrong at frame 3450.
p3.score 12 -> 10: needs 9. With 8, match 102 goes wrong at frame 3461.
p3.held 0 -> 1: needs 1.
p4.score 12 -> 10: needs 9. With 8, match 27 goes wrong at frame 3067.
Bits 246 -> 246, words 4 -> 4.
The fitted layout has no desync in 1,000 matches of 3,600 frames.
More or longer matches might still find one in:
  clock, which has 14 of its 16 bits saved
  p1.score, which has 10 of its 12 bits saved
  p2.score, which has 10 of its 12 bits saved
  p3.score, which has 10 of its 12 bits saved
  p4.score, which has 10 of its 12 bits saved
END

expect_exit 0 desync fit fitted --spare 1 --trim
diff - out <<'END'
clock 14 -> 13: needs 12. With 11, match 1 goes wrong at frame 2048.
Bits 246 -> 245, words 4 -> 4.
The fitted layout has no desync in 1,000 matches of 3,600 frames.
More or longer matches might still find one in:
  clock, which has 13 of its 16 bits saved
  p1.score, which has 10 of its 12 bits saved
  p2.score, which has 10 of its 12 bits saved
  p3.score, which has 10 of its 12 bits saved
  p4.score, which has 10 of its 12 bits saved
END

# A new file in a folder that exists is saved. Kept fields that are short get just their needs.
mkdir saved
cut_layout 'clock 8' p2.score > game
expect_exit 1 desync fit game --spare 4 --keep clock --keep p2.score --out saved/new.layout
diff - out <<'END'
clock 8 -> 12: needs 12. With 11, match 1 goes wrong at frame 2048.
p2.score 0 -> 9: needs 9. With 8, match 33 goes wrong at frame 3450.
Bits 236 -> 249, words 4 -> 4.
The fitted layout has no desync in 1,000 matches of 3,600 frames.
More or longer matches might still find one in:
  clock, which has 12 of its 16 bits saved
  p2.score, which has 9 of its 12 bits saved
END
expect_text saved/new.layout 'p2.score 9'
