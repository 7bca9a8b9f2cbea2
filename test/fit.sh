#!/bin/sh
# Runs fits with the built program, at their real sizes.
. "$(dirname "$0")/helpers.sh"

begin "a fit mends five mistakes at once, and its layout passes and needs no more fitting"
untidy_layout > mine
cat > risks <<'END'
More or longer matches might still find one in:
  clock, which has 12 of its 16 bits saved
  p1.score, which has 10 of its 12 bits saved
  p2.score, which has 9 of its 12 bits saved
  p4.score, which has 9 of its 12 bits saved
END
expect_exit 1 desync fit mine --out fitted
cat - risks <<'END' | diff - out
clock 8 -> 12: needs 12. With 11, match 1 goes wrong at frame 2048.
p1.load 3 -> 4: needs 4. With 3, match 1 goes wrong at frame 62.
p2.score 3 -> 9: needs 9. With 8, match 33 goes wrong at frame 3450.
p3.held 0 -> 1: needs 1.
p4.score 6 -> 9: needs 9. With 8, match 27 goes wrong at frame 3067.
Bits 229 -> 244, words 4 -> 4.
The fitted layout has no desync in 1,000 matches of 3,600 frames.
END
sed -e 's/^clock 8/clock 12/' -e 's/^p1.load 3/p1.load 4/' -e 's/^\(p[24].score\) ./\1 9/' \
  mine > expected
printf '\np3.held 1\n' >> expected
cmp expected fitted

expect_exit 0 desync hunt fitted
cat - risks <<'END' | diff - out
No desync in 1,000 matches of 3,600 frames, with 3,276,440 rewinds.
END

expect_exit 0 desync fit fitted --out again
cat - risks <<'END' | diff - out
Bits 244 -> 244, words 4 -> 4.
The fitted layout has no desync in 1,000 matches of 3,600 frames.
END
cmp fitted again

begin "in the longest matches, a hunt with one bit less goes wrong just where a fit says"
options='--matches 3 --frames 65535 --max-delay 255'
: > empty
expect_exit 1 desync fit empty $options --out fitted
sed -n 's/^\([^ ]*\) .* With \(.*\), match \(.*\) goes wrong at frame \(.*\)\.$/\1 \2 \3 \4/p' \
  out > places
expect_text places 'clock 15 1 '
expect_exit 0 desync hunt fitted $options
grep -e '^clock ' -e '\.score ' places > late
while read -r field bits number frame; do
  cut_layout "$field $bits" > cut
  expect_exit 1 desync hunt cut $options --shrink-work 0
  expect_text out "Match $number of seed 1 went wrong."
  expect_text out "Desync at frame $frame in $field,"
done < late

begin "--trim doesn't narrow a kept field"
expect_exit 0 desync fit full --trim --keep clock
diff - out <<'END'
p1.score 12 -> 9: needs 9. With 8, match 325 goes wrong at frame 3457.
p2.score 12 -> 9: needs 9. With 8, match 33 goes wrong at frame 3450.
p3.score 12 -> 9: needs 9. With 8, match 102 goes wrong at frame 3461.
p4.score 12 -> 9: needs 9. With 8, match 27 goes wrong at frame 3067.
Bits 256 -> 244, words 4 -> 4.
The fitted layout has no desync in 1,000 matches of 3,600 frames.
More or longer matches might still find one in:
  p1.score, which has 9 of its 12 bits saved
  p2.score, which has 9 of its 12 bits saved
  p3.score, which has 9 of its 12 bits saved
  p4.score, which has 9 of its 12 bits saved
END

begin "--spare doesn't widen a kept field"
cut_layout 'clock 12' 'p1.score 9' 'p2.score 9' > game
expect_exit 0 desync fit game --spare 2 --keep p1.score
diff - out <<'END'
clock 12 -> 14: needs 12. With 11, match 1 goes wrong at frame 2048.
p2.score 9 -> 11: needs 9. With 8, match 33 goes wrong at frame 3450.
Bits 246 -> 250, words 4 -> 4.
The fitted layout has no desync in 1,000 matches of 3,600 frames.
More or longer matches might still find one in:
  clock, which has 14 of its 16 bits saved
  p1.score, which has 9 of its 12 bits saved
  p2.score, which has 11 of its 12 bits saved
END

begin "the fields that aren't kept are still mended, and the saved layout forgets what was kept"
cut_layout 'clock 14' 'p2.score 5' p3.held > game
expect_exit 1 desync fit game --spare 1 --trim --keep clock --out fitted
diff - out <<'END'
p1.score 12 -> 10: needs 9. With 8, match 325 goes wrong at frame 3457.
p2.score 5 -> 10: needs 9. With 8, match 33 goes wrong at frame 3450.
p3.score 12 -> 10: needs 9. With 8, match 102 goes wrong at frame 3461.
p3.held 0 -> 1: needs 1.
p4.score 12 -> 10: needs 9. With 8, match 27 goes wrong at frame 3067.
Bits 246 -> 246, words 4 -> 4.
The fitted layout has no desync in 1,000 matches of 3,600 frames.
More or longer matches might still find one in:
  clock, which has 14 of its 16 bits saved
  p1.score, which has 10 of its 12 bits saved
  p2.score, which has 10 of its 12 bits saved
  p3.score, which has 10 of its 12 bits saved
  p4.score, which has 10 of its 12 bits saved
END

expect_exit 0 desync fit fitted --spare 1 --trim
diff - out <<'END'
clock 14 -> 13: needs 12. With 11, match 1 goes wrong at frame 2048.
Bits 246 -> 245, words 4 -> 4.
The fitted layout has no desync in 1,000 matches of 3,600 frames.
More or longer matches might still find one in:
  clock, which has 13 of its 16 bits saved
  p1.score, which has 10 of its 12 bits saved
  p2.score, which has 10 of its 12 bits saved
  p3.score, which has 10 of its 12 bits saved
  p4.score, which has 10 of its 12 bits saved
END

begin "kept fields that are short get just their needs, in a new file in a folder that exists"
mkdir saved
cut_layout 'clock 8' p2.score > game
expect_exit 1 desync fit game --spare 4 --keep clock --keep p2.score --out saved/new.layout
diff - out <<'END'
clock 8 -> 12: needs 12. With 11, match 1 goes wrong at frame 2048.
p2.score 0 -> 9: needs 9. With 8, match 33 goes wrong at frame 3450.
Bits 236 -> 249, words 4 -> 4.
The fitted layout has no desync in 1,000 matches of 3,600 frames.
More or longer matches might still find one in:
  clock, which has 12 of its 16 bits saved
  p2.score, which has 9 of its 12 bits saved
END
expect_text saved/new.layout 'p2.score 9'
