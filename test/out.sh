#!/bin/sh
# Tries --out on the built program, $PROGRAM, with what a fake disk doesn't have: its real limits,
# standard streams and signals. It runs in an empty folder.
. "$(dirname "$0")/helpers.sh"

desync layout > full

# An --out that's no place for a file is refused at once.
mkdir folder
ln -s nodir/case dangling
for command in hunt fit; do
  for path in nodir/case nodir/ folder full/case dangling; do
    expect_exit 2 desync $command full --out $path
    grep -q "^desync: $path: " err || fail "$path isn't named in: $(cat err)"
    [ ! -s out ] && [ ! -e nodir ] || fail "$command --out $path did some work"
  done
done

# By any name, the file that standard output goes to keeps what it had, and gets the report and then
# what's saved.
cut_layout 'p2.score 3' > cut
options='cut --matches 1 --frames 600'
: > log
ln log hard_link
ln -s log soft_link
for command in hunt fit; do
  expect_exit 1 desync $command $options --out $command.saved
  mv out $command.report
  for name in /dev/stdout /dev/fd/1 log folder/../log '"$PWD/log"' hard_link soft_link; do
    echo earlier > log
    expect_exit 1 sh -c "desync $command $options --out $name >> log"
    echo earlier | cat - $command.report $command.saved | diff - log || fail "--out $name >> log"
    expect_exit 1 sh -c "desync $command $options --out $name > log"
    cat $command.report $command.saved | diff - log || fail "--out $name > log"
  done
done

# On standard output, a reproduction comes straight after the report, with no blank line.
cut_layout 'p3.load 2' > game
expect_exit 1 desync hunt game --frames 100 --seed 7 -o /dev/stdout
diff - out <<'END'
Match 4 of seed 7 went wrong.
Desync at frame 18 in p3.load, which has 2 of its 4 bits saved.
  straight  0100 = 4
  rewound   0000 = 0
             ^
Shrunk from 100 frames to 18, which fails at frame 17 in p3.load.
.      .      .      .      x11
.      .      e      .      x6
.+1    .      .      .
END

# A fitted layout does too, with the user's own spacing, spelling and comments.
cut_layout clock 'rng 032' 'p2.score 0' p4.held | sed -e 's/ *#.*//' -e 's/  */ /' -e '/^$/d' > rest
printf '\tclock  +02\t# clock 2\n# p4.held 1\n%s\n# the end' "$(cat rest)" > game
printf '\tclock  5\t# clock 2\n# p4.held 1\n%s\n# the end\np4.held 1\n' \
  "$(sed 's/^p2.score 0/p2.score 1/' rest)" > fitted
expect_exit 1 desync fit game --matches 2 --frames 20 --max-delay 1 --out /dev/stdout
cat - fitted <<'END' | diff - out
clock 2 -> 5: needs 5. With 4, match 1 goes wrong at frame 16.
p2.score 0 -> 1: needs 1.
p4.held 0 -> 1: needs 1.
Bits 229 -> 234, words 4 -> 4.
The fitted layout has no desync in 2 matches of 20 frames.
More or longer matches might still find one in:
  clock, which has 5 of its 16 bits saved
  p2.score, which has 1 of its 12 bits saved
END

# A hunt that's stopped once it has told of a desync leaves a match that fails in that field.
cut_layout 'p1.score 11' > late
echo '.+1 . . .' > case
sh -c 'echo $$ > pid; exec "$0" "$@"' desync \
  hunt late --matches 1 --frames 65535 --shrink-work 100000000000 --out case 2> err |
  { read -r _ && kill -KILL "$(cat pid)"; } || true
expect_exit 1 desync replay late case
grep -q '^Desync at frame [0-9]* in p1.score,' out || fail "the wrong match was left: $(cat out)"

# Whatever can't be replaced gets only the shrunk match, once.
expect_exit 1 sh -c "desync hunt $options --out /dev/fd/3 3> log"
diff hunt.saved log

ln -s /dev/stderr errors
for name in /dev/stderr errors; do
  expect_exit 1 desync hunt $options --out $name
  sed 1d err | diff hunt.saved -  # The first line is the speed.
done

mkfifo pipe
timeout 60 cat pipe > log &
expect_exit 1 timeout 60 desync hunt $options --out pipe
wait
diff hunt.saved log

# A pipe that has lost its reader is lost output, when it's --out too.
for command in hunt fit; do
  for name in pipe /dev/stdout; do
    expect_exit 3 sh -c "desync $command $options --out $name 3<> pipe > pipe 3<&-"
  done
done
