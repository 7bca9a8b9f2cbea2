#!/bin/sh
# Tries --out on the built program, with what a fake disk doesn't have: its real limits, standard
# streams and signals.
. "$(dirname "$0")/helpers.sh"

options='cut --matches 1 --frames 600'

# Writes the layout that $options names, and what a hunt and a fit print and save for it when --out
# is an ordinary file, as hunt.report, hunt.saved, fit.report and fit.saved.
run_as_usual() {
  cut_layout 'p2.score 3' > cut
  for usual in hunt fit; do
    expect_exit 1 desync $usual $options --out $usual.saved
    mv out $usual.report
  done
}

begin "an --out that's no place for a file is refused at once"
mkdir folder
ln -s nodir/case dangling
for command in hunt fit; do
  for path in nodir/case nodir/ folder full/case dangling; do
    expect_exit 2 desync $command full --out $path
    grep -q "^desync: $path: " err || fail "$path isn't named in: $(cat err)"
    [ ! -s out ] && [ ! -e nodir ] || fail "$command --out $path did some work"
  done
done

begin "by any name, standard output's file keeps what it had, then gets the report and the save"
run_as_usual
mkdir folder
: > log
ln log hard_link
ln -s log soft_link
for command in hunt fit; do
  for name in /dev/stdout /dev/fd/1 log folder/../log '"$PWD/log"' hard_link soft_link; do
    echo earlier > log
    expect_exit 1 sh -c "desync $command $options --out $name >> log"
    echo earlier | cat - $command.report $command.saved | diff - log || fail "--out $name >> log"
    expect_exit 1 sh -c "desync $command $options --out $name > log"
    cat $command.report $command.saved | diff - log || fail "--out $name > log"
  done
done

begin "on standard output, a reproduction comes straight after the report, with no blank line"
cut_layout 'p3.load 2' > game
expect_exit 1 desync hunt game --frames 100 --seed 7 -o /dev/stdout
diff - out <<'END'
Match 4 of seed 7 went wrong.
Desync at frame 18 in p3.load, which has 2 of its 4 bits saved.
  straight  0100 = 4
  rewound   0000 = 0
             ^
Shrunk from 100 frames to 18, which fails at frame 17 in p3.load.
.      .      .      .      x11
.      .      e      .      x6
.+1    .      .      .
END

begin "on standard output, a fitted layout keeps the user's spacing, spelling and comments"
cut_layout clock 'rng 032' 'p2.score 0' p4.held |
  sed -e 's/ *#.*//' -e 's/  */ /' -e '/^$/d' > rest
printf '\tclock  +02\t# clock 2\n# p4.held 1\n%s\n# the end' "$(cat rest)" > game
printf '\tclock  5\t# clock 2\n# p4.held 1\n%s\n# the end\np4.held 1\n' \
  "$(sed 's/^p2.score 0/p2.score 1/' rest)" > fitted
expect_exit 1 desync fit game --matches 2 --frames 20 --max-delay 1 --out /dev/stdout
cat - fitted <<'END' | diff - out
clock 2 -> 5: needs 5. With 4, match 1 goes wrong at frame 16.
p2.score 0 -> 1: needs 1.
p4.held 0 -> 1: needs 1.
Bits 229 -> 234, words 4 -> 4.
The fitted layout has no desync in 2 matches of 20 frames.
More or longer matches might still find one in:
  clock, which has 5 of its 16 bits saved
  p2.score, which has 1 of its 12 bits saved
END

begin "however a hunt's report is lost, and the errors with it, --out gets the same reproduction"
cut_layout 'p2.score 3' > cut
expect_exit 1 desync hunt cut --out expected
for loss in '| head -1' '| grep -q Desync' '2>&1 | true' '>&-' '>&- 2>&-' '> /dev/full 2>&1'; do
  case $loss in */dev/full*) [ -c /dev/full ] || continue ;; esac
  echo '.+1 . . .' > case
  sh -c "desync hunt cut --out case $loss" > out 2> err || true
  cmp expected case || fail "--out is wrong after $loss"
done

begin "a fit of a piped layout is saved though its report is lost"
untidy_layout > mine
expect_exit 1 desync fit mine --matches 20 --out expected
for loss in '| true' '>&- 2>&-'; do
  echo earlier > fitted
  sh -c "cat mine | desync fit /dev/stdin --matches 20 --out fitted $loss" 2> err || true
  cmp expected fitted || fail "--out is wrong after $loss"
done

begin "a hunt that's stopped once it has told of a desync leaves a match that fails in that field"
cut_layout 'p1.score 11' > late
echo '.+1 . . .' > case
sh -c 'echo $$ > pid; exec "$0" "$@"' desync \
  hunt late --matches 1 --frames 65535 --shrink-work 100000000000 --out case 2> err |
  { read -r _ && kill -KILL "$(cat pid)"; } || true
expect_exit 1 desync replay late case
grep -q '^Desync at frame [0-9]* in p1.score,' out || fail "the wrong match was left: $(cat out)"

begin "whatever can't be replaced gets only the shrunk match, once"
run_as_usual
expect_exit 1 sh -c "desync hunt $options --out /dev/fd/3 3> log"
diff hunt.saved log

ln -s /dev/stderr errors
for name in /dev/stderr errors; do
  expect_exit 1 desync hunt $options --out $name
  sed 1d err | diff hunt.saved -  # The first line is the speed.
done

mkfifo pipe
timeout 60 cat pipe > log &
expect_exit 1 timeout 60 desync hunt $options --out pipe
wait
diff hunt.saved log

begin "a pipe that has lost its reader is lost output, when it's --out too"
cut_layout 'p2.score 3' > cut
mkfifo pipe
for command in hunt fit; do
  for name in pipe /dev/stdout; do
    expect_exit 3 sh -c "desync $command $options --out $name 3<> pipe > pipe 3<&-"
  done
done
