# Rollback Desync Hunter

An online game rewinds and replays frames when an input arrives late, and one bit that isn't saved
can split the players' worlds. `desync` is a test bench for that. It plays a small four-player game
once straight through and once with late inputs, using a *layout* that you edit, which says how many
bits of each field a snapshot saves. If the two runs differ, that's a *desync*. The program names
its frame and field, and trims the inputs to a short reproduction. It can also fit a whole layout,
by finding how many bits each field needs.

## Try it
Build it, get a layout that saves everything, make one field too narrow, and hunt for a desync:

    stet build -o tmp/desync
    tmp/desync layout | sed 's/^p2.score .*/p2.score 3/' > tmp/game.layout
    tmp/desync hunt tmp/game.layout

```text
Match 1 of seed 1 went wrong.
Desync at frame 503 in p2.score, which has 3 of its 12 bits saved.
  straight  000000001010 = 10
  rewound   000000000010 = 2
                    ^
Shrunk from 3,600 frames to 19, which fails at frame 18 in p2.score.

.      s      .      .      x4
.      w      .      .      x3
.      n      .      .      x2
.      w      .      .      x2
.      e      .      .      x5
.      n      .      .      x2
.+1    .      .      .
```

The last seven lines are the reproduction, which is a short match that still fails. You can save it
with `--out`, and replay it as you mend the layout:

    tmp/desync hunt tmp/game.layout --out tmp/case.txt
    tmp/desync replay tmp/game.layout tmp/case.txt

**Once a replay passes, hunt again.** A reproduction is only one short match, so it can pass when a
field is half mended. This one passes with `p2.score 4`, which the hunt still fails at frame 569.
Even a clean hunt doesn't show that a narrow field is safe, since a longer match might overflow it.
So a clean hunt or replay ends by listing the fields that aren't saved in full.

A hunt plays 1,000 matches of 3,600 frames, with inputs up to 8 frames late, and `hunt --help` says
how to change that. On four cores with AVX-512 it takes about 50 ms, at 60 to 100 million rewinds a
second, and with AVX2 about four times as long.

A hunt or a replay exits with 0 for no desync, 1 for a desync, 2 for a bad option or file, and 3 if
output was lost.

## Fit a layout in one go
A hunt names one field and stops. A fit finds how wide every field has to be, and mends them all:

    tmp/desync layout | sed -e 's/^clock .*/clock 8/' -e '/^p3.held/d' > tmp/game.layout
    tmp/desync fit tmp/game.layout --out tmp/fitted.layout

```text
clock 8 -> 12: needs 12. With 11, match 1 goes wrong at frame 2048.
p3.held 0 -> 1: needs 1.
Bits 247 -> 252, words 4 -> 4.
The fitted layout has no desync in 1,000 matches of 3,600 frames.
More or longer matches might still find one in:
  clock, which has 12 of its 16 bits saved
```

A field's *need* is the fewest bits, at least 1, with which a hunt is clean when every other field
is saved in full. `fit` takes a hunt's `--matches`, `--frames`, `--max-delay` and `--seed`, and
10,000 matches take about 1.6 s on four cores.

**A need holds only for the matches that were played.** 20 matches show that a score needs 8 bits,
and 1,000 show 9. So `--spare N` sets each field's target N bits above its need, up to its full
width. A field below its target is widened to it. One above its target is left alone, unless
`--trim` narrows it, which shows how small a snapshot could be.

`--keep FIELD` keeps a width that you chose yourself, such as a clock for longer matches than a fit
plays. `--trim` doesn't narrow that field, and `--spare` doesn't widen it. Give it once for each
field:

    tmp/desync layout > tmp/game.layout
    tmp/desync fit tmp/game.layout --trim --keep clock --out tmp/fitted.layout

A kept field that's below its need, or left out, is still widened, since a fitted layout always
passes its hunt. It gets just its need, with no spare bits, and has its line in the report.

A fit's `--out` gets your own file, with each changed width replaced and every other byte as it was.
Fields that you didn't list are added at the end.

The exit code is 1 if any field was *short*, with fewer bits than its need, and otherwise 0. A field
that's left out is always short, and a kept one can be too. 2 and 3 mean what they do for a hunt.

## Saving with `--out`
A hunt writes `--out` only if it finds a desync, and a fit writes it even if nothing changed. Both
replace what the file had, and both write it even if the report is lost, as after `| head -1`.

- An `--out` that's a folder, or isn't in a folder that exists, is refused before any play.
- So is one that's the layout itself. But a pipe doesn't say where it came from, so after
  `cat game.layout |`, `--out game.layout` is accepted, and replaces your layout.
- If it's the file that standard output goes to, by any name, it's added to after the report, as
  with `--out /dev/stdout`. A file that another program writes, as in `| tee log`, isn't recognized.
- By the time that a hunt prints a desync, the file has the whole failing match, so you can stop a
  long shrink with Ctrl-C. The shrunk match replaces that at the end. An `--out` that isn't an
  ordinary file, or that standard output goes to, gets only the shrunk one.
- If you stop a fit, or a hunt before it has printed a desync, the file may still be an earlier
  run's.

## The files
Layouts and matches are UTF-8 text. A `#` begins a comment, and a line ends with LF, CR LF or CR.

**A layout** has a field and a number of bits on each line. Fields are packed into 64-bit words in
that order, and each past frame is stored as its XOR with the next. A rewind clears the high bits
of a field that's too narrow. It doesn't touch a field that's left out or has 0 bits, which so keeps
its value from the frames that were undone. A layout is refused if it has an unknown field, lists
one twice, or gives one more bits than it has.

**A match** has a frame on each line, with a word for each player: `n`, `e`, `s` or `w` to walk or
`.` to stand, then `!` if dash is held down, then `+3` if the input arrives 3 frames late. A fifth
word such as `x20` repeats the line. Frames count from 0. A match has from 1 to 65,535 frames, and
an input is at most 255 late. Until an input comes, the player is taken to be pressing the same as
before. A match with no late input would pass any layout, so it's refused. `+0` isn't late.

## The game
In Dust Up, four sweepers start in the corners of an 8 by 8 floor, and move in turn in each frame.
Walking onto dust sweeps it into a pan that holds 15, and each speck scores a point back in the
sweeper's own corner. A new press of dash goes three squares, and can't be used for the next 12
frames. Dashing into a rival empties their pan and costs them six turns. Dust falls on every second
frame. Now and then a gust blows it all one square, and drops a coin worth 5 points if there's none.

## How it works
src/main.stet reads the command line. The commands are in src/commands/, with all the code that
reads files, prints or saves, and the rest of src/ only computes.

The *plain check* plays one match both ways and compares every frame. `replay` uses it, and so does
a hunt of up to 16 matches.

A larger hunt plays 64 matches side by side, one in each lane of a vector (src/wide/). Each lane
does all of its match's packing, rewinding and replaying. That code has its own copy of the game's
rules and of the bots that make up the matches. So a change to either has to be made twice, and then
in src/board.stet or src/script.stet, which both copies are proved against.

If no field is left out, where a match goes wrong can be worked out from its straight run alone
(src/forecast.stet). A larger hunt uses that to describe the desync that its rewinds caught, and the
shrinker uses it to judge edits, after ruling most of them out 64 at a time.

A fit uses it too. It plays each match straight through once, without the lanes, and notes the
first match to need each bit of the state (src/needs.stet). That settles every width of every field.

To check a change, run `stet prove --thorough` and then `stet test --thorough --scripts`.
slow/hunts.sh times the four hunts that the program was tuned on.

## What's proved
The three rules in SPEC.md are proved for a replay and for a hunt of any size, with any layout,
inputs and delays:

1. **The frame that's found is the first at which the two runs differ, and the field that's found
   has the first bit that differs there.** If no desync is found, the runs are the same in every
   frame.
2. **Every shortened reproduction still fails,** in the field that was reported, and is no longer
   than the match that it came from. However small `--shrink-work` is, its length is at most the
   frame at which that match went wrong, plus the match's longest delay.
3. **A layout that saves every field at full width never raises an alarm,** in whatever order it
   lists them. In any layout, a field that's listed at its full width is never blamed.

The two runs are defined in src/timeline.stet, which has no packing, XOR or lanes. It's the file to
read to see what these proofs mean. They're about commands that run to their end, so they don't show
that a search ends, or that memory doesn't run out. The rules below are proved too.

**Layouts and rewinds.** A layout's text is accepted just when each line, apart from blanks and
comments, has a known field and a width that fits, and no field is listed twice. Just the bits that
it asks for are saved. Every late input forces a rewind, to the earliest frame that has one
arriving. A rewind clears the high bits of a narrow field, and doesn't touch a field that's left
out.

**Hunts and replays.**
- A hunt stops at the first match that fails, and otherwise plays them all. The shortcuts that make
  it fast find just the desyncs that the plain check would.
- A hunt's search and its shrinking use no clock, file or outside random numbers.
- A report is given the true frame and field for your layout and options, and a reproduction that
  fails in that field.
- `replay` never reports on or passes a match that forces no rewind, and a reproduction always
  forces one.
- A hunt or a replay exits with 1 just for a desync, unless a file or the output fails.

**Fits,** with any layout and options.
- Every need is exact, for widths of 1 or more. With the other fields in full, in any order, the
  hunt is clean just when the field has at least that many bits. With one bit less than a need above
  1, it first goes wrong in that field, at the match and frame that were found. A field that's left
  out or has 0 bits always counts as short, though a small hunt may pass it.
- Each field starts from the width that the file lists, or 0, and ends at the one that `--spare` and
  `--trim` call for. A kept field ends where it started, or at its need if it was short.
- The report is given a change for each field whose width changed, and for no other.
- The kept fields are just those that `--keep` names. Keeping one makes no difference to any other
  field's width, or to the change that the report is given for it.
- A layout with the fitted widths, in any order, passes the hunt, and a second fit with the same
  options finds nothing short and nothing to change.
- A fit exits with 1 just if a field was short, unless a file or the output fails.

**Saving.** A fit, or a hunt that finds a desync, tries to save to `--out` even if the report is
lost. Without `--out`, neither saves anything. Before a hunt tells of a desync, it tries to save a
match that fails in just that way, if it finds `--out` to be an ordinary file. No file is replaced
until the system has said that it isn't the one that standard output goes to.

Three things are checked as the program runs. It panics if a hunt's counts pass 2^63, or if the
shrinker's running cost goes below 0 or above 2^56, and it's proved to panic nowhere else. And the
lanes leap ahead in the random numbers, so each leap is compared with where the numbers really got
to. A match whose leap missed is checked again without the lanes.

## What's only tested
- **The reports' words.** A report prints the answers that it's given: the frames, the field, both
  values, the marks under the bits that differ, and the fields that aren't saved in full. A fit's
  prints its changes in order, and the bits and words before and after. One plain run's counts of
  rewinds and frames are proved, but not how they're added up or passed on.
- **The files.** A file is split into the right lines, and `desync layout` prints the full layout.
  A *saved* reproduction replays as the one that was proved to fail, at the frame that the hunt gave
  for it. A *saved* fit has the fitted widths, and every other byte of your file as it was.
- **Saving.** A save reaches the file, with the same bytes whether or not any output was lost.
  `--out` is refused, added to or found to be an ordinary file just as described above. From the
  moment that a desync is printed, an ordinary file holds a whole match that fails in that field.
- **Mistakes.** Good options and files aren't refused. A bad option, a bad file and lost output get
  the right exit codes and messages.
- **The game.** It follows the rules above, and the bots' matches are varied. The proofs only show
  that both copies of each agree.
- **The search.** A hunt finds each field when it's left out or one bit below its full width, and
  prints the same each time. The lanes do clear a clean match, and their leaps land. A slip in
  either of those would slow a hunt down, and not change its answer.
- **Shrinking.** The report is given the shortened match and not the original, and the shrinker
  keeps the same edits as a plain one. How much shorter a reproduction gets isn't proved. The search
  removes what it can, and may miss a shorter match.
