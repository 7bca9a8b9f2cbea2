# Reviews

## 2027-01-07, of a5eda98
**No bug found.**

### What I tried
- A separate model of the game, the rewinds and the reports, fed with the bots' matches. About 1,700
  random hunts, the replays of their reproductions, and 900 fits agreed with it, byte for byte in
  the reports and in a fit's `--out`. They had 1 to 1,100 matches, delays up to 255, any seed, any
  mix of `--keep`, `--spare` and `--trim`, and shuffled layouts with mixed line ends, byte order
  marks, odd spellings of widths, and comments that look like fields.
- Every field left out, at 1 bit and just short, in matches of 65,535 frames with delays of 1 and
  255. None panicked, and the slowest took 13 s. A clean hunt of that size with delays of 255 takes
  28 s. A fit of 30,000 matches names the same late matches as a hunt, and one core gives the same
  reports as four.
- `--out` as a link, a pipe, a full disk, a file that can't grow, the layout by another name, and
  one file for eight hunts at once. Files that are doubled, swapped, cut short, not UTF-8, or two
  million lines long. Options at and past their limits. All of the given cases pass.

### For the owner to decide
Each of these is deliberate or arguable, but could hurt a user.

1. **A kept field that's short is widened, and gets no spare bits.** This is the open question in
   NOTES.md. With `clock 8`, `fit --keep clock --spare 4 --out fitted` writes `clock 12` and exits
   with 1. The ticket says that it stays at 8. A hunt of `fitted` with `--frames 5000` goes wrong at
   frame 4096, which is the failure that the ticket complains of. Without `--keep`, it would get 16.
2. **`--out` can be left with an earlier reproduction.** Give p1.score 11 bits, run `hunt --frames
   65535 --shrink-work 100000000000 --out case`, and press Ctrl-C once the desync is printed. `case`
   is as it was, and mine then replayed with "No desync". Rule 7 makes no exception for that. A
   clean hunt leaves the old file too, as NOTES.md says.
3. **A reproduction that has lost its last line can pass.** That's often its only late input. Take
   README.md's example without `.+1 . . .`, and `replay` says "No desync in 18 frames, with 0
   rewinds" and exits with 0, for the layout that's still broken. A match with no late input shows
   as little as an empty one, which is refused.
4. **A fit and a hunt can disagree about a field that's left out.** Leave out `wind`, and with
   `--frames 30` a hunt exits with 0, while a fit calls it short and exits with 1. Leave out `p2.x`,
   and with `--matches 1 --frames 3` a hunt is clean, while a fit says "needs 3". The fit errs on the
   safe side.
5. **A layout that's piped in can be overwritten.** `cat game.layout | desync hunt /dev/stdin --out
   game.layout` replaces it with the reproduction, since a pipe doesn't say where it came from. By a
   link or by `<`, it's refused.

## 2027-01-07, second review, of 7554ee6
**No bug found.** The code is the same as in the review above, so I looked where that one didn't.

### What I tried
- Matches that no bot would play. `replay` agreed with a new model, byte for byte, on 4,000 random
  match files with lone delays of up to 255, inputs out of order, repeats, odd spacing and mixed
  line ends. 18 malformed lines were each refused, with their line number.
- The shrinker. About 1,400 reproductions failed in the model at the frame and field that the hunt
  gave. Where it didn't ask for more `--shrink-work`, I found no edit of one frame that still
  failed, in those of up to 70 frames or in 150 more of 64 to 1,025. In 300 hunts with up to five
  narrow scores and clocks, and `--shrink-work` from 0 to 2^63 - 1, none panicked or took a second.
- A processor without AVX-512. A build with `--no-avx512` gave the same reports and reproductions
  in those hunts, and so did the usual build in two hunts under valgrind.
- Millions of matches of one frame, and memory, which was at most 23 MB in four large runs. SIGINT,
  SIGTERM and SIGHUP end a hunt or a fit at once.
- The program piped into itself, a slow reader of a 1 MB reproduction, closed streams, and a layout
  that's replaced during a fit. `--out` as a hard link, a dangling or looping link, a private file,
  a name that's too long or not UTF-8, and the layout by a path through `..`. Odd `--keep` values.

### For the owner to decide
The five points above are still open. These three are arguable too.

6. **A reproduction passes once a field is only partly mended, with no warning.** README.md says to
   replay it as you mend the layout. Save its example, and change `p2.score 3` to 4. `replay` says
   "No desync in 19 frames" and exits with 0, though the same hunt still fails in match 1, at frame
   569. The reproduction for a left-out `rng` passes with `rng 1`. Those answers are true, but a
   clean hunt lists the fields that aren't saved in full, and a clean replay doesn't.
7. **An `--out` in a folder that doesn't exist is only noticed at the end.** `hunt game.layout --out
   nodir/case` hunts and shrinks, says "no such file or folder", and exits with 3. The reproduction
   isn't printed either, so a long hunt has to be run again. A fit also finds out only at the end.
8. **The report is lost without a word if it goes to the same file as `--out`.** After `hunt
   game.layout --out log >> log`, with a desync, `log` has only the reproduction. The exit code is
   1, where lost output is otherwise 3. A fit does the same. `--out /dev/stdout >> log` keeps both.
