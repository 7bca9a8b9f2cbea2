# Reviews

## 2027-01-07, of a5eda98
**No bug found.**

### What I tried
- A separate model of the game, the rewinds and the reports, fed with the bots' matches. About 1,700
  random hunts, the replays of their reproductions, and 900 fits agreed with it, byte for byte in
  the reports and in a fit's `--out`. They had 1 to 1,100 matches, delays up to 255, any seed, any
  mix of `--keep`, `--spare` and `--trim`, and shuffled layouts with mixed line ends, byte order
  marks, odd spellings of widths, and comments that look like fields.
- Every field left out, at 1 bit and just short, in matches of 65,535 frames with delays of 1 and
  255. None panicked, and the slowest took 13 s. A clean hunt of that size with delays of 255 takes
  28 s. A fit of 30,000 matches names the same late matches as a hunt, and one core gives the same
  reports as four.
- `--out` as a link, a pipe, a full disk, a file that can't grow, the layout by another name, and
  one file for eight hunts at once. Files that are doubled, swapped, cut short, not UTF-8, or two
  million lines long. Options at and past their limits. All of the given cases pass.

### For the owner to decide
Each of these is deliberate or arguable, but could hurt a user.

1. **A kept field that's short is widened, and gets no spare bits.** This is the open question in
   NOTES.md. With `clock 8`, `fit --keep clock --spare 4 --out fitted` writes `clock 12` and exits
   with 1. The ticket says that it stays at 8. A hunt of `fitted` with `--frames 5000` goes wrong at
   frame 4096, which is the failure that the ticket complains of. Without `--keep`, it would get 16.
2. **`--out` can be left with an earlier reproduction.** Give p1.score 11 bits, run `hunt --frames
   65535 --shrink-work 100000000000 --out case`, and press Ctrl-C once the desync is printed. `case`
   is as it was, and mine then replayed with "No desync". Rule 7 makes no exception for that. A
   clean hunt leaves the old file too, as NOTES.md says.
3. **A reproduction that has lost its last line can pass.** That's often its only late input. Take
   README.md's example without `.+1 . . .`, and `replay` says "No desync in 18 frames, with 0
   rewinds" and exits with 0, for the layout that's still broken. A match with no late input shows
   as little as an empty one, which is refused.
4. **A fit and a hunt can disagree about a field that's left out.** Leave out `wind`, and with
   `--frames 30` a hunt exits with 0, while a fit calls it short and exits with 1. Leave out `p2.x`,
   and with `--matches 1 --frames 3` a hunt is clean, while a fit says "needs 3". The fit errs on the
   safe side.
5. **A layout that's piped in can be overwritten.** `cat game.layout | desync hunt /dev/stdin --out
   game.layout` replaces it with the reproduction, since a pipe doesn't say where it came from. By a
   link or by `<`, it's refused.
