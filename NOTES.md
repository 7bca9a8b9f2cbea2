# Notes

## Rules that must always hold
1. The frame that I'm told about is the first at which the two runs differ.
2. The field that I'm told about has a bit that differs in that frame.
3. Every shortened reproduction still fails, in the same field, and is no longer than the original.
   Its length is at most the frame that I was first told about, plus the longest delay.
4. A layout that saves the whole state at full width never raises an alarm.
5. I'm never sent to mend a field that my layout saves in full.
6. The same layout, options and seed always give me the same report.
7. When a hunt finds a desync, `--out` holds that hunt's reproduction, unless the file itself can't
   be written.
8. `replay` never passes a match that forces no rewind.
9. The frames, fields and bits that a report prints are the ones that were found.
10. The layout that a fit writes passes a hunt with the same options, and fitting it again the same
    way changes nothing.
11. Every need is exact: with one bit less than a need above 1, that hunt goes wrong in that field,
    at the match and frame that I'm told.
12. A fit changes nothing in my layout but the widths that it reports.
13. Keeping a field makes no difference to any other field's width, or to its line in the report.
14. A pass names every field that isn't saved in full.
15. Saving to `--out` never destroys the report.
16. Once a hunt has told me of a desync, stopping it never leaves me with just an earlier run's
    match in `--out`, unless the file can't be written.

## Other rules
- A frame's state is the one at its start. In the run with rewinds, it's the one that the frame was
  last played from, so a wrong guess that a later rewind puts right isn't a desync.
- A wrong bit counts at once, in the frame that a rewind restores, even if it hasn't affected play.
- In a rewind, a field that's left out keeps its live value, and a narrow one loses its high bits.
- Every late input forces a rewind, even if it was guessed right. Inputs that arrive together share
  one rewind, to the earliest of their frames.
- If several fields differ in that first frame, the one that's named is the first in the order that
  `desync layout` prints, whatever the order of the user's layout.
- Every match starts from the same state. The seed picks only the inputs and the delays.
- A layout is refused if it has an unknown field, lists one twice, or gives one more bits than it has.
- A mistake in the layout is reported before one in the match. An empty layout is allowed.
- A match with no frames is said to have no frames, though it has no late input either.
- Shrinking stops after about `--shrink-work` frames, and the report says if it stopped early. Each
  edit counts as both of its runs in full, even if it's ruled out with less play than that.
- The report is on standard output. The speed, which varies, is on standard error. Its counts of
  rewinds and frames include all of a match that went wrong, though play may have stopped sooner.
- A hunt writes `--out` only if there's a desync, and a fit writes it even if nothing changed. It
  replaces any file but the layout and the one that standard output goes to.
- If the match can't be saved before it's shrunk, standard error has a warning. The exit code goes
  by the last save, so it's still 1 if the reproduction is saved.
- An open stream, such as /dev/stderr or /dev/fd/3, isn't an ordinary file, even if it leads to one.
- A mistake in the layout is reported before a bad `--out`. An `--out` that ends in a slash counts
  as a folder, and a link is judged by where it leads.
- Once part of a report is lost, no more of it is printed. A hunt or a fit with `--out` still saves
  as usual, and exits with 3. If the file fails too, standard error has a line for each.
- A fit's report has a line for each field that changes, in the order that `desync layout` prints.
  Its bits and words, before and after, are always given. It prints no speed.
- A fit replaces a changed width whole, so `+08` may become `9`, and leaves the others as spelled.
  A field that's listed with 0 bits is widened where it stands.
- A fit adds the fields that weren't listed at the end, in the order that `desync layout` prints,
  each as its name, a space, its width and LF. An LF comes before them if the last line has no end.
  A file that's empty, or has only a byte order mark, has no last line.
- A kept field that has at least its need stays as it is, whatever `--trim` and `--spare` say.
- A kept field at 0 bits is short, and is widened to its need, even if the hunt would miss it.
- A `--keep` that names no field is reported before any mistake in a file. Only the first is named.
