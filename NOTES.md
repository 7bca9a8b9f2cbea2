# Notes

## Rules that must always hold
1. The frame that I'm told about is the first at which the two runs differ, and the field has a bit
   that differs there. A report prints the frames, fields and bits that were found.
2. Every shortened reproduction still fails, in the same field, and is no longer than the original.
   Its length is at most the frame that I was first told about, plus the longest delay.
3. I'm never sent to mend a field that my layout saves in full, so a layout that saves the whole
   state at full width never raises an alarm.
4. The same layout, options and seed always give me the same report.
5. A pass names every field that isn't saved in full.
6. `replay` never passes a match that forces no rewind.
7. When a hunt finds a desync, `--out` gets that hunt's reproduction, and stopping the hunt once it
   has told me of the desync never leaves me with just an earlier run's match. The only exception
   is a file that can't be written.
8. Saving to `--out` never destroys the report.
9. The layout that a fit writes passes a hunt with the same options, and fitting it again the same
   way changes nothing.
10. Every need is exact: with one bit less than a need above 1, that hunt goes wrong in that field,
    at the match and frame that I'm told.
11. A fit changes nothing in my layout but the widths that it reports.
12. Keeping a field makes no difference to any other field's width, or to its line in the report.

## Other rules
- Every match starts from the same state. The seed picks only the inputs and the delays.
- A frame's state is the one at its start. In the run with rewinds, it's the one that the frame was
  last played from, so a wrong guess that a later rewind puts right isn't a desync. A wrong bit
  counts at once, in the frame that a rewind restores, even if it hasn't affected play.
- A late input forces a rewind even if it was guessed right. Inputs that arrive together share one.
- Fields go in the order that `desync layout` prints, whatever the order of the user's layout. That
  decides which is named if several differ in one frame, and the order of a report's lines and of
  the fields that a fit adds.
- Shrinking stops after about `--shrink-work` frames, and the report says if it stopped early. Each
  edit counts as both of its runs in full, even if it's ruled out with less play than that.
- The report is on standard output. A hunt's speed, which varies, is on standard error, and a fit
  prints none. The counts of rewinds and frames there include all of a match that went wrong,
  though play may have stopped sooner.
- Only the first mistake is reported. A `--keep` that names no field comes first, then a mistake in
  the layout, and then one in the match or a bad `--out`. An empty match is said to have no frames,
  not to have no late input. An empty layout isn't a mistake.
- An `--out` that ends in a slash counts as a folder, and a link is judged by where it leads. An
  open stream, such as /dev/stderr or /dev/fd/3, isn't an ordinary file, even if it leads to one.
- If a match can't be saved before it's shrunk, standard error has a warning. The exit code goes by
  the last save, so it's still 1 if the reproduction is saved.
- Once part of a report is lost, no more of it is printed, and the exit code is 3 even if `--out` is
  saved. If that fails too, standard error has a line for each.
- A fit's report gives the bits and words, before and after, even if nothing changed.
- A fit replaces a changed width whole, so `+08` may become `9`. A field that's listed with 0 bits
  is widened where it stands.
- A fit adds a field as its name, a space, its width and LF. An LF comes first if the file's last
  line has no end. A file that's empty, or has only a byte order mark, has no last line.
