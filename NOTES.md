# Notes

## Open questions
- **When do two runs differ?** SPEC.md doesn't say whether a wrong bit counts before it has
  affected play. Here it counts at once, in the frame that a rewind restores. Waiting would name
  the field that the damage had spread to, and not the one that was saved wrongly.
- **What does a rewind do with bits that weren't saved?** Here a field that's left out keeps the
  value that it had just before the rewind, and a field that's saved too narrowly loses its high
  bits. Those are what the two mistakes do in a real game's loader.

## Rules that must always hold
1. The frame that I'm told about is the first at which the two runs differ.
2. The field that I'm told about has a bit that differs in that frame.
3. Every shortened reproduction still fails, in the same field, and is no longer than the original.
4. A layout that saves the whole state at full width never raises an alarm.
5. I'm never sent to mend a field that my layout saves in full.
6. The same layout, options and seed always give me the same report.
