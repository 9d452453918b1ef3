# Notes

## Open questions about the spec
None.

## Rules that must always hold
Comments in the tests cite these by number.

1. No event involves a municipality before its founding or after its end. Such an event is refused.
2. Every line, arrow, bracket and name in the picture can be seen. A municipality's line is drawn from its
   founding to its end and nowhere else, and can be followed all the way. Lines that only cross don't seem
   to join.
3. Every municipality on either date is in exactly one bracket.
4. No land crosses a bracket's edge between the two dates, and no bracket could be split in two without land
   crossing the new edge.
5. Partners lie side by side before they join, and unrelated histories are drawn apart.
6. A bracket in the picture encloses its own municipalities and no others.
7. `-o` never replaces a file with a line that begins as a founding does, unless the file is in UTF-16, or
   another program saves it just as the output is being written. Nothing protects a file that the shell
   empties, as `> FILE` does.
8. Adding an invisible character to a name, in the register or on the command line, never changes an answer.
   So a name that has nothing else is a missing name. Notes and the title keep such characters. They are all
   that Unicode calls default ignorable, apart from U+200C, U+200D and the variation selectors, which include
   Mongolian's U+180B to U+180D and U+180F.
9. A trace lists every municipality that the changes could have carried the land to or from, and no other.
10. Between the same two dates, A's trace lists B exactly when B's trace back lists A, and "Through
    transfers" agrees.
11. The picture marks exactly what the trace follows.
12. The changes of one day stand beside one date in the margin, and no change stands beside another day's
    date.

## Other rules

### The register
- Lines end with LF or CR LF. Any other line break inside a line is refused, even in a comment.
- In a note or the title, `#` is ordinary text.
- A tab or a no-break space will do for the space after a note's colon, but an invisible character won't.
- A name only passes for two entries if its date is a real one, and its verb is in small letters, with no
  letter, digit, accent or joiner just after it. So `Au (1850-01-01 merge)` is refused, and
  `Au 1850-01-01 merged` isn't.
- The whole register has to be valid, even the part after the later date.

### Brackets and lists
- A date before the register's first is refused.
- Land that goes back where it came from still ties its bracket, since the border may have changed.
- `compare` refuses an `--only` name whose lineages all begin after the later date, even beside other
  names, and says when the first begins. `draw` draws them without a bracket.
- After "On DATE:", names are in Unicode's order, ignoring case and accents: Zug, Zürich, Zuzwil. Accents
  only break ties, so Ruti comes before Rüti. Letters such as ø, ł and æ are their own, and follow z.
- A bracket has the same number in the text and the picture, with or without `--only`.

### Traces
- A municipality gets one paragraph, even if it loses the name and gets it back. The paragraphs are in order
  of the first day with the name, or in a trace back the last.
- A name that's given and lost within one day is on no day. When `trace` or `draw --trace` refuses a name
  that's on no day between the dates, it says when the name was first given.
- A trace follows a change if a municipality left of the arrow may hold the land by then. A trace back is the
  mirror of that.
- A trace back has a "New land" line for each municipality that it reaches and that a `found` brought in
  after the earlier date, even through a transfer. They're in the order of their founding.
- If `--trace` is given twice, the last one counts, as with `--from` and `--to`.

### The picture
- The same register and options always give the same picture.
- A transfer's parties needn't be neighbors. Its arrow passes over any lines between.
- Pointing within 4 pixels of an arrow's shaft shows its entry. Where it passes a dot, the dot shows its own.
- A day's mergers, divisions, renamings and transfers share one row, in all the lineages that lie side by
  side. Its `found` lines have a row above that, and a compared date has a bold row below it.
- A change is level with its date, unless it has to go on a lower tier of the row:
  - It comes after another change of that day to one of its municipalities. Two transfers can still be level
    if neither hides the other, but the later one is never the higher.
  - Its arrow would run behind a name or along another arrow. It may pass a dot.
- Lines that have to cross do so on lower tiers of a division's row, or just below the brackets. A line that
  stands where another has to arrive may first step aside. A trace's marks never change how they cross.
- Of a junction, only the branches that may carry the land are marked. A followed arrow always has the mark
  for transfers. Where paragraphs overlap, the mark for what's reached without a transfer wins.
- On a paragraph's first date, a mark begins at the line's last change of that day, if it has one.
  A mark ends at the later date's row, or, if a trace back starts sooner, at the lineage's next change.
