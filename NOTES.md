# Notes

## Open questions about the spec
None.

## Rules that must always hold
1. No event involves a municipality before its founding or after its end. Such an event is refused.
2. A municipality's line is drawn from its founding to its end, and nowhere else.
3. Every municipality on either date is in exactly one bracket.
4. No land crosses a bracket's edge between the two dates.
5. No bracket could be split in two without breaking rule 4.
6. Partners lie side by side before they join, and unrelated histories are drawn apart.
7. A bracket in the picture encloses its own municipalities and no others.
8. A file with a line that begins as a founding does is never replaced by the program's output.
9. Adding an invisible character to a name never changes an answer. Those are all that Unicode calls default
   ignorable, apart from U+200C, U+200D and the variation selectors.
10. Every line, arrow, bracket and name in the picture can be seen, and every line can be followed from its
    founding to its end. Lines that only cross don't seem to join.
11. A trace lists every municipality that the changes could have carried the land to or from, and no other.
12. Between the same two dates, A's trace lists B exactly when B's trace back lists A, and "Through
    transfers" agrees.
13. The picture marks exactly what the trace follows.
14. The changes of one day stand beside one date in the margin, and no change stands beside another day's
    date.

## Other rules
- Names match whatever their case and spacing, and however an accent was typed. Accents count.
- Rule 9's characters are dropped from names, in the register and on the command line, so a name that
  has nothing else is a missing name. Notes and the title keep them.
- Mongolian's free variation selectors, U+180B to U+180D and U+180F, are variation selectors too, and count.
- Lines end with LF or CR LF. Any other line break inside a line is refused, even in a comment.
- A name can't contain `+`, `:`, `->` or `#`. In a note or the title, `#` is ordinary text.
- A tab or a no-break space will do for the space after a note's colon, but an invisible character won't.
- A name only passes for two entries if its date is a real one, and its verb is in small letters, with no
  letter, digit, accent or joiner just after it. So `Au (1850-01-01 merge)` is refused, and
  `Au 1850-01-01 merged` isn't.
- A merger or a division whose result has a party's name carries that party on. It doesn't found a
  second municipality of that name.
- Two municipalities can't have the same name at once. A name that's free again can be reused.
- The whole register has to be valid, even the part after the later date.
- A municipality can be founded after the register begins. Its land counts as part of its bracket from
  the first date on, and the bracket is marked, because its two lists don't cover the same land.
- Land that goes back where it came from still ties its bracket, since the border may have changed.
- A date before the register's first is refused.
- `compare` refuses an `--only` name whose lineages all begin after the later date, even beside other
  names, and says when the first begins. `draw` draws them without a bracket.
- After "On DATE:", names are in Unicode's order, ignoring case and accents: Zug, Zürich, Zuzwil. Accents
  only break ties, so Ruti comes before Rüti. Letters such as ø, ł and æ are their own, and follow z.
- A bracket has the same number in the text and the picture, with or without `--only`.
- The same register and options always give the same picture.
- A transfer's parties needn't be neighbors in the picture. Its arrow passes over any lines between.
- Pointing within 4 pixels of an arrow's shaft shows its entry. Where it passes a dot, the dot shows its own.
- A day's mergers, divisions, renamings and transfers share one row, in all the lineages that lie side by
  side. Its `found` lines have a row above that, and a compared date has a bold row below it.
- A change is level with its date, unless it has to go on a lower tier of the row:
  - It comes after another change of that day to one of its municipalities. Two transfers can still be level
    if neither hides the other, but the later one is never the higher.
  - Its arrow would run behind a name or along another arrow. It may pass a dot.
- Lines that have to cross do so on lower tiers of a division's row, or just below the brackets. A line that
  stands where another has to arrive may first step aside. A trace's marks never change how they cross.
- A brace in the margin ties a row's tiers to its date.
- Each municipality that's called NAME on some day between the dates, both included, gets one paragraph
  of a trace, even if it loses the name and gets it back. They're in order of the first such day, or in a
  trace back the last. A name that's given and lost within one day is on no day.
- A name that's on no day is refused, by `trace` and `draw --trace`, with the date when it was first given.
- A trace takes the changes after its first date, up to and including its second, in order. It follows one
  if a municipality left of the arrow may hold the land by then. A trace back is the mirror of that.
- A municipality that's reached both with and without a transfer is on the "On" line alone.
- A trace back has a "New land" line for each municipality that it reaches and that a `found` brought in
  after the earlier date, even through a transfer. They're in the order of their founding.
- If `--trace` is given twice, the last one counts, as with `--from` and `--to`.
- Of a junction, only the branches that may carry the land are marked. A followed arrow always has the mark
  for transfers. Where paragraphs overlap, the mark for what's reached without a transfer wins.
- On a paragraph's first date, a mark begins at the line's last change of that day, if it has one.
  A mark ends at the later date's row, or, if a trace back starts sooner, at the lineage's next change.
