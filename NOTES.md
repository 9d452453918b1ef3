# Notes

## Open questions about the spec
None.

## Rules that must always hold
1. No event involves a municipality before its founding or after its end. Such an event is refused.
2. A municipality's line is drawn from its founding to its end, and nowhere else.
3. Every municipality on either date is in exactly one bracket.
4. No land crosses a bracket's edge between the two dates.
5. No bracket could be split in two without breaking rule 4.
6. Partners lie side by side before they join, and unrelated histories are drawn apart.
7. A bracket in the picture encloses its own municipalities and no others.
8. A file with a line that begins as a founding does is never replaced by the program's output.
9. Adding U+00AD, U+200B, U+200E, U+200F, U+2060 or U+FEFF to a name never changes an answer.
10. Every line, arrow, bracket and name in the picture can be seen.

## Other rules
- Names match whatever their case and spacing, and however an accent was typed. Accents count.
- Rule 9's six characters are dropped from names, in the register and in `--only`, so a name that has
  nothing else is a missing name. Notes and the title keep them, and other invisible characters count.
- Lines end with LF or CR LF. Any other line break inside a line is refused, even in a comment.
- A name can't contain `+`, `:`, `->` or `#`. In a note or the title, `#` is ordinary text.
- A merger or a division whose result has a party's name carries that party on. It doesn't found a
  second municipality of that name.
- Two municipalities can't have the same name at once. A name that's free again can be reused.
- The whole register has to be valid, even the part after the later date.
- A municipality can be founded after the register begins. Its land counts as part of its bracket from
  the first date on, and the bracket is marked, because its two lists don't cover the same land.
- Land that goes back where it came from still ties its bracket, since the border may have changed.
- A date before the register's first is refused.
- `compare` refuses an `--only` name whose lineages all begin after the later date, even beside other
  names, and says when the first begins. `draw` draws them without a bracket.
- After "On DATE:", names are in Unicode's order, ignoring case and accents: Zug, Zürich, Zuzwil. Accents
  only break ties, so Ruti comes before Rüti. Letters such as ø, ł and æ are their own, and follow z.
- A bracket has the same number in the text and the picture, with or without `--only`.
- The same register and options always give the same picture.
- A transfer's parties needn't be neighbors in the picture. Its arrow passes over any lines between.
