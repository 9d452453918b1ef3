# Reviews

## 2027-01-08, at f603bd0: no bug found

### What I tried
- 6,000 random registers with crowded days, reused names and late foundings, against a model written
  for this review. It checked `compare`, `trace` both ways, and the SVG by its coordinates: each change's
  row, each bracket's members, the followed arrows, and that no name, arrow, branch or bracket runs into
  another. On 2,000 of them it also checked the marks at the trace's far date. Nothing differed.
- Four pictures in Chromium, among them a day with four tiers, and an arrow that passes a dot.
- Odd text: markup and noncharacters in names, unusual spaces, other scripts, the years 0000 and 9999,
  names swapped within a day, and a register that's empty, doubled or cut short.
- `-o` onto the register by a symbolic or a hard link, onto a register saved during the run, and onto
  a folder or a device. Also a full disk on standard output, and `compare` piped into itself.
- Up to 36,000 villages, with their changes on one day or over 150 years. `compare` and `trace` took half a
  second at most, and `draw` under 10 s, apart from the last case below.

### For the owner to decide
None of these breaks a rule. README.md or NOTES.md names the first three.
1. **`-o` can still destroy records.** It replaced both of these without a warning, and exited with 0:
   - A register in UTF-16, which Windows editors offer as "Unicode".
   - A list of changes with no founding and one mistyped date: `1900-01-01 merge A + B -> C`, then
     `1910-1-1 rename C -> D`.

   `compare reg > reg` also empties the register, which no program can prevent.
2. **An invisible character outside rule 9's six silently makes another name.** Take
   `1850-01-01 found Egg + Moos`, then `1900-01-01 merge Egg + Moos -> Egg` with U+202C after the last Egg,
   as pasted text can have. `trace reg Egg --back` stops at 1899-12-31 and never mentions Moos. With
   `--from 1900-01-01`, it says that no municipality is called Egg.
3. **Land that's given back still ties a bracket.** After `transfer A -> B` and `transfer B -> A`, A and B
   share one bracket, even if the old border was restored. The register has no way to say that it was.
4. **The real Glarus reform still takes two rows.** Its 25 villages merge by 8, 4 and 13 on 2011-01-01.
   The three lineages don't fit side by side, so Glarus Süd is drawn below the others, with its own
   2011-01-01. The ticket asks for one row only of lineages that lie side by side, but this is its example.
5. **`draw` is slow on very many tangled lineages.** The register of test/large.sh, with 36,000 villages in
   valleys of 30, took 95 s on a busy machine. With 3,200 villages it took 7 s at most.

I also tried README.md's gap about wide letters. ÆÆÆÆÆÆÆÆ spills off its plate, but real names in Latin,
Greek and Cyrillic letters fit. There was no font to try Tamil or Japanese with.
