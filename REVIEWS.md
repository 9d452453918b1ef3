# Reviews

## 2027-01-08, at f603bd0: no bug found

### What I tried
- 6,000 random registers with crowded days, reused names and late foundings, against a model written
  for this review. It checked `compare`, `trace` both ways, and the SVG by its coordinates: each change's
  row, each bracket's members, the followed arrows, and that no name, arrow, branch or bracket runs into
  another. On 2,000 of them it also checked the marks at the trace's far date. Nothing differed.
- Four pictures in Chromium, among them a day with four tiers, and an arrow that passes a dot.
- Odd text: markup and noncharacters in names, unusual spaces, other scripts, the years 0000 and 9999,
  names swapped within a day, and a register that's empty, doubled or cut short.
- `-o` onto the register by a symbolic or a hard link, onto a register saved during the run, and onto
  a folder or a device. Also a full disk on standard output, and `compare` piped into itself.
- Up to 36,000 villages, with their changes on one day or over 150 years. `compare` and `trace` took half a
  second at most, and `draw` under 10 s, apart from the last case below.

### For the owner to decide
None of these breaks a rule. README.md or NOTES.md names the first three.
1. **`-o` can still destroy records.** It replaced both of these without a warning, and exited with 0:
   - A register in UTF-16, which Windows editors offer as "Unicode".
   - A list of changes with no founding and one mistyped date: `1900-01-01 merge A + B -> C`, then
     `1910-1-1 rename C -> D`.

   `compare reg > reg` also empties the register, which no program can prevent.
2. **An invisible character outside rule 9's six silently makes another name.** Take
   `1850-01-01 found Egg + Moos`, then `1900-01-01 merge Egg + Moos -> Egg` with U+202C after the last Egg,
   as pasted text can have. `trace reg Egg --back` stops at 1899-12-31 and never mentions Moos. With
   `--from 1900-01-01`, it says that no municipality is called Egg.
3. **Land that's given back still ties a bracket.** After `transfer A -> B` and `transfer B -> A`, A and B
   share one bracket, even if the old border was restored. The register has no way to say that it was.
4. **The real Glarus reform still takes two rows.** Its 25 villages merge by 8, 4 and 13 on 2011-01-01.
   The three lineages don't fit side by side, so Glarus Süd is drawn below the others, with its own
   2011-01-01. The ticket asks for one row only of lineages that lie side by side, but this is its example.
5. **`draw` is slow on very many tangled lineages.** The register of test/large.sh, with 36,000 villages in
   valleys of 30, took 95 s on a busy machine. With 3,200 villages it took 7 s at most.

I also tried README.md's gap about wide letters. ÆÆÆÆÆÆÆÆ spills off its plate, but real names in Latin,
Greek and Cyrillic letters fit. There was no font to try Tamil or Japanese with.

## 2027-01-08, at 2000a12: one bug found

I looked where the review above didn't: at wide pictures in pixels, at pointing, and at the command line.

### The bug: lines vanish where several cross a long way, below the later date
Twelve villages are each divided in two, and the halves later merge into two municipalities:

    { for i in $(seq 12); do
        echo "1850-01-01 found Dorf$i"
        echo "1900-01-01 divide Dorf$i -> Oberdorf$i + Unterdorf$i"
      done
      for side in Ober Unter; do
        echo "2000-01-01 merge $(seq -s ' + ' -f "${side}dorf%g" 12) -> ${side}land"
      done
    } | tmp/main draw - --to 1950-01-01 -o out.svg

**The right answer:** each line can be followed from its name in the bold 1950-01-01 row to its merger.
NOTES.md's rule 2 has a line drawn from its founding to its end, and rule 10 says that every line can be seen.

**What it did:** it exited with 0, but several lines fade into blank paper just below the brackets, and
start again from nothing up to 1,700 pixels away. The picture doesn't show which merger those villages went
into. With the picture after test/seen.html, as test/seen.sh does it, Chromium reports four lines as `unseen`.
One is `M2158 346C2158 362 430 362 430 379`, which is hidden for 87% of its width.

It also happens without a division. With `--to 1950-01-01`, Hochwald's line is hidden for 78% of its way
across, and Lindenberg's for 57%. That's plain to the eye, but **test/seen.html passes this picture**:

    1850-01-01 found Oberhausen + Niederdorf + Grosswangen + Mühlhausen + Waldkirch + Steinmaur + Lindenberg + Kirchdorf + Schönenberg + Rothenburg + Neuendorf + Hochwald
    1900-01-01 transfer Waldkirch -> Mühlhausen
    1900-01-01 transfer Steinmaur -> Neuendorf
    1900-01-01 transfer Neuendorf -> Niederdorf
    1900-01-01 transfer Niederdorf -> Rothenburg
    1900-01-01 transfer Oberhausen -> Lindenberg
    1900-01-01 transfer Lindenberg -> Kirchdorf
    1900-01-01 transfer Kirchdorf -> Hochwald
    1900-01-01 transfer Schönenberg -> Grosswangen
    2000-01-01 merge Waldkirch + Lindenberg + Hochwald + Rothenburg + Grosswangen + Niederdorf -> Waldkirch
    2000-01-01 merge Oberhausen + Kirchdorf + Mühlhausen + Steinmaur + Schönenberg + Neuendorf -> Oberhausen

A real canton could meet it. I made up cantons on a map, where only neighbors merge or transfer land, and drew
them from 1900 to 1950. A crossing line was more than half hidden in 10 of 150 with 400 villages, and in 9 of
40 with 900. In one, two different lines seemed to join. With the default dates none of those cantons had it.
There the worst that I saw was 46%, after five villages were each divided among the same four mergers.

### What else I tried
- Pointing, in Chromium, at about 3,800 names, dots, and arrows' heads and tails, on crowded days and with
  `--trace`. Each had its own entry.
- The command line: wrong dates, empty, repeated and extra arguments, names that begin with `-` or `@`, and
  closed standard streams.
- `-o` onto a named pipe, a dangling link, a file with its own mode, and /dev/stdout appended to the register.
- Cantons on a map with up to 36,000 villages, one merger, division or day of transfers with 5,000, and a name
  that's reused 500 times. No run took more than 4 s. But 2,000 `--only` names among 36,000 villages took 21 s.

### For the owner to decide
1. **A colon in a name silently drops the rest of the line.** NOTES.md says that a name can't have one, but
   `1850-01-01 found Au + S:t Anna + Egg` isn't refused. It founds Au and S, and the rest becomes a note.
2. **Two entries on one line can pass for one.** If a file lacks its last line break, `cat a b` gives
   `1900-01-01 merge Au + Egg -> Auegg1850-01-01 found Moos`. That's accepted as a merger into one long name,
   and Moos is never founded.
3. **Pointing between an arrow's dashes misses the arrow.** That's three pixels in every eight of its shaft.
