# Municipal Merger Lineage

Draws municipalities as lines that join, divide and change names down the years, with a bracket
around each smallest group that covers the same land on two dates.

    stet build && cp tmp/main tmp/lineage
    tmp/lineage draw examples/talberg.txt --from 1900-01-01 --to 1980-01-01 -o tmp/talberg.svg
    tmp/lineage compare examples/talberg.txt --only Oberwil
    tmp/lineage trace examples/talberg.txt Oberwil

`draw` makes the SVG, where pointing at a name, a dot or an arrow shows its entry and note.
`compare` lists the same brackets as text, with the changes that tie each together.
`trace` lists what became of one village, or where it came from.

In the picture, a day's changes share a row, and are level with its one date in the margin. The row is
taller if they can't all be level and still be seen, as when a merger's result is renamed on the same day,
or an arrow would run behind a name. Those changes go lower, and a brace in the margin ties them to the date.

Lines that have to cross take turns. One runs level across the others, with a short gap in each that it
passes, so none of its way across is hidden. No tangle is too dense for that, but the picture grows taller
by up to 52 pixels for each turn. The branches of one merger or division do run together near its dot or name.

| Option | Meaning |
|-|-|
| `--from`, `--to` | The two dates. By default they're the register's first and last. |
| `--only NAME` | Just the lineages in which a municipality has ever had this name. It can be repeated. Not for `trace`. |
| `--trace NAME` | For `draw`: one more `--only`, which also marks what `trace` follows. |
| `--back` | For `trace` or `--trace`: where the village came from. |
| `-o FILE` | Save the output instead of printing it. |

The exit code is 1 if the register is refused, 2 for a bad request, and 3 if the output can't be
written.

`-o` won't replace a register, whether or not it's the one in use. It's refused if any line of its
file begins, after any spaces, with a date and the word `found`, or if all its lines begin with a date
and a verb, apart from blank ones, comments and the title. An earlier output can be replaced. So can
these, which aren't protected:
- A file that has a line with a wrong date or verb, and no line that begins as a founding does.
- A register in UTF-16.
- A file that the shell empties, as `> FILE` does.
- A register that another program saves there just as the output is being written.

## The register
It's UTF-8 text, in a file or, with `-`, on standard input.

    title: Canton of Au
    # A comment has a line of its own.
    1850-01-01 found Oberau + Unterau + Egg + Moos
    1893-01-01 merge Oberau + Unterau -> Au
    1911-04-01 transfer Moos -> Au: anything after a colon and a space is a note
    1934-01-01 merge Egg + Moos -> Egg
    1952-07-01 rename Au -> Au am See
    1972-01-01 divide Egg -> Egg + Neuegg

- `found` brings a municipality into the register. A merger or a division founds its own results.
- A name on both sides of the arrow carries on, as Egg does in 1934 and 1972.
- A change takes effect at the start of its day. Lines can be in any order, but those of one day
  happen as they're written.
- A name can't contain a colon. An entry is refused unless its first colon has a space after it, or ends
  the line.
- A name can have a date, but not a date and then one of the five verbs, as a whole word. That's refused as two
  entries on one line, which is what you get by joining files when the first lacks its last line break.
  **In a note, a comment or the title it's ordinary text,** so an entry that's joined onto one of those is lost
  without a word. Nor is it noticed if the second file begins with `title:`, which becomes part of a name.
- Invisible characters, which pasted text often has, are dropped from names. Those are all that Unicode calls
  default ignorable, except U+200C, U+200D and the variation selectors. These can be part of a spelling, so
  they still count, and a name with one differs from the same name without it.
- To share a municipality out among its neighbors, transfer land to all but one of them, and then
  merge it into the last.

## Tracing a village
    What became of Egg
      On 1850-01-01: Egg
        1893-01-01 merge Au + Egg -> Au
        1911-04-01 transfer Au -> Moos: a field
      On 1911-04-01: Au
      Through transfers: Moos

Each municipality that has the name on some day between the dates gets a paragraph. It runs from the
first such day to the later date, or with `--back` from the earlier date to the last such day. It lists
the changes that may have carried the village's land, and who may hold it at the other end. Those that
are reached only through transfers are listed apart. A trace back also names any that it reaches and
that were founded on new land. If no municipality has the name on any of those days, that's a bad request.

**The register can't say which part of a municipality was divided off or transferred,** so all that may
hold the land are listed. Above, the field that went to Moos may never have been Egg's.

In the picture, what's reached without a transfer is heavy and magenta. What's reached only through
transfers, including their arrows, is heavy, black and dashed.

## What's proved, and what's tested
Here, "between the dates" means after the earlier date, up to and including the later one.

Proved of reading and replaying a register:
- If its lines can be read, each becomes exactly one entry, unless it's blank, a comment or the
  title.
- Those entries, if there are any, are accepted exactly when each one in its turn has only parties
  that exist, and gives no name that another municipality has.
- Each entry then becomes exactly one event, in order of date, and within a day as they're written.
- An event's parties are the municipalities that had those names at that moment. A result of a
  founding, a merger or a division is the party of that name, or else a new municipality.
- On any date, a municipality exists exactly if the events so far have left it a name, and it goes
  by that name. No two have the same one.
- No event is dated before the founding, or after the end, of a municipality that it involves.

Proved for every register that's accepted, and any two dates:
- Every municipality on either date is in exactly one bracket.
- No bracket has a municipality that had ended by the earlier date, or was founded after the later.
- No merger, division or transfer between the dates moves land into or out of a bracket. A `found`
  between them can still add land to one. The warning about that is only tested.
- No bracket could be split without land crossing the new edge.
- Every municipality is in exactly one lineage, no land ever passes between two lineages, and no
  lineage could be split without that happening.

Proved of a trace, from any municipality and between any two dates:
- It reaches just the municipalities that a chain of changes between the dates, taken in order, could
  have carried the land to. A trace back reaches just those that the land could have come from.
- One counts as reached only through transfers exactly if every such chain has a transfer.
- A's trace reaches B exactly when B's trace back reaches A, and they agree on whether it takes a transfer.

A trace's dates are the two in its paragraph's "On" lines, which may not be `--from` and `--to`. A village
that got its name in 1900 is traced from 1900, so land that it gave away earlier under another name
isn't followed.

The proofs are about runs that finish, and don't rule out a crash. They stop at the lists of each
bracket's and each lineage's members, and of those that a trace reaches. The rest is only tested:
- **By examples:** reading the date, verb and names within a line, which spellings count as the same
  name, the wording of refusals, the default dates and the exit codes. Saving is also tried with
  simulated crashes and disk failures, and with a register that's saved there during the run.
- **On made-up registers:**
  - No kind of line break hides an entry in the line before it, and a `#` or a colon in a name is refused.
    So is an entry that has run into the names of the one before it.
  - Adding an invisible character to a name changes no answer. Every character of Unicode is also tried in
    one name, and just those are dropped.
  - Names are listed with their accents ignored.
  - `-o` doesn't overwrite a file that has a founding, whatever else it holds, even if it's piped in.
- **Against a plain model** (src/model.tests), on made-up registers whose lines are shuffled and
  whose names are reused:
  - Which line and name are refused after a clerk's slip.
  - All that `compare` prints, with and without `--only`, including which brackets gain land, and
    which names it refuses because their lineages begin too late.
  - All that `trace` prints or refuses: who is traced and from which day, which changes are listed, and
    the names of those reached that exist on the other date.
  - That `draw --trace` marks just the lines, branches and arrows that are followed, each with the
    right mark and for the right time, and lays the picture out as `--only` does.
  - That each bracket in the picture has the number and the names that `compare` gives it.
  - The finished SVG, read back by its coordinates. Each line runs unbroken from its founding to its
    end, each junction and arrow links its own parties, and partners lie side by side. Each name,
    dot and arrow is on a row with its date. Lineages are apart, and on the page. A bracket encloses
    just its own municipalities, and nothing crosses its sides.
  - That a day's changes have one row and one date, and that a change is below its date only for a reason
    that NOTES.md gives. No arrow runs behind a name or along another, and no two junctions touch.
- **By the picture's own style sheet** (src/paint.tests), on the example and on made-up registers: that
  each line, arrow, bracket and name is painted, with a contrast of at least 2 to 1 to what's behind it.
  Also, on made-up tangles too, that lines only come near each other with a pale edge between them, that
  no gap is over 16 pixels, and that two thirds of each stretch of a line are left (src/gaps.tests).
  That leaves out the branches of a merger or a division.
- **In Chromium** (test/seen.sh, which is skipped without it), on eight pictures: that each of those
  shows in the pixels, as does every letter, and two thirds of each crossing line's way across. Also that
  pointing at any pixel of a name, a dot or an arrow shows its entry, even between an arrow's dashes.

How wide a name is in the viewer's font is an estimate, so a long run of very wide letters, such as
ÆÆÆÆÆÆÆÆ, can spill off its plate.

The order of the lines comes from a search, so it has few crossings but not always the fewest.
