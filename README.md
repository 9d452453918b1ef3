# Municipal Merger Lineage

This command is for a records office, or anyone else who answers questions about villages that no longer
exist. You give it a *register*, which is a text file of dated mergers, divisions, renamings and transfers
of land. It tells you which territories can be compared between two dates, and what became of a village,
and it draws the whole history.

A *lineage* is a family of municipalities that land has passed between at some time, directly or through
others. A *bracket* is a smallest group of municipalities that covers the same land on two dates, so its
figures, such as its population, can be compared.

## An example
This register is examples/au.txt:

    title: District of Au
    # A comment has a line of its own.
    1850-01-01 found Au + Egg + Moos + Ried
    1893-01-01 merge Au + Egg -> Au
    1911-04-01 transfer Au -> Moos: a field
    1952-07-01 rename Au -> Au am See
    1972-01-01 divide Ried -> Oberried + Unterried

Build the program in the project's folder:

    $ stet build && cp tmp/main tmp/lineage

`compare` lists the brackets, each with the changes that tie it together:

    $ tmp/lineage compare examples/au.txt --from 1880-01-01 --to 1980-01-01
    Bracket 1
      On 1880-01-01: Au + Egg + Moos
        1893-01-01 merge Au + Egg -> Au
        1911-04-01 transfer Au -> Moos: a field
        1952-07-01 rename Au -> Au am See
      On 1980-01-01: Au am See + Moos

    Bracket 2
      On 1880-01-01: Ried
        1972-01-01 divide Ried -> Oberried + Unterried
      On 1980-01-01: Oberried + Unterried

`trace` lists what became of one village:

    $ tmp/lineage trace examples/au.txt Egg
    What became of Egg
      On 1850-01-01: Egg
        1893-01-01 merge Au + Egg -> Au
        1911-04-01 transfer Au -> Moos: a field
        1952-07-01 rename Au -> Au am See
      On 1972-01-01: Au am See
      Through transfers: Moos

`draw` makes an SVG picture, which you can open in a browser. It shows each lineage as lines that join,
divide and change names down the years, with the same brackets around them:

    $ tmp/lineage draw examples/au.txt --from 1880-01-01 --to 1980-01-01 -o tmp/au.svg

There's a larger register to try in examples/talberg.txt.

## Writing a register
A register is UTF-8 text, in a file or, if you give `-` for the file, on standard input. Each *entry* is a
line with a date, one of the five verbs above, and names. Anything after a colon and a space is a note.

- `found` brings a municipality into the register. A merger or a division founds its own results.
- A name on both sides of the arrow carries on as the same municipality, as Au does in 1893.
- A change takes effect at the start of its day. Lines can be in any order, but those of one day happen as
  they're written. A change to a municipality before its founding or after its end is refused.
- Two municipalities can't have the same name at once, but a name that's free again can be reused.
- A municipality can be founded late. Its land counts as part of its bracket from the first date on, and the
  bracket has a warning, because its two lists don't cover the same land.
- To share a municipality out among its neighbors, transfer land to all but one of them, and then merge it
  into the last.

Names match whatever their case and spacing, and however an accent was typed, but accents count. Invisible
characters, which pasted text often has, are dropped from names. The joiners U+200C and U+200D and the
variation selectors are kept, since they can be part of a spelling, so a name with one is a different name.

A name can't contain `+`, `->`, `#` or a colon, and an entry's first colon has to have a space after it or end
the line. A name can have a date, but not a date and then a verb. That's refused as two entries on one line,
which you get by joining files when the first lacks its last line break. **An entry that's joined onto a note,
a comment or the title is lost without a word,** since it's ordinary text there. Nor is it noticed if the
second file begins with `title:`, which becomes part of a name.

## Options
| Option | Meaning |
|-|-|
| `--from`, `--to` | These give the two dates. By default they're the register's first and last. |
| `--only NAME` | `compare` or `draw` shows just the lineages in which a municipality has ever had this name. It can be repeated. |
| `--trace NAME` | `draw` takes this as one more `--only`, and also marks what `trace` follows. |
| `--back` | `trace` or `--trace` shows where the village came from. |
| `-o FILE` | The output is saved instead of printed. |

The exit code is 1 if the register is refused, 2 for a bad request, and 3 if the output can't be written.

`-o` replaces an earlier output, but not a register, whether or not it's the one in use. A file counts as a
register if any line begins, after any spaces, with a date and the word `found`. It also counts if it has
entries, and every line but blank ones, comments and the title begins with a date and a verb. **These aren't
protected:**
- A file that has a line with a wrong date or verb, and no line that begins as a founding does.
- A register in UTF-16.
- A file that the shell empties, as `> FILE` does.
- A register that another program saves there just as the output is being written.

## Reading a trace
Each municipality that has the name on some day from `--from` to `--to` gets a paragraph, and it's a bad
request if none does. The paragraph runs from the first such day to the later date, or with `--back` from the
earlier date to the last such day. So a village that got its name in 1900 is traced from 1900, and land that
it gave away earlier under another name isn't followed.

A paragraph lists the changes that may have carried the village's land, and who may hold it at the other end.
Those that are reached only through transfers are listed apart from the rest. A trace back also names any that
it reaches and that were founded on new land.

**The register can't say which part of a municipality was divided off or transferred,** so all that may hold
the land are listed. In the example, the field that went to Moos may never have been Egg's.

## Reading the picture
An arrow is a transfer. Pointing at a name, a dot or an arrow shows its entry and note. With `--trace`, what's
reached without a transfer is heavy and magenta. What's reached only through transfers, including their
arrows, is heavy, black and dashed.

A day's changes share a row, beside their date in the margin. Those that would hide each other go lower, and
a brace ties them to the date. Lineages that don't fit side by side go further down, with their own dates.

Lines that have to cross take turns, and each runs level across the others, with a short gap in those that it
passes. No tangle is too dense for that, but each turn makes the picture up to 52 pixels taller.

The picture has these limits:
- The order of the lines comes from a search, so it has few crossings but not always the fewest. With tens
  of thousands of villages in tangled lineages, `draw` can take about a minute.
- The branches of one merger or division run together near its dot or name.
- A name's width is an estimate, so a long run of very wide letters, such as ÆÆÆÆÆÆÆÆ, can spill off its plate.

## What's proved, and what's only tested
Here, "between the dates" means after the earlier date, up to and including the later one. For a trace, those
are the two dates in its paragraph's "On" lines. These things are proved:

- **Reading.** If a register's lines can be read, each becomes exactly one entry, unless it's blank, a comment
  or the title.
- **Replaying.** Those entries, if there are any, are accepted exactly when each has only parties that exist
  by then, and gives no name that another municipality has. Each is then applied once, in the order given
  above, to the municipalities that have its names at that moment. A result of a founding, a merger or a
  division is the party of that name, or else is new. No change is dated before a party's founding or after
  its end. On any date, a municipality exists exactly if the changes so far have left it a name, it goes by
  that name, and no other has it.
- **Brackets.** Every municipality on either date is in exactly one bracket, and no bracket has one that had
  ended by the earlier date or was founded after the later. No merger, division or transfer between the dates
  moves land into or out of a bracket, though a `found` can add some. No bracket could be split without land
  crossing the new edge.
- **Lineages.** Every municipality is in exactly one lineage, no land ever passes between two lineages, and
  none could be split without that happening.
- **Traces.** A trace reaches just the municipalities that a chain of changes between the dates, taken in
  order, could have carried the land to, or for a trace back, from. One counts as reached only through
  transfers exactly if every such chain has a transfer. A's trace reaches B exactly when B's trace back
  reaches A, and they agree on whether it takes a transfer.

The proofs are about runs that finish, and don't rule out a crash. They stop at the lists of each bracket's
and each lineage's members, and of those that a trace reaches. The rest is only tested:

- **Lines, names and saving** are tested on examples and made-up registers. That covers reading the date,
  verb and names within a line, which spellings match, the order of names, the default dates, the messages,
  the exit codes and what `-o` refuses. Saving is also tried with simulated crashes and disk failures.
- **All that `compare` and `trace` print** is held against a plain model (src/model.tests) on made-up
  registers. That includes the warning about a late founding, who is traced and from which day, and which
  line and name are refused after a clerk's slip.
- **The picture** is read back by its coordinates and held against the same model. Its style sheet is checked
  to show that every shape can be seen, and that every line can be followed through a crossing. Eight
  pictures are also looked at and pointed at in Chromium, by test/seen.sh, which is skipped without it.
