# Municipal Merger Lineage

Draws municipalities as lines that join, divide and change names down the years, with a bracket
around each smallest group that covers the same land on two dates.

    stet build && cp tmp/main tmp/lineage
    tmp/lineage draw examples/talberg.txt --from 1900-01-01 --to 1980-01-01 -o tmp/talberg.svg
    tmp/lineage compare examples/talberg.txt --only Oberwil

`draw` makes the SVG, where pointing at a name, a dot or an arrow shows its entry and note.
`compare` lists the same brackets as text, with the changes that tie each together.

| Option | Meaning |
|-|-|
| `--from`, `--to` | The two dates. By default they're the register's first and last. |
| `--only NAME` | Just the lineages in which a municipality has ever had this name. It can be repeated. |
| `-o FILE` | Save the output instead of printing it. |

The exit code is 1 if the register is refused, 2 for a bad request, and 3 if the output can't be
written.

## The register
It's UTF-8 text, in a file or, with `-`, on standard input.

    title: Canton of Au
    # A comment has a line of its own.
    1850-01-01 found Oberau + Unterau + Egg + Moos
    1893-01-01 merge Oberau + Unterau -> Au
    1911-04-01 transfer Moos -> Au: anything after a colon is a note
    1934-01-01 merge Egg + Moos -> Egg
    1952-07-01 rename Au -> Au am See
    1972-01-01 divide Egg -> Egg + Neuegg

- `found` brings a municipality into the register. A merger or a division founds its own results.
- A name on both sides of the arrow carries on, as Egg does in 1934 and 1972.
- A change takes effect at the start of its day. Lines can be in any order, but those of one day
  happen as they're written.
- To share a municipality out among its neighbors, transfer land to all but one of them, and then
  merge it into the last.

## What's proved, and what's tested
Proved, for every register that's accepted and any two dates:
- No event is dated before the founding, or after the end, of a municipality that it involves.
- Every municipality on either date is in exactly one bracket.
- No merger, division or transfer between the dates moves land into or out of a bracket.
- No bracket could be split without land crossing the new edge.

Those are about the replayed history and the brackets that are found in it. The rest is only tested:
- Reading the register, looking up names, which municipalities an event founds and ends, and that a
  valid register is accepted. The brackets are also compared with a model that follows the land.
- The text that's printed, and the picture: a line runs from its founding to its end, partners lie
  side by side, unrelated histories are apart, and a bracket encloses just its own municipalities.

The order of the lines comes from a search, so it has few crossings but not always the fewest.
