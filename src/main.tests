// These tests run the real main on a simulated machine.
import random
import server/scenarios { CommandResult, read_file, run_command }
import ./paint
import ./samples { EventCount }
import ./scenes/expected { failure, make_question, modeled_refusal }
import ./scenes/readings { brackets_seen, layout_seen, marked_stretches, merger_reached, rows_seen }
import ./scenes/registers { example, long_crossing, moor, reform, tangle, valley }
import ./scenes/tool { ask, saved_band, with_tool }
import ./viewer

test "draws the lineages, with the brackets numbered as compare numbers them" with scenarios {
  with_tool(() => {
    drawing = run_command("draw valley").stdout
    expect drawing.starts_with("<svg ") and drawing.contains("2 lineages, 2 brackets")
    expect ["Äsch", "Wil", "Au", "Aue", "Egg"].all(name => drawing.contains(">{name}</text>"))
    expect drawing.contains("<title>1900-01-01 merge Wil + Äsch -&gt; Au: by decree</title>")

    expect run_command("draw valley -o old") == CommandResult {}
    expect read_file("old") == drawing

    part = run_command("draw valley --only Egg").stdout
    expect part.contains(">2</text>") and not part.contains("Wil")
  })
}

test "a saved picture shows its lines, its arrow, its bracket and every name" with scenarios {
  input = """
    1850-01-01 found Au + Egg + Moos
    1880-01-01 transfer Moos -> Egg
    1900-01-01 merge Au + Egg -> Auegg
    """
  with_tool(() => {
    expect run_command("draw - -o out.svg", input: input) == CommandResult {}
    source = read_file("out.svg") else panic("it was saved")
    paint.expect_visible(source)

    drawing = viewer.view(source).bands[0].drawings[0]
    expect drawing.marks.filter_map(mark => mark.name) == ["Au", "Egg", "Moos", "Moos", "Auegg"]
    expect drawing.strokes.count(stroke => stroke.kind is :straight) == 4
    expect drawing.arrows.size == 1 and drawing.brackets.size == 1
  })
}

test "every kind of shape, in every color, stands out from what's behind it" with scenarios {
  with_tool(() => {
    source = run_command("draw - --from 1900-01-01 --to 1980-01-01", input: concat([
      example,
      tangle,
    ])).stdout
    expect ["color5'", "bracket growing", "class='edge'"].all(part => source.contains(part))
    paint.expect_visible(source)
  })
}

test "pointing at a founded name shows the founding's note" with scenarios {
  with_tool(() => {
    drawing =
      run_command("draw -", input: "1850-01-01 found A + B: by charter\n1850-01-01 found C").stdout
    expect drawing.contains("<title>1850-01-01 found B: by charter</title>")
    expect drawing.contains("<title>1850-01-01 found C</title>")
  })
}

test "names, notes and the title can't become markup" with scenarios {
  input = "title: <b>&\n1850-01-01 found <b>\n1860-01-01 rename <b> -> \u{ffff}: </title><b>"
  with_tool(() => {
    drawing = run_command("draw -", input: input).stdout
    expect drawing.contains(">&lt;b&gt;&amp;</text>") and drawing.contains(">&lt;b&gt;</text>")
    expect not drawing.contains("<b>") and not drawing.contains("\u{ffff}")
  })
}

test "a register that's refused exits with 1, and leaves the output alone" with scenarios {
  with_tool(() => {
    late = "{valley}\n1930-01-01 transfer Wil -> Egg"
    expect run_command("compare - --to 1860-01-01 -o old", input: late)
      == failure(1, "line 4: Wil ended on 1900-01-01")
    expect read_file("old") == "an old file"
    expect run_command("compare -", input: "1850-01-01 merge A")
      == failure(1, `line 1: expected the form "merge A + B -> C"`)
    expect run_command("compare -", input: "# nothing") == failure(1, "the register has no entries")
    expect run_command("compare -", input: [0xfc]) == failure(1, "the register isn't UTF-8 text")
  })
}

test "a comment after an entry is refused" with scenarios {
  input = "1850-01-01 found Au + Egg\n1900-01-01 merge Au + Egg -> Au # by decree\n"
  with_tool(() => {
    expect run_command("compare -", input: input)
      == failure(1, "line 2: a name can't contain #, and a comment needs a line of its own")
  })
}

test "a colon in a name is refused" with scenarios {
  with_tool(() => {
    expect run_command("compare -", input: "1850-01-01 found Au + S:t Anna + Egg\n") == failure(
      1,
      "line 1: a name can't contain a colon, and a note's colon needs a space after it",
    )
  })
}

test "two entries on one line are refused" with scenarios {
  input = "1850-01-01 found Au + Egg\n1900-01-01 merge Au + Egg -> Auegg1850-01-01 found Moos\n"
  with_tool(() => {
    expect run_command("compare -", input: input)
      == failure(1, "line 2: the line seems to hold two entries")
  })
}

test "a name may have a date, and a note, a comment or the title an entry or a colon"
    with scenarios {
  input = """
    title:Au after 1850-01-01 found Au
    #1890-01-01 merge Au + Egg -> S:t Anna
    1850-01-01 found Au + Egg (until 1900-01-01):
    1900-01-01 merge Au + Egg (until 1900-01-01) -> Au: at 10:30, see 1850-01-01 found Au

    """
  with_tool(() => {
    expect run_command("compare -", input: input) == CommandResult {
      stdout: """
        Bracket 1
          On 1850-01-01: Au + Egg (until 1900-01-01)
            1900-01-01 merge Au + Egg (until 1900-01-01) -> Au: at 10:30, see 1850-01-01 found Au
          On 1900-01-01: Au

        """,
    }
  })
}

test "a request that can't be met exits with 2, and lost output with 3" with scenarios {
  with_tool(() => {
    expect run_command("compare x") == failure(2, `"x": no such file or folder`)
    expect run_command("compare valley --from 1900-01-02 --to 1900-01-01")
      == failure(2, "--from is after --to")
    expect run_command("compare valley --from 1849-12-31")
      == failure(2, "the register begins on 1850-01-01")
    expect run_command("compare valley --to 1849-12-31")
      == failure(2, "the register begins on 1850-01-01")
    expect run_command("compare valley -o ./valley")
      == failure(2, "--out would overwrite a register")
    expect run_command("compare valley --to 1900").exit_code == 2
    expect run_command("compare valley -o missing/out").exit_code == 3
  })
}

// Changes one byte of a register, or cuts the register off there.
test "a damaged register is drawn or refused" (position: u16, new_byte: u8?) with scenarios {
  var input = copy example
  index = Int(position) % input.size
  if new_byte is some(byte) { input[index] = byte } else { input.truncate(index) }
  with_tool(() => {
    ended = run_command("draw -", input: input)
    expect ended.exit_code == if ended.stdout.ends_with("</svg>\n") { 0 } else { 1 }
  })
}

test "each bracket in the picture has the number and the names that compare gives it" (
  seed: u32,
  count: EventCount,
) with scenarios {
  set_time_limit(120s)
  with_tool(() => {
    for only_count in [0, 2] {
      question = make_question(seed, count, only_count)

      // A picture is drawn even where compare refuses.
      is_refused = modeled_refusal(question.canton, question.only, question.later) is not none
      listing = if is_refused { question.modeled_report() } else { ask(question, "compare") }
      expect brackets_seen(viewer.view(ask(question, "draw")))
        == listing.lines()
          .filter(line => line.starts_with("Bracket") or line.starts_with("  On"))
          .join("\n")
    }
  })
}

test "the same request gives the same picture" (seed: u32, count: EventCount) with scenarios {
  set_time_limit(120s)
  question = make_question(seed, count, 0)
  with_tool(() => { expect ask(question, "draw") == ask(question, "draw") })
}

test "draw --trace marks the lines, the branches and the arrow that are followed" with scenarios {
  with_tool(() => {
    expect run_command("draw - --trace egg -o out.svg", input: moor) == CommandResult {}
    source = read_file("out.svg") else panic("it was saved")
    paint.expect_visible(source)

    page = viewer.view(source)
    expect marked_stretches(page.bands[0]) == [
      "Au 1893-1952 direct",
      "Egg 1850-1893 direct",
      "Moos 1911-1934 indirect",
      "Riedmoos 1934-1952 indirect",
    ]

    drawing = page.bands[0].drawings[0]
    branches = drawing.strokes.filter(stroke => stroke.kind is :junction)
    expect branches.map(branch => branch.ink.name).sorted() == ["direct", "indirect", "plain"]
    expect drawing.arrows.map(arrow => arrow.is_followed) == [false, true, false]
  })
}

test "the legend names the village, and explains each mark beside a sample of it" with scenarios {
  name = "Sankt <b> {"am See ".repeat(each(0, 30))}Jost"
  (way, heading) = each(("", "What became of {name}:"), ("--back", "Where {name} came from:"))
  with_tool(() => {
    source = run_command(
      "draw - --trace '{name.lower_ascii()}' {way}",
      input: "1850-01-01 found {name}",
    ).stdout
    page = viewer.view(source)
    [direct, indirect] = page.heading.last_items(2) else panic("there are two rows")
    expect direct.1.starts_with(heading) and direct.1.contains("without any transfer")
    expect indirect.1.contains("only through transfers")
    expect page.samples.map(sample => (sample.ink, sample.to.y + 4))
      == [(:direct, direct.0.y), (:indirect, indirect.0.y)]
    expect indirect.0.y < page.bands[0].top and direct.0.x + 6 * direct.1.size < page.width
  })
}

test "--trace counts as one more --only, and --back needs it" with scenarios {
  with_tool(() => {
    expect run_command("draw valley --trace Egg").stdout.contains("1 lineage, 1 bracket")
    expect run_command("draw valley --trace Egg --only Au").stdout
      .contains("2 lineages, 2 brackets")
    expect run_command("draw valley --trace Egg --only Ulm")
      == failure(2, "no municipality was ever called Ulm")

    ended = run_command("draw valley --only Egg --back")
    expect ended.exit_code == 2
      and ended.stdout == ""
      and ended.stderr.contains("--back needs --trace")
  })
}

test "draw --trace lays out what --only does, and follows and refuses what trace does" (
  seed: u32,
  count: EventCount,
) with scenarios {
  set_time_limit(120s)
  var rng = random.new(seed)
  question = make_question(seed, count, Size(rng.below(2)))
  name = question.busy_names(1, edit rng)[0]
  way = samples.one_of(["", "--back"], edit rng)
  with_tool(() => {
    dates = "--from {question.earlier} --to {question.later}"
    listing = run_command("trace - '{name}' {way} {dates}", input: question.input)
    ended = run_command("draw - --trace '{name}' {way} {question.options}", input: question.input)
    if listing.exit_code != 0 {
      expect ended == listing
      return
    }

    page = viewer.view(ended.stdout)
    expect layout_seen(page) == layout_seen(viewer.view(ask(question, "draw --only '{name}'")))

    arrows = page.bands.flat_map(band => band.drawings.flat_map(drawing => drawing.arrows))
    for arrow in arrows {
      expect arrow.is_followed == listing.stdout.contains("    {arrow.remark}\n")
    }
  })
}

test "three mergers of one day share a row, whatever the options" with scenarios {
  with_tool(() => {
    expect rows_seen(saved_band(reform, each("", "--only Zell", "--trace Egg"))) == [
      "1850-01-01 dot dot dot dot dot dot",
      "1850-01-01*",
      "1900-01-01 arrow",
      "1920-01-01 arrow",
      "2011-01-01 dot dot dot",
      "2011-01-01*",
    ]
  })
}

test "every kind of change shares its day's row, before, between and after the dates"
    with scenarios {
  input = """
    1850-01-01 found Au + Egg + Moos + Ried + Wil + Zell
    1900-01-01 merge Au + Egg -> Auegg
    1900-01-01 divide Moos -> Ost + West
    1900-01-01 rename Ried -> Rüti
    1900-01-01 transfer Wil -> Zell: a field
    1950-01-01 merge Auegg + Ost + West + Rüti + Wil + Zell -> Tal
    """
  with_tool(() => {
    rows = rows_seen(saved_band(input, each("", "--from 1920-01-01", "--to 1880-01-01")))
    expect rows.filter(row => row.starts_with("1900")) == ["1900-01-01 Auegg Ost Rüti West arrow"]
  })
}

test "lineages side by side share a day's row, and the next day has its own" with scenarios {
  input = """
    1850-01-01 found Au + Egg + Moos + Ried + Wil + Zell
    1900-01-01 merge Au + Egg -> Nord
    1900-01-01 merge Moos + Ried -> Süd
    1900-01-02 merge Nord + Süd -> Tal
    1900-01-01 merge Wil + Zell -> See
    """
  with_tool(() => {
    expect rows_seen(saved_band(input, "--to 1950-01-01"))[2..]
      == ["1900-01-01 Nord See Süd", "1900-01-02 Tal", "1950-01-01*"]
  })
}

test "a day's foundings have their own row, above its changes" with scenarios {
  input = """
    1850-01-01 found Au + Egg
    1850-01-01 found Moos + Ried
    1900-01-01 merge Au + Egg -> Nord
    1900-01-01 found Neu
    1900-01-01 merge Moos + Ried -> Süd
    1950-01-01 merge Nord + Süd + Neu -> Tal
    """
  with_tool(() => {
    expect rows_seen(saved_band(input))[2..]
      == ["1900-01-01 Neu", "1900-01-01 Nord Süd", "1950-01-01 dot", "1950-01-01*"]
  })
}

test "divisions of one day are level even if their lines then cross" with scenarios {
  with_tool(() => {
    band = saved_band(tangle.utf8_lossy())
    expect band.drawings[0].strokes.any(stroke => stroke.kind is :crossing)
    expect rows_seen(band).filter(row => row.starts_with("1910"))
      == ["1910-01-01 Oberberg Oberried Obertal Unterberg Unterried Untertal"]
  })
}

test "lines that cross a long way can be followed to their mergers" with scenarios {
  with_tool(() => {
    drawing = saved_band(long_crossing.utf8_lossy(), "--to 1950-01-01").drawings[0]
    for name in ["Hochwald", "Lindenberg", "Grosswangen"] {
      expect merger_reached(drawing, name).ends_with("-> Waldkirch")
    }

    for name in ["Mühlhausen", "Schönenberg"] {
      expect merger_reached(drawing, name).ends_with("-> Oberhausen")
    }
  })
}

test "a trace marks only its own merger of those that share a row" with scenarios {
  with_tool(() => {
    band = saved_band(reform, "--trace Egg")
    expect marked_stretches(band)
      == ["Egg 1850-2011 direct", "Moos 1900-2011 indirect", "Nord 2011-2011 direct"]

    drawing = band.drawings[0]
    branches = drawing.strokes.filter(stroke => stroke.kind is :junction)
    expect branches.filter(branch => branch.ink is not :plain).map(branch => branch.ink)
      == [:direct]
    expect drawing.arrows.map(arrow => arrow.is_followed) == [true, false]
  })
}
