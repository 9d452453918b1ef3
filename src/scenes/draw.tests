// What `draw` shows. svg.tests holds the whole picture against the model.
import server/scenarios { CommandResult, read_file, run_command }
import ../paint
import ../samples { EventCount }
import ../viewer
import ./expected { make_question, modeled_refusal }
import ./readings { brackets_seen, merger_reached }
import ./registers { example, long_crossing, tangle }
import ./tool { ask, saved_band, with_tool }

test "draws the lineages, with the brackets numbered as compare numbers them" with scenarios {
  with_tool(() => {
    drawing = run_command("draw valley").stdout
    expect drawing.starts_with("<svg ") and drawing.contains("2 lineages, 2 brackets")
    expect ["Äsch", "Wil", "Au", "Aue", "Egg"].all(name => drawing.contains(">{name}</text>"))
    expect drawing.contains("<title>1900-01-01 merge Wil + Äsch -&gt; Au: by decree</title>")

    expect run_command("draw valley -o old") == CommandResult {}
    expect read_file("old") == drawing

    part = run_command("draw valley --only Egg").stdout
    expect part.contains(">2</text>") and not part.contains("Wil")
  })
}

test "a saved picture shows its lines, its arrow, its bracket and every name" with scenarios {
  input = """
    1850-01-01 found Au + Egg + Moos
    1880-01-01 transfer Moos -> Egg
    1900-01-01 merge Au + Egg -> Auegg
    """
  with_tool(() => {
    drawing = saved_band(input).drawings[0]
    expect drawing.nodes.filter_map(node => node.name) == ["Au", "Egg", "Moos", "Moos", "Auegg"]
    expect drawing.strokes.count(stroke => stroke.kind is :straight) == 4
    expect drawing.arrows.size == 1 and drawing.brackets.size == 1
  })
}

test "every kind of shape, in every color, stands out from what's behind it" with scenarios {
  with_tool(() => {
    source = run_command("draw - --from 1900-01-01 --to 1980-01-01", input: concat([
      example,
      tangle,
    ])).stdout
    expect ["color5'", "bracket growing", "class='edge'"].all(part => source.contains(part))
    paint.expect_visible(source)
  })
}

test "pointing at a founded name shows the founding's note" with scenarios {
  with_tool(() => {
    drawing =
      run_command("draw -", input: "1850-01-01 found A + B: by charter\n1850-01-01 found C").stdout
    expect drawing.contains("<title>1850-01-01 found B: by charter</title>")
    expect drawing.contains("<title>1850-01-01 found C</title>")
  })
}

test "names, notes and the title can't become markup" with scenarios {
  input = "title: <b>&\n1850-01-01 found <b>\n1860-01-01 rename <b> -> \u{ffff}: </title><b>"
  with_tool(() => {
    drawing = run_command("draw -", input: input).stdout
    expect drawing.contains(">&lt;b&gt;&amp;</text>") and drawing.contains(">&lt;b&gt;</text>")
    expect not drawing.contains("<b>") and not drawing.contains("\u{ffff}")
  })
}

test "lines that cross a long way can be followed to their mergers" with scenarios {
  with_tool(() => {
    drawing = saved_band(long_crossing.utf8_lossy(), "--to 1950-01-01").drawings[0]
    for name in ["Hochwald", "Lindenberg", "Grosswangen"] {
      expect merger_reached(drawing, name).ends_with("-> Waldkirch")
    }

    for name in ["Mühlhausen", "Schönenberg"] {
      expect merger_reached(drawing, name).ends_with("-> Oberhausen")
    }
  })
}

test "each bracket in the picture has the number and the names that compare gives it" (
  seed: u32,
  count: EventCount,
) with scenarios {
  set_time_limit(120s)
  with_tool(() => {
    for only_count in [0, 2] {
      question = make_question(seed, count, only_count)

      // A picture is drawn even where compare refuses.
      is_refused = modeled_refusal(question.canton, question.only, question.later) is not none
      listing = if is_refused { question.modeled_report() } else { ask(question, "compare") }
      expect brackets_seen(viewer.view(ask(question, "draw")))
        == listing.lines()
          .filter(line => line.starts_with("Bracket") or line.starts_with("  On"))
          .join("\n")
    }
  })
}

test "the same request gives the same picture" (seed: u32, count: EventCount) with scenarios {
  set_time_limit(120s)
  question = make_question(seed, count, 0)
  with_tool(() => { expect ask(question, "draw") == ask(question, "draw") })
}
