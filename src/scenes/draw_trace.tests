// What `draw --trace` marks.
import random
import server/scenarios { run_command }
import ../samples { EventCount }
import ../viewer
import ./expected { failure, make_question }
import ./readings { layout_seen, marked_stretches }
import ./registers { moor, reform }
import ./tool { ask, saved_band, with_tool }

test "draw --trace marks the lines, the branches and the arrow that are followed" with scenarios {
  with_tool(() => {
    band = saved_band(moor, "--trace egg")
    expect marked_stretches(band) == [
      "Au 1893-1952 direct",
      "Egg 1850-1893 direct",
      "Moos 1911-1934 indirect",
      "Riedmoos 1934-1952 indirect",
    ]

    drawing = band.drawings[0]
    branches = drawing.strokes.filter(stroke => stroke.kind is :junction)
    expect branches.map(branch => branch.mark.name).sorted() == ["direct", "indirect", "plain"]
    expect drawing.arrows.map(arrow => arrow.is_followed) == [false, true, false]
  })
}

test "a trace marks only its own merger of those that share a row" with scenarios {
  with_tool(() => {
    band = saved_band(reform, "--trace Egg")
    expect marked_stretches(band)
      == ["Egg 1850-2011 direct", "Moos 1900-2011 indirect", "Nord 2011-2011 direct"]

    drawing = band.drawings[0]
    branches = drawing.strokes.filter(stroke => stroke.kind is :junction)
    expect branches.filter(branch => branch.mark is not :plain).map(branch => branch.mark)
      == [:direct]
    expect drawing.arrows.map(arrow => arrow.is_followed) == [true, false]
  })
}

test "the legend names the village, and explains each mark beside a sample of it" with scenarios {
  name = "Sankt <b> {"am See ".repeat(each(0, 30))}Jost"
  (way, heading) = each(("", "What became of {name}:"), ("--back", "Where {name} came from:"))
  with_tool(() => {
    source = run_command(
      "draw - --trace '{name.lower_ascii()}' {way}",
      input: "1850-01-01 found {name}",
    ).stdout
    page = viewer.view(source)
    [direct, indirect] = page.heading.last_items(2) else panic("there are two rows")
    expect direct.1.starts_with(heading) and direct.1.contains("without any transfer")
    expect indirect.1.contains("only through transfers")
    expect page.samples.map(sample => (sample.mark, sample.to.y + 4))
      == [(:direct, direct.0.y), (:indirect, indirect.0.y)]
    expect indirect.0.y < page.bands[0].top and direct.0.x + 6 * direct.1.size < page.width
  })
}

test "the legend spells the name as the first paragraph of the trace does" with scenarios {
  input = "1850-01-01 found Au + Egg\n1860-01-01 rename Au -> Wil\n1860-01-01 rename Egg -> AU"
  with_tool(() => {
    expect run_command("draw - --trace au", input: input).stdout.contains(">What became of Au: ")
  })
}

test "--trace counts as one more --only, and --back needs it" with scenarios {
  with_tool(() => {
    expect run_command("draw valley --trace Egg").stdout.contains("1 lineage, 1 bracket")
    expect run_command("draw valley --trace Egg --only Au").stdout
      .contains("2 lineages, 2 brackets")
    expect run_command("draw valley --trace Egg --only Ulm")
      == failure(2, "no municipality was ever called Ulm")

    ended = run_command("draw valley --only Egg --back")
    expect ended.exit_code == 2
      and ended.stdout == ""
      and ended.stderr.contains("--back needs --trace")
  })
}

test "draw --trace lays out what --only does, and follows and refuses what trace does" (
  seed: u32,
  count: EventCount,
) with scenarios {
  set_time_limit(120s)
  var rng = random.new(seed)
  question = make_question(seed, count, Size(rng.below(2)))
  name = question.busy_names(1, edit rng)[0]
  way = samples.one_of(["", "--back"], edit rng)
  with_tool(() => {
    dates = "--from {question.earlier} --to {question.later}"
    listing = run_command("trace - '{name}' {way} {dates}", input: question.input)
    ended = run_command("draw - --trace '{name}' {way} {question.options}", input: question.input)
    if listing.exit_code != 0 {
      expect ended == listing
      return
    }

    page = viewer.view(ended.stdout)
    expect layout_seen(page) == layout_seen(viewer.view(ask(question, "draw --only '{name}'")))

    arrows = page.bands.flat_map(band => band.drawings.flat_map(drawing => drawing.arrows))
    for arrow in arrows {
      expect arrow.is_followed == listing.stdout.contains("    {arrow.remark}\n")
    }
  })
}
