// What `compare` prints.
import random
import server/scenarios { CommandResult, run_command }
import ../model
import ../samples { EventCount }
import ./expected { failure, make_question, modeled_refusal }
import ./registers { reform }
import ./tool { with_tool }

test "compares the register's first and last dates unless it's given others" with scenarios {
  with_tool(() => {
    expect run_command("compare valley") == CommandResult {
      stdout: """
        Bracket 1
          On 1850-01-01: Äsch + Wil
            1900-01-01 merge Wil + Äsch -> Au: by decree
            1920-01-01 rename Au -> Aue
          On 1920-01-01: Aue

        Bracket 2
          On 1850-01-01: Egg
          On 1920-01-01: Egg

        """,
    }

    expect run_command("compare valley --from 1900-01-01 --to 1919-12-31").stdout
      .ends_with("Bracket 2\n  On 1900-01-01: Au\n  On 1919-12-31: Au\n")
    expect run_command("compare valley --from 2000-01-01").stdout
      .ends_with("Bracket 2\n  On 2000-01-01: Aue\n  On 2000-01-01: Aue\n")
  })
}

test "a change on the later date ties a bracket, and one on the earlier date doesn't"
    with scenarios {
  input = """
    1850-01-01 found Au + Egg + Moos + Ried + Wil
    1900-01-01 transfer Au -> Egg
    1920-01-01 divide Moos -> Moos + Neumoos
    1950-01-01 transfer Neumoos -> Ried: the mill
    1950-01-02 merge Wil + Au -> Wil
    """
  with_tool(() => {
    expect run_command("compare - --from 1900-01-01 --to 1950-01-01", input: input)
      == CommandResult {
        stdout: """
          Bracket 1
            On 1900-01-01: Au
            On 1950-01-01: Au

          Bracket 2
            On 1900-01-01: Egg
            On 1950-01-01: Egg

          Bracket 3
            On 1900-01-01: Moos + Ried
              1920-01-01 divide Moos -> Moos + Neumoos
              1950-01-01 transfer Neumoos -> Ried: the mill
            On 1950-01-01: Moos + Neumoos + Ried

          Bracket 4
            On 1900-01-01: Wil
            On 1950-01-01: Wil

          """,
      }
  })
}

test "--only finds a lineage by any name that it has had, and keeps its numbers" with scenarios {
  with_tool(() => {
    expect run_command("compare valley --only egg")
      == CommandResult { stdout: "Bracket 2\n  On 1850-01-01: Egg\n  On 1920-01-01: Egg\n" }
    expect run_command("compare valley --only Wil --from 1920-01-01")
      == CommandResult { stdout: "Bracket 2\n  On 1920-01-01: Aue\n  On 1920-01-01: Aue\n" }
    expect run_command("compare valley --only Egg --only Au") == run_command("compare valley")
    expect run_command("compare valley --only Egg --only Ulm")
      == failure(2, "no municipality was ever called Ulm")
  })
}

test "--only shows every lineage that has had the name" with scenarios {
  input = """
    1850-01-01 found Au + Rüti + Egg + Moos
    1880-01-01 merge Rüti + Egg -> Berg
    1900-01-01 rename Moos -> Rüti
    """
  with_tool(() => {
    expect run_command("compare - --only RU\u{308}TI --from 1890-01-01", input: input)
      == CommandResult {
        stdout: """
          Bracket 2
            On 1890-01-01: Moos
              1900-01-01 rename Moos -> Rüti
            On 1900-01-01: Rüti

          Bracket 3
            On 1890-01-01: Berg
            On 1900-01-01: Berg

          """,
      }
  })
}

test "compare refuses a name whose lineage begins after the later date" with scenarios {
  input = "1850-01-01 found A\n1900-01-01 found B\n1950-01-01 rename B -> C\n"
  with_tool(() => {
    expect run_command("compare - --only B --to 1860-01-01", input: input)
      == failure(2, "no lineage with the name B begins until 1900-01-01, which is after --to")
    expect run_command("compare - --only A --only C --to 1860-01-01", input: input)
      == failure(2, "no lineage with the name C begins until 1900-01-01, which is after --to")
    expect run_command("compare - --only C --to 1900-01-01", input: input).exit_code == 0

    drawing = run_command("draw - --only B --to 1860-01-01", input: input).stdout
    expect drawing.contains("1 lineage, 0 brackets") and drawing.contains(">B</text>")
  })
}

test "a bracket that gains land from no municipality says so" with scenarios {
  input = "1850-01-01 found A\n1860-01-01 found B\n1870-01-01 merge A + B -> A"
  with_tool(() => {
    expect run_command("compare -", input: input).stdout.ends_with(
      "Not the same land: B was founded on 1860-01-01, on land that was in no municipality\n"
    )
    expect run_command("compare - --to 1860-01-01", input: input).stdout
      .contains("On 1850-01-01: no municipality\n  On 1860-01-01: B\n")
    expect run_command("draw -", input: input).stdout.contains("A dashed bracket gains land")
    expect not run_command("compare - --from 1860-01-01", input: input).stdout.contains("Not the")
  })
}

test "a late founding is named in its bracket, whether or not it has merged" with scenarios {
  input = """
    1850-01-01 found Au
    1860-01-01 found Ried
    1865-01-01 found Neudorf
    1870-01-01 merge Au + Ried -> Au
    """
  with_tool(() => {
    expect run_command("compare -", input: input) == CommandResult {
      stdout: """
        Bracket 1
          On 1850-01-01: Au
            1870-01-01 merge Au + Ried -> Au
          On 1870-01-01: Au
          Not the same land: Ried was founded on 1860-01-01, on land that was in no municipality

        Bracket 2
          On 1850-01-01: no municipality
          On 1870-01-01: Neudorf
          Not the same land: Neudorf was founded on 1865-01-01, on land that was in no municipality

        """,
    }
  })
}

test "compare and trace list one day's changes a line each" with scenarios {
  with_tool(() => {
    expect run_command("compare - --from 1920-01-01", input: reform) == CommandResult {
      stdout: """
        Bracket 1
          On 1920-01-01: Au + Egg
            2011-01-01 merge Au + Egg -> Nord
          On 2011-01-01: Nord

        Bracket 2
          On 1920-01-01: Moos + Ried
            2011-01-01 merge Moos + Ried -> Moos
          On 2011-01-01: Moos

        Bracket 3
          On 1920-01-01: Wil + Zell
            2011-01-01 merge Wil + Zell -> Süd
          On 2011-01-01: Süd

        """,
    }

    expect run_command("trace - Egg", input: reform) == CommandResult {
      stdout: """
        What became of Egg
          On 1850-01-01: Egg
            1900-01-01 transfer Egg -> Moos
            2011-01-01 merge Au + Egg -> Nord
            2011-01-01 merge Moos + Ried -> Moos
          On 2011-01-01: Nord
          Through transfers: Moos

        """,
    }
  })
}

test "compare prints just what the model does" (seed: u32, count: EventCount) with scenarios {
  with_tool(() => {
    for only_count in 0..3 {
      question = make_question(seed, count, only_count)
      answer = modeled_refusal(question.canton, question.only, question.later)
        else CommandResult { stdout: question.modeled_report() }
      expect run_command("compare - {question.options}", input: question.input) == answer
    }
  })
}

// With these verbs many lineages begin late, and names pass from one lineage to another.
test "every name gets a bracket, or is refused with the date when it could" (
  seed: u32,
  count: EventCount,
) with scenarios {
  set_time_limit(120s)
  var rng = random.new(seed)
  changes = samples.changes(seed, count, ["found", "found", "rename", "rename", "merge"])
  canton = model.replay(changes)
  with_tool(() => {
    for change in changes.last_items(6) {
      (later, _) = samples.two_dates(changes, edit rng)
      name = change.to[0]
      ended = run_command("compare - --only '{name}' --to {later}", input: samples.text(changes))
      if modeled_refusal(canton, [name], later) is some(refusal) {
        expect ended == refusal
      } else {
        expect ended.exit_code == 0 and ended.stdout.starts_with("Bracket ")
      }
    }
  })
}
