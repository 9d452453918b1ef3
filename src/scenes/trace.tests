// What `trace` prints.
import random
import server/scenarios { CommandResult, read_file, run_command, write_file }
import ../samples { EventCount }
import ./expected { failure, make_question, on_no_day }
import ./registers { moor, reunion }
import ./tool { with_tool }

test "a trace follows the land from the moment that it arrives" with scenarios {
  with_tool(() => {
    expect run_command("trace - Egg", input: moor) == CommandResult {
      stdout: """
        What became of Egg
          On 1850-01-01: Egg
            1893-01-01 merge Au + Egg -> Au
            1911-04-01 transfer Au -> Moos: a field
            1934-01-01 merge Moos + Ried -> Riedmoos
            1952-07-01 rename Au -> Au am See
          On 1952-07-01: Au am See
          Through transfers: Riedmoos

        """,
    }
  })
}

test "a trace back goes from right to left, and spells the name as the register does"
    with scenarios {
  with_tool(() => {
    expect run_command("trace - 'au am see' --back", input: moor) == CommandResult {
      stdout: """
        Where Au am See came from
          On 1850-01-01: Au + Egg
          Through transfers: Ried
            1893-01-01 merge Au + Egg -> Au
            1920-01-01 transfer Ried -> Au
            1952-07-01 rename Au -> Au am See
          On 1952-07-01: Au am See

        """,
    }
  })
}

test "each municipality that has had the name gets a paragraph" with scenarios {
  with_tool(() => {
    expect run_command("trace - Aesch --from 1860-06-01", input: reunion) == CommandResult {
      stdout: """
        What became of Aesch
          On 1860-06-01: Aesch
            1885-01-01 merge Aesch + Lindach -> Lindaesch
            1947-01-01 divide Lindaesch -> Aesch + Lindach
            1960-01-01 rename Lindach -> Lindau
          On 1960-01-01: Aesch + Lindau

        What became of Aesch
          On 1947-01-01: Aesch
          On 1960-01-01: Aesch

        """,
    }
  })
}

test "a trace back has a paragraph for each too, however the file is spaced" with scenarios {
  lines = [
    "\u{feff}title: Lindaesch",
    "1850-01-01\tfound Aesch+Lindach",
    "1885-01-01 merge Aesch + Lindach->Lindaesch",
    "1947-01-01 divide  Lindaesch -> Aesch + Lindach",
  ]
  with_tool(() => {
    write_file("reg", "{lines.join("\r\n")}\r\n")
    expect run_command("trace reg Aesch --back") == CommandResult {
      stdout: """
        Where Aesch came from
          On 1850-01-01: Aesch
          On 1884-12-31: Aesch

        Where Aesch came from
          On 1850-01-01: Aesch + Lindach
            1885-01-01 merge Aesch + Lindach -> Lindaesch
            1947-01-01 divide Lindaesch -> Aesch + Lindach
          On 1947-01-01: Aesch

        """,
    }
  })
}

test "one that gets its name back has one paragraph, ordered by the day it sets out from"
    with scenarios {
  input = """
    1850-01-01 found Au + Egg
    1860-01-01 rename Au -> Wil
    1860-01-01 rename Egg -> AU
    1870-01-01 rename AU -> Egg
    1870-01-01 rename Wil -> au
    """
  with_tool(() => {
    headings = ["", " --back"].map(way => {
      lines = run_command("trace - Au{way}", input: input).stdout.lines().map(line => copy line)
      lines.filter(line => line.starts_with("Wh")).join(", ")
    })

    expect headings
      == ["What became of Au, What became of AU", "Where AU came from, Where au came from"]
  })
}

test "a trace back sets out from the name's last day, and says which land is new" with scenarios {
  input = """
    1850-01-01 found Zuzwil + Zürich + Zug
    1870-05-01 found Neuland
    1875-01-01 rename Neuland -> Ried
    1880-01-01 merge Zuzwil + Zürich + Zug + Ried -> See
    1904-03-01 rename See -> Seestadt
    """
  with_tool(() => {
    expect run_command("trace - See --back", input: input) == CommandResult {
      stdout: """
        Where See came from
          On 1850-01-01: Zug + Zürich + Zuzwil
            1875-01-01 rename Neuland -> Ried
            1880-01-01 merge Zuzwil + Zürich + Zug + Ried -> See
          On 1904-02-29: See
          New land: Neuland was founded on 1870-05-01, on land that was in no municipality

        """,
    }
  })
}

test "a trace leaves out its first date's changes, and takes one day's in their order"
    with scenarios {
  input = """
    1850-01-01 found Au + Egg + Moos + Ried + Wil
    1900-01-01 transfer Egg -> Ried
    1920-01-01 transfer Au -> Wil
    1920-01-01 merge Au + Egg -> Au
    1920-01-01 transfer Au -> Moos
    1930-01-01 merge Moos + Au -> Moosau
    1930-01-02 divide Moosau -> Ost + West
    """
  with_tool(() => {
    expect run_command("trace - Egg --from 1900-01-01 --to 1930-01-01", input: input)
      == CommandResult {
        stdout: """
          What became of Egg
            On 1900-01-01: Egg
              1920-01-01 merge Au + Egg -> Au
              1920-01-01 transfer Au -> Moos
              1930-01-01 merge Moos + Au -> Moosau
            On 1930-01-01: Moosau

          """,
      }
  })
}

test "a village that was founded late came from no municipality" with scenarios {
  input = """
    1850-01-01 found Au + Egg
    1870-01-01 found Ried
    1880-01-01 rename Au -> Oberau
    1890-01-01 transfer Oberau -> Ried
    1895-01-01 transfer Ried -> Egg
    """
  with_tool(() => {
    expect run_command("trace - Ried --back", input: input) == CommandResult {
      stdout: """
        Where Ried came from
          On 1850-01-01: no municipality
          Through transfers: Au
            1880-01-01 rename Au -> Oberau
            1890-01-01 transfer Oberau -> Ried
          On 1895-01-01: Ried
          New land: Ried was founded on 1870-01-01, on land that was in no municipality

        """,
    }
  })
}

test "a name that's on no day between the dates is refused" with scenarios {
  command = each("trace -", "trace - --back", "draw - --trace", "draw - --back --trace")
  fleeting = "1850-01-01 found A\n1900-01-01 rename A -> B\n1900-01-01 rename B -> C"
  with_tool(() => {
    expect run_command("{command} Lindaesch --from 1947-01-01", input: reunion)
      == on_no_day("Lindaesch", "1947-01-01", "1960-01-01", "1885-01-01")
    expect run_command("{command} Lindau --to 1959-12-31 -o old", input: reunion)
      == on_no_day("Lindau", "1850-01-01", "1959-12-31", "1960-01-01")
    expect read_file("old") == "an old file"
    expect run_command("{command} B", input: fleeting)
      == on_no_day("B", "1850-01-01", "1900-01-01", "1900-01-01")
    expect run_command("{command} Ulm", input: reunion)
      == failure(2, "no municipality was ever called Ulm")
  })
}

test "trace reads, saves and refuses as compare does, but takes no --only" with scenarios {
  with_tool(() => {
    listing = run_command("trace valley Äsch").stdout
    expect listing.starts_with("What became of Äsch\n")
    for _ in 0..2 {
      expect run_command("trace valley ' A\u{308}\u{ad}SCH' -o old") == CommandResult {}
      expect read_file("old") == listing
    }

    expect run_command("trace valley Wil -o valley")
      == failure(2, "--out would overwrite a register")
    expect run_command("trace valley Wil --to 1849-12-31")
      == failure(2, "the register begins on 1850-01-01")
    expect run_command("trace - Wil", input: "# nothing")
      == failure(1, "the register has no entries")
    expect run_command("trace valley Wil -o missing/out").exit_code == 3
    for command in [
      "trace valley",
      "trace valley Wil --only Wil",
      "compare valley --back",
      "compare valley --trace Wil",
    ] {
      ended = run_command(command)
      expect ended.exit_code == 2 and ended.stdout == ""
    }
  })
}

test "trace prints just what the model does" (seed: u32, count: EventCount) with scenarios {
  set_time_limit(120s)
  var rng = random.new(seed)
  question = make_question(seed, count, 0)
  with_tool(() => {
    for name in question.busy_names(4, edit rng) {
      for way in ["", "--back"] {
        expect run_command("trace - '{name}' {question.options} {way}", input: question.input)
          == question.modeled_trace(name, way == "--back")
      }
    }
  })
}
