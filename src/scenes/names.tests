// Which spellings are the same name, and the order in which names are listed.
import random
import server/scenarios { CommandResult, run_command }
import ../samples { EventCount }
import ./expected { failure }
import ./tool { with_tool }

// The samples' names are ASCII, so they only try its capitals.
test "a name is found however its accent and spaces were typed" with scenarios {
  input = "1850-01-01 found Rüti am See + Ruti am See\n1860-01-01 rename RU\u{308}TI  am See -> Au"
  with_tool(() => {
    expect run_command("compare - --only ' RÜTI am  see'", input: input) == CommandResult {
      stdout: """
        Bracket 1
          On 1850-01-01: Rüti am See
            1860-01-01 rename RU\u{308}TI am See -> Au
          On 1860-01-01: Au

        """,
    }

    expect run_command("compare -", input: "1850-01-01 found Rüti\n1860-01-01 found RU\u{308}TI")
      == failure(1, "line 2: another municipality is already called RU\u{308}TI")
  })
}

test "names are listed as if they had no accents, and a change as it was written" with scenarios {
  some_names = "Zuzwil + Zürich + Zug + Écublens + Eysins + Echallens"
  names = "{some_names} + Ägerten + Azmoos + Aarau + Rüti + Ruti + Ruswil + Ruz"
  input = "1850-01-01 found {names}\n1900-01-01 merge {names} -> Alle\n"
  with_tool(() => {
    expect run_command("compare -", input: input) == CommandResult {
      stdout: """
        Bracket 1
          On 1850-01-01: Aarau + Ägerten + Azmoos + Echallens + Écublens + Eysins + Ruswil + Ruti + Rüti + Ruz + Zug + Zürich + Zuzwil
            1900-01-01 merge {names} -> Alle
          On 1900-01-01: Alle

        """,
    }
  })
}

test "a pasted name matches itself" with scenarios {
  input = """
    title: District #4
    1850-01-01 found Ober\u{ad}wil + \u{200e}Egg + Moos
    1900-01-01 merge Oberwil + Egg \u{200b} -> Obe\u{feff}rwil\u{200f}: decree #12
    """
  with_tool(() => {
    expect run_command("compare - --only E\u{2060}gg", input: input) == CommandResult {
      stdout: """
        Bracket 1
          On 1850-01-01: Egg + Oberwil
            1900-01-01 merge Oberwil + Egg -> Oberwil: decree #12
          On 1900-01-01: Oberwil

        """,
    }

    expect run_command("compare -", input: "1850-01-01 found Oberwil + Ober\u{ad}wil\n")
      == failure(1, "line 1: Oberwil is named twice")
  })
}

test "a name that's pasted with marks of direction, or fillers, is the same municipality"
    with scenarios {
  with_tool(() => {
    input = "1850-01-01 found Egg + Moos\n1900-01-01 merge Egg + Moos -> Egg\u{202c}\n"
    expect run_command("trace - Egg --back", input: input) == CommandResult {
      stdout: """
        Where Egg came from
          On 1850-01-01: Egg + Moos
            1900-01-01 merge Egg + Moos -> Egg
          On 1900-01-01: Egg

        """,
    }

    mixed = """
      1850-01-01 found \u{202a}Egg\u{202c} + Mo\u{2063}os + Au + A\u{200c}u
      1900-01-01 merge E\u{34f}gg + \u{61c}Moos + A\u{200c}u -> Ried\u{3164}

      """
    expect run_command("compare - --only \u{2066}Egg\u{2069}", input: mixed) == CommandResult {
      stdout: """
        Bracket 1
          On 1850-01-01: A\u{200c}u + Egg + Moos
            1900-01-01 merge Egg + Moos + A\u{200c}u -> Ried
          On 1900-01-01: Ried

        """,
    }
  })
}

const invisibles = samples.invisibles()

// Adds invisible characters to an ASCII name, at its ends and inside it.
fn pasted(name: Str, edit rng: random.Rng) -> Text {
  var text = copy name
  for at in [name.size, rng.below(name.size + 1), 0] {
    if rng.below(2) == 0 { text.insert(at, invisibles[rng.below(invisibles.size)]) }
  }

  text
}

// The slip makes some of the registers impossible, so refusals are compared too.
test "adding invisible characters to names never changes an answer" (
  seed: u32,
  count: EventCount,
  slip: samples.Slip?,
) with scenarios {
  set_time_limit(120s)
  var rng = random.new(seed), typed = samples.changes(seed, count)
  only = typed[rng.below(typed.size)].to[0]
  if slip is some(made) { typed = samples.with_slip(typed, made, edit rng) }

  copied = typed.map(change => samples.Change {
    ..change,
    from: change.from.map(name => pasted(name, edit rng)),
    to: change.to.map(name => pasted(name, edit rng)),
  })

  with_tool(() => {
    for command in ["compare", "draw"] {
      expect run_command(
        "{command} - --only '{pasted(only, edit rng)}'",
        input: samples.text(copied),
      ) == run_command("{command} - --only '{only}'", input: samples.text(typed))
    }
  })
}

// Each * stands for an invisible character.
test "an invisible character hides no mistake, and adds no space" with scenarios {
  invisible = invisibles[each(0..invisibles.size)]
  cases = [
    ("found *", "A"),
    ("found B + * *", "A"),
    ("rename A -> A*", "A"),
    ("rename A -> B-*>C", "A"),
    ("rename A -> * La * Tour *", "la * tour"),
    ("rename A -> Ru*\u{308}ti", "Rü*ti"),
    ("found B", "*"),
    ("found B", "U*lm"),
  ]
  with_tool(() => {
    for (change, only) in cases {
      answers = [invisible, ""].map(
        added => run_command(
          "compare - --only '{only.replace("*", added)}'",
          input: "1850-01-01 found A\n1900-01-01 {change.replace("*", added)}",
        )
      )
      expect answers[0] == answers[1]
    }
  })
}

test "no invisible character in a traced name changes an answer" with scenarios {
  invisible = invisibles[each(0..invisibles.size)]
  command = each("trace valley", "draw valley --trace")
  with_tool(() => {
    for name in ["*W*il*", "U*lm", "*"] {
      expect run_command("{command} '{name.replace("*", invisible)}'")
        == run_command("{command} '{name.replace("*", "")}'")
    }
  })
}
